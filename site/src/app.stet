import icons { Icon }
import site
import widgets/tabs
import widgets/toasts
import widgets/tooltips
import ./board { Board }
import ./compare_view { Compare }
import ./controls { IconButton }
import ./examples_view { Examples }
import ./help { Help }
import ./keys
import ./pad
import ./sharing { ShareButton }
import ./sketch_tabs { About, SketchTabs }
import ./toolbar { Toolbar }
import ./why_view { Why }

// The released page works from any folder of a site.
const config = site.Config { base: "./" }

view Page() {
  <div class="app" on.keydown={keys.press(event)}>
    <header class="masthead">
      <h1><img src="icon.svg" alt="" width="24" height="24"/>"Timed Requirement Sketchpad"</h1>
      <IconButton label="Undo" disabled={not pad.history.can_undo()} on.click={pad.step_back()}>
        <Icon name={icons.undo_2}/>
      </IconButton>
      <IconButton label="Redo" disabled={not pad.history.can_redo()} on.click={pad.step_forward()}>
        <Icon name={icons.redo_2}/>
      </IconButton>
      <ShareButton/>
      <Help/>
    </header>
    <SketchTabs/>
    <tabs.Panel id="sketches">
      <main key={pad.sketch_id}>
        <About/>
        <section class="panel sheet" aria-label="Trace"><Toolbar/><Board/></section>
        <aside class="aside"><Why/><Compare/></aside>
        <Examples/>
      </main>
    </tabs.Panel>
    <tooltips.Tooltips/>
    <toasts.ToastList/>
  </div>
}
