import icons { Icon }
import ./board { Board }
import ./pad
import ./why_view { Why }

view Page() {
  <div class="app">
    <header class="masthead">
      <h1><Icon name={icons.square_activity}/>"Timed Requirement Sketchpad"</h1>
    </header>
    <main>
      <p class="about">{pad.sketch.note}</p>
      <section class="panel sheet" aria-label="Trace"><Board/></section>
      <aside class="aside"><Why/></aside>
    </main>
  </div>
}
