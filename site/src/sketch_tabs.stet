// Choosing, starting, describing and deleting sketches.
import icons { Icon }
import widgets/menus
import widgets/tabs
import widgets/toasts
import ./controls { IconButton }
import ./pad
import ./rules/samples { blank, samples }

pub view SketchTabs() {
  live indexes = List.filled_by(pad.notebook.sketches.size, index => Int(index))

  <nav class="sketches">
    <tabs.Tabs
      id="sketches"
      aria-label="Sketches"
      items={@indexes}
      selected={pad.notebook.open}
      on.select={pad.open(value)}
    >
      view label(index) { {pad.notebook.sketches.get(index)?.title else ""} }
    </tabs.Tabs>
    <menus.Menu class="ghost small" aria-label="New sketch">
      view label() { <Icon name={icons.plus}/>"New" }
      <menus.MenuItem on.click={pad.add(blank())}>"Blank sketch"</menus.MenuItem>
      for sample in samples() key sample.title {
        <menus.MenuItem on.click={pad.add(sample)}>"A fresh “{sample.title}”"</menus.MenuItem>
      }
    </menus.Menu>
  </nav>
}

pub view About() {
  fn delete() {
    toasts.show("“{pad.sketch.title}” was deleted. Undo brings it back.")
    pad.remove_open()
  }

  <div class="about">
    <input
      class="quiet"
      aria-label="Title"
      maxlength="40"
      value={pad.sketch.title}
      on.change={if not value.is_blank() { pad.change(sketch => sketch.title = value.trim()) }}
    />
    <textarea
      class="quiet"
      aria-label="Note"
      rows="1"
      placeholder="Say in your own words what the requirement is meant to ensure."
      value={pad.sketch.note}
      on.change={pad.change(sketch => sketch.note = value.trim())}
    ></textarea>
    <IconButton
      label="Delete this sketch"
      disabled={pad.notebook.sketches.size == 1}
      on.click={delete()}
    >
      <Icon name={icons.trash}/>
    </IconButton>
  </div>
}
