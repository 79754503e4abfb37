// A signal's track.
import icons { Icon }
import widgets/toasts
import ./controls { IconButton }
import ./drawing
import ./lane { Bar, Beyond, Highlights, Lane, position }
import ./pad
import ./playhead
import ./rules/signal { Signal }
import ./typing { Timing }

pub view SignalRow(row: Int, signal: Signal) {
  live evidence = playhead.evidence.on_signal(playhead.parts, signal.name)

  <div class="track signal" data-signal={signal.name}>
    <SignalLabel name={signal.name}/>
    <Lane
      label="Draw {signal.name}"
      reading="{signal.values[playhead.tick]}"
      data-leaves-field={Timing.before_drawing.name}
      on.pointerdown={if event.button == 0 { drawing.press(event.id, row, position(event)) }}
      on.pointermove={drawing.move_to(event.id, position(event))}
      on.pointerup={drawing.release(event.id)}
      on.pointercancel={drawing.abandon()}
      on.keydown.space.prevent={drawing.flip(row, playhead.tick)}
      on.keydown.enter={drawing.toggle_split(row, playhead.tick)}
    >
      <Highlights spans={@evidence}/>
      for i, stretch in signal.stretches(drawing.trace.length) key i {
        <Bar
          class="stretch"
          class.high={stretch.value}
          class.cut={signal.splits[stretch.span.from]}
          span={stretch.span}
        >
          <span class="sr-only">"{stretch.value} at {stretch.span.text()}"</span>
        </Bar>
      }
    </Lane>
    <Beyond spans={@evidence}/>
  </div>
}

view SignalLabel(name: Str) {
  fn rename(typed: Str) {
    wanted = typed.trim()
    if wanted == name { return }
    if pad.sketch.objection_to_name(wanted) is some(objection) { return toasts.show(objection) }
    pad.rename_signal(name, wanted)
  }

  fn remove() {
    if pad.sketch.reads_signal(name) {
      return toasts.show("A requirement still uses {name}, so it can’t be removed.")
    }

    pad.change(sketch => sketch.remove_signal(name))
  }

  <div class="track-label">
    <input
      class="quiet"
      aria-label="Name of {name}"
      spellcheck="false"
      autocapitalize="off"
      value={name}
      on.change={rename(value)}
    />
    <IconButton label="Remove {name}" on.click={remove()}><Icon name={icons.x}/></IconButton>
  </div>
}
