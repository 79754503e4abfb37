// The pieces that every track is drawn from.
import ./drawing
import ./playhead
import ./rules/gesture { tick_under }
import ./rules/span { Span }

// How many ticks along its lane the pointer is.
pub fn position(event: PointerEvent) -> F64 {
  event.x / max(event.width, 1.0) * F64(drawing.trace.length)
}

// The ticks of one track. To the keyboard and to a screen reader, it's a slider for the playhead.
pub view Lane(label: Str, reading: Str, children: view(), ...div) {
  <div
    class="lane"
    role="slider"
    tabindex="0"
    aria-label={label}
    aria-valuemin="0"
    aria-valuemax={drawing.trace.length - 1}
    aria-valuenow={playhead.tick}
    aria-valuetext="{reading} at tick {playhead.tick}"
    on.keydown.home.prevent={playhead.move_to(0)}
    on.keydown.end.prevent={playhead.move_to(drawing.trace.length - 1)}
    ...
  >
    children()
  </div>
}

// The focus alone doesn't choose a lane, since Tab has to pass over them all to get anywhere else.
const choosing_keys = ["Enter", " ", "ArrowLeft", "ArrowRight", "Home", "End"]

// A lane along which the pointer drags the playhead.
pub view ScrubLane(label: Str, reading: Str, children: view(), on.choose) {
  var is_held = false

  fn follow(event: PointerEvent) {
    if @is_held {
      playhead.drag_to(tick_under(position(event), drawing.trace.length))
    }
  }

  <Lane
    label={label}
    reading={reading}
    on.keydown={
      if choosing_keys.has(event.key) { on.choose() }
      if event.key == " " { event.prevent_default() }
    }
    on.pointerdown={
      @is_held = event.button == 0
      follow(event)
      on.choose()
    }
    on.pointermove={follow(event)}
    on.pointerup={@is_held = false}
    on.pointercancel={@is_held = false}
  >
    children()
  </Lane>
}

pub view Bar(span: Span, children: view(), ...div) {
  <div class="bar" style.--from={span.from} style.--to={span.to} ...>children()</div>
}

// The part of the evidence that's inside the trace.
pub view Highlights(spans: [Span]) {
  for span in spans key span.from {
    seen = Span { from: span.from, to: min(span.to, drawing.trace.length) }
    if seen.ticks() > 0 {
      <Bar class="highlight" span={seen}><span class="sr-only">{seen.text()}</span></Bar>
    }
  }
}

// The time past the trace's end, which lights up if any of the evidence is there.
pub view Beyond(spans: [Span]) {
  is_needed = spans.any(span => span.has(drawing.trace.length))

  <div class="beyond" class.needed={is_needed}>
    if is_needed { "?" }
  </div>
}
