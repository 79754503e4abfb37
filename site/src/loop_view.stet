// The ruler's marker for the ticks that repeat.
import icons { Icon }
import ./drawing
import ./lane { Bar, position }
import ./rules/span { Span }
import ./strips { bring_into_sight }
import ./typing { Timing }

pub view LoopLane(start: Int) {
  live last = drawing.trace.length - 1

  fn press_key(event: KeyEvent) {
    if event.ctrl or event.alt or event.meta { return }
    wanted = match event.key {
      "ArrowLeft" | "ArrowDown" => max(start - 1, 0)
      "ArrowRight" | "ArrowUp" => min(start + 1, @last)
      "Home" => 0
      "End" => @last
      else => return
    }

    // The page would move the playhead.
    event.stop_propagation()
    event.prevent_default()
    drawing.set_loop(wanted)
    bring_into_sight(wanted, drawing.trace.length)
  }

  <div class="track-label">"Loop"</div>
  <div
    class="loop-lane"
    role="slider"
    tabindex="0"
    aria-label="Loop start"
    aria-valuemin="0"
    aria-valuemax={@last}
    aria-valuenow={start}
    aria-valuetext="Repeats from tick {start}"
    data-leaves-field={Timing.before_drawing.name}
    on.keydown={press_key(event)}
    on.pointerdown={if event.button == 0 { drawing.press_loop(event.id, position(event)) }}
    on.pointermove={drawing.move_to(event.id, position(event))}
    on.pointerup={drawing.release(event.id)}
    on.pointercancel={drawing.abandon()}
  >
    <Bar class="loop" span={Span { from: start, to: @last + 1 }}/>
    <Bar class="loop-marker" span={Span.at(start)}><Icon name={icons.repeat}/></Bar>
  </div>
}
