// A signal's track.
import ./drawing
import ./lane { Bar, Beyond, Highlights, Lane, position }
import ./playhead
import ./rules/signal { Signal }

pub view SignalRow(row: Int, signal: Signal) {
  live evidence = playhead.evidence.on_signal(playhead.parts, signal.name)

  <div class="track signal" data-signal={signal.name}>
    <div class="track-label">{signal.name}</div>
    <Lane
      label="Draw {signal.name}"
      reading="{signal.values[playhead.tick]}"
      on.pointerdown={if event.button == 0 { drawing.press(event.id, row, position(event)) }}
      on.pointermove={drawing.move_to(event.id, position(event))}
      on.pointerup={drawing.release(event.id)}
      on.pointercancel={drawing.abandon()}
    >
      <Highlights spans={@evidence}/>
      for i, stretch in signal.stretches(drawing.trace.length) key i {
        <Bar
          class="stretch"
          class.high={stretch.value}
          class.cut={signal.splits[stretch.span.from]}
          span={stretch.span}
        >
          <span class="sr-only">"{stretch.value} at {stretch.span.text()}"</span>
        </Bar>
      }
    </Lane>
    <Beyond spans={@evidence}/>
  </div>
}
