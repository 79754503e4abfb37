// A signal's track.
import ./lane { Bar, Beyond, Highlights, Lane }
import ./pad
import ./playhead
import ./rules/signal { Signal }

pub view SignalRow(signal: Signal) {
  live evidence = playhead.evidence.on_signal(playhead.parts, signal.name)

  <div class="track signal" data-signal={signal.name}>
    <div class="track-label">{signal.name}</div>
    <Lane label="Draw {signal.name}" reading="{signal.values[playhead.tick]}">
      <Highlights spans={@evidence}/>
      for i, stretch in signal.stretches(pad.sketch.trace.length) key i {
        <Bar
          class="stretch"
          class.high={stretch.value}
          class.cut={signal.splits[stretch.span.from]}
          span={stretch.span}
        >
          <span class="sr-only">"{stretch.value} at {stretch.span.text()}"</span>
        </Bar>
      }
    </Lane>
    <Beyond spans={@evidence}/>
  </div>
}
