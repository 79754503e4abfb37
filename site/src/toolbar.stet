// The drawing tools, and the controls for the trace as a whole.
import icons { Icon }
import ./drawing { Tool }
import ./keys
import ./pad
import ./rules/signal { max_ticks }
import ./rules/trace { max_signals }
import ./typing { Timing }

pub view Toolbar() {
  <div class="tools">
    <div class="segmented" role="group" aria-label="Tool">
      for tool in Tool.all {
        <button class="small" aria-pressed={tool == drawing.tool} on.click={drawing.pick(tool)}>
          match tool {
            :draw => <Icon name={icons.pencil}/>
            :erase => <Icon name={icons.eraser}/>
            :split => <Icon name={icons.scissors}/>
          }
          {tool.label}
        </button>
      }
    </div>
    <p class="hint">{drawing.tool.hint}</p>
    <label class="length">
      <input
        type="range"
        aria-label="Trace length"
        min="1"
        max={max_ticks}
        value={drawing.trace.length}
        data-leaves-field={Timing.before_sliding.name}
        on.input={drawing.try_length(value)}
        on.change={drawing.finish()}
        // A slider that's dragged back to where it began reports no change.
        on.pointerup={drawing.finish()}
        on.pointercancel={drawing.finish()}
        on.keydown={keys.keep_arrows(event)}
      />
      <output>{drawing.trace.length.with_noun("tick", "ticks")}</output>
    </label>
    <label class="repeat">
      <input
        type="checkbox"
        role="switch"
        checked={drawing.trace.loop_start is not none}
        on.change={drawing.set_loop(if checked { drawing.trace.length - 1 } else { none })}
      />
      "Repeat forever"
    </label>
    <button
      class="ghost small"
      disabled={pad.sketch.trace.signals.size >= max_signals}
      on.click={pad.change(sketch => sketch.add_signal(sketch.unused_name()))}
    >
      <Icon name={icons.plus}/>"Add signal"
    </button>
  </div>
}
