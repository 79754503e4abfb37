// The drawing tools, and the trace's length.
import icons { Icon }
import ./drawing { Tool }
import ./rules/signal { max_ticks }

pub view Toolbar() {
  <div class="tools">
    <div class="segmented" role="group" aria-label="Tool">
      for tool in Tool.all {
        <button class="small" aria-pressed={tool == drawing.tool} on.click={drawing.pick(tool)}>
          match tool {
            :draw => <Icon name={icons.pencil}/>
            :erase => <Icon name={icons.eraser}/>
            :split => <Icon name={icons.scissors}/>
          }
          {tool.label}
        </button>
      }
    </div>
    <p class="hint">{drawing.tool.hint}</p>
    <label class="length">
      <input
        type="range"
        aria-label="Trace length"
        min="1"
        max={max_ticks}
        value={drawing.trace.length}
        on.input={drawing.try_length(value)}
        on.change={drawing.finish()}
        // A slider that's dragged back to where it began reports no change.
        on.pointerup={drawing.finish()}
        on.pointercancel={drawing.finish()}
      />
      <output>{drawing.trace.length.with_noun("tick", "ticks")}</output>
    </label>
  </div>
}
