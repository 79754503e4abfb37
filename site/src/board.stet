// The ruler, the signals and the requirements, on one axis of time.
import ./drawing
import ./lane { ScrubLane }
import ./loop_view { LoopLane }
import ./pad
import ./playhead
import ./requirement_view { Requirement }
import ./signal_view { SignalRow }

pub view Board() {
  <div id="board-scroll" class="board-scroll">
    <div
      class="board tool-{drawing.tool.name}"
      class.repeats={drawing.trace.loop_start is not none}
      style.--loop={drawing.trace.loop_start}
      style.--ticks={drawing.trace.length}
      style.--playhead={playhead.tick}
    >
      <Ruler/>
      for row, signal in drawing.trace.signals key row { <SignalRow row={row} signal={signal}/> }
      for id in pad.requirement_ids key id.requirement { <Requirement id={id}/> }
    </div>
  </div>
}

view Ruler() {
  length = drawing.trace.length

  <div id="ruler" class="track ruler" class.crowded={length > 32}>
    <div class="track-label">"Tick"</div>
    <ScrubLane label="Playhead" reading="Playhead">
      for tick in 0..length {
        <span class.current={tick == playhead.tick} class.minor={tick % 5 != 0}>"{tick}"</span>
      }
    </ScrubLane>
    if drawing.trace.loop_start is some(start) {
      <div class="beyond">"back to {start}"</div>
      <LoopLane start={start}/>
    } else {
      <div class="beyond">"future"</div>
    }
  </div>
}
