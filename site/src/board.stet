// The ruler, the signals and the requirements, on one axis of time.
import ./drawing
import ./lane { ScrubLane }
import ./loop_view { LoopLane }
import ./pad
import ./playhead
import ./requirement_view { Requirement }
import ./signal_view { SignalRow }
import ./strips { Strip }

pub view Board() {
  var left = 0.0
  var ruler_height = 0.0
  var signals_height = 0.0
  var window_height = Window.size().1

  live pins_signals = @ruler_height + @signals_height <= F64(@window_height) / 3.0

  task measure_window {
    loop {
      await Window.wait_for(["resize"])
      @window_height = Window.size().1
    }
  }

  <div
    class="board tool-{drawing.tool.name}"
    class.repeats={drawing.trace.loop_start is not none}
    class.pins-signals={@pins_signals}
    style.--loop={drawing.trace.loop_start}
    style.--ticks={drawing.trace.length}
    style.--playhead={playhead.tick}
    style.--ruler-height="{@ruler_height}px"
    style.--signals-height="{@signals_height}px"
  >
    <div id="board-top"></div>
    <Strip id="ruler" left={edit @left} on.resize={@ruler_height = value}><Ruler/></Strip>
    <Strip id="signals" left={edit @left} on.resize={@signals_height = value}>
      for row, signal in drawing.trace.signals key row { <SignalRow row={row} signal={signal}/> }
    </Strip>
    <Strip id="requirements" class="board-scroll" left={edit @left}>
      for id in pad.requirement_ids key id.requirement { <Requirement id={id}/> }
    </Strip>
  </div>
}

view Ruler() {
  length = drawing.trace.length

  <div class="track ruler" class.crowded={length > 32}>
    <div class="track-label">"Tick"</div>
    <ScrubLane label="Playhead" reading="Playhead">
      for tick in 0..length {
        <span class.current={tick == playhead.tick} class.minor={tick % 5 != 0}>"{tick}"</span>
      }
    </ScrubLane>
    if drawing.trace.loop_start is some(start) {
      <div class="beyond">"back to {start}"</div>
      <LoopLane start={start}/>
    } else {
      <div class="beyond">"future"</div>
    }
  </div>
}
