// The drag that's under way. The board shows its outcome at once, but the sketch only gets it when
// the pointer is let go, so a drag is one step for Undo and one that's abandoned leaves no mark.
import ./pad
import ./rules/gesture { Gesture, nearest_edge, tick_under }
import ./rules/trace { Length, Trace }

pub table Tool | label: Str | hint: Str {
  draw         | "Draw"     | "Drag to draw, slide or resize. Click to flip."
  erase        | "Erase"    | "Drag to make a stretch false."
  split        | "Split"    | "Click between two ticks to split or rejoin."
}

type Dragged = signal(Gesture) | loop_start(Int)

data Drag { pointer: Int, dragged: Dragged }

pub var tool = Tool.draw
var drag: Drag? = none
var tried_length: Length? = none

pub live trace = with_drags(pad.sketch.trace, @drag, @tried_length)
pub live is_dragging = @drag is not none

live underlay = (pad.notebook.open, pad.sketch.trace)

// A key, another finger or another tab may change the trace in the middle of a drag.
task abandon_if_overtaken {
  restart on @underlay

  abandon()
}

fn with_drags(take shown: Trace, held: Drag?, length: Length?) -> Trace {
  match held?.dragged {
    some(:signal(gesture)) => if shown.signals.find(gesture.original) is some(row) {
      shown.signals[row] = gesture.outcome()
    }
    // The trace may have just been overtaken by a shorter one.
    some(:loop_start(start)) => if start < shown.length { shown.loop_start = start }
    none => {}
  }

  shown.with_length(length else shown.length)
}

pub fn pick(chosen: Tool) { @tool = chosen }

pub fn press(pointer: Int, row: Int, position: F64) {
  if @drag is some(held) and held.pointer != pointer { return }
  if @tool == :split { return toggle_split(row, nearest_edge(position)) }
  signal = pad.sketch.trace.signals[row]
  @drag = Drag {
    pointer,
    dragged: :signal(Gesture(signal, @trace.length, position, erases: @tool == :erase)),
  }
}

pub fn press_loop(pointer: Int, position: F64) {
  if @drag is some(held) and held.pointer != pointer { return }
  @drag = Drag { pointer, dragged: :loop_start(tick_under(position, @trace.length)) }
}

pub fn move_to(pointer: Int, position: F64) {
  length = @trace.length
  if @drag?.pointer == pointer and edit @drag is some(held) {
    match edit held.dragged {
      :signal(gesture) => gesture.move_to(position)
      :loop_start(start) => start = tick_under(position, length)
    }
  }
}

pub fn release(pointer: Int) {
  if @drag?.pointer == pointer { finish() }
}

pub fn try_length(length: Length) { @tried_length = length }

pub fn finish() {
  drawn = copy @trace
  abandon()
  pad.change(sketch => sketch.trace = copy drawn)
}

pub fn abandon() {
  @drag = none
  @tried_length = none
}

pub fn toggle_split(row: Int, edge: Int) {
  pad.change(sketch => sketch.trace = sketch.trace.with_split_toggled(row, edge))
}

pub fn set_loop(start: Int?) { pad.change(sketch => sketch.trace.loop_start = start) }

pub fn flip(row: Int, tick: Int) { pad.change(sketch => sketch.trace.signals[row].flip(tick)) }
