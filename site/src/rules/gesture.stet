// What dragging on a signal does to it. A gesture changes nothing by itself: its outcome is worked
// out afresh from the signal as it was at the press, so dragging back restores what was passed
// over. Positions are in ticks, so 2.5 is the middle of tick 2.
import ./signal { Signal, max_ticks }
import ./span { Span }
import ./trace { Length }

// A press this near to the edge of a stretch takes hold of the edge.
const edge_reach = 0.25

// A press that never strays further than this is a click.
const click_slack = 0.3

type Grip = pencil | eraser | stretch(Span) | edge(Int)

pub type Gesture {
  pub readonly original: Signal,
  length: Length,
  grip: Grip,
  start: F64,
  now: F64,
  has_moved: Bool = false,
}
  claim is_inside(@grip, @length)

spec fn is_inside(grip: Grip, length: Int) -> Bool {
  match grip {
    :stretch(span) => 0 <= span.from < span.to <= length
    :edge(edge) => 0 <= edge <= length
    else => true
  }
}

pub fn Gesture.new(signal: Signal, length: Length, position: F64, erases: Bool = false) -> Gesture {
  grip = if erases { Grip.eraser } else { grip_at(signal, length, position) }
  Gesture { original: signal, length, grip, start: position, now: position }
}

pub fn Gesture.move_to(edit self, position: F64) {
  @now = position
  if (position - @start).abs() > click_slack { @has_moved = true }
}

// The signal as it would be if the pointer were let go now.
pub fn Gesture.outcome(self) -> Signal {
  // A drag never touches what's hidden past the trace's end.
  claim every tick in @length..max_ticks { result.values[tick] == @original.values[tick] }
  claim result.name == @original.name

  var signal = copy @original
  (first, last) = (tick_under(@start, @length), tick_under(@now, @length))
  swept = Span { from: min(first, last), to: max(first, last) + 1 }
  match @grip {
    :pencil => signal.paint(swept, true)
    :eraser => signal.paint(swept, false)
    _ if not @has_moved => signal.flip(first)
    :stretch(span) => slide(edit signal, span, nearest_edge(@now - @start), @length)
    :edge(edge) => move_edge(edit signal, edge, nearest_edge(@now).clamp(0, @length), @length)
  }

  signal
}

pub fn tick_under(position: F64, length: Length) -> Int {
  position.floor().to_int_clamped(0, length - 1)
}

pub fn nearest_edge(position: F64) -> Int { position.round().to_int_clamped(-max_ticks, max_ticks) }

fn grip_at(signal: Signal, length: Length, position: F64) -> Grip {
  stretches = signal.stretches(length)
  edge = nearest_edge(position)
  if (position - F64(edge)).abs() <= edge_reach {
    (before, after) = values_beside(signal, edge, length)
    if before != after or (edge < length and signal.has_boundary(edge)) { return :edge(edge) }
  }

  pressed = stretches.first_where(it => it.value and it.span.has(tick_under(position, length)))
  if pressed is some(stretch) { :stretch(stretch.span) } else { :pencil }
}

// Outside the trace counts as false, so a true stretch can be pulled away from either end.
fn values_beside(signal: Signal, edge: Int, length: Length) -> (Bool, Bool) {
  (0 < edge <= length and signal.values[edge - 1], 0 <= edge < length and signal.values[edge])
}

// A stretch stops at the ends of the trace, so it never loses a tick.
fn slide(edit signal: Signal, span: Span, wanted: Int, length: Length) {
  distance = wanted.clamp(-span.from, length - span.to)
  if distance == 0 { return }
  signal.paint(span, false)
  signal.paint(Span { from: span.from + distance, to: span.to + distance }, true)
}

fn move_edge(edit signal: Signal, edge: Int, target: Int, length: Length) {
  if target == edge { return }
  (before, after) = values_beside(signal, edge, length)
  swept = Span { from: min(edge, target), to: max(edge, target) }
  signal.paint(swept, if target > edge { before } else { after })
  if before == after and target < length { signal.toggle_split(target) }
}
