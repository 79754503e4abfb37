// Finds the ticks that explain a verdict. They're enough to settle it: whatever is redrawn outside
// them, the verdict stays the same.
import ./formula { Formula, Infix, Interval, Prefix }
import ./parts { Part, marked_spans }
import ./signal { Span }
import ./verdict { Verdict }

const no_ticks = Span { from: 0, to: 0 }

// Each row has a mark for each tick, and one more that stands for all the ticks past the end.
pub type Evidence { marks: List<List<Bool>> }

pub fn Evidence.new(parts: [Part], row: Int, tick: Int) -> Evidence {
  end = parts[row].track.size
  var marks = List.filled(parts.size, List.filled(end + 1, false))
  marks[row][tick] = true

  // A part comes before its operands, so one pass takes the marks all the way down.
  for above, part in parts {
    for marked in 0..=end {
      if not marks[above][marked] { continue }
      for side, span in grounds(parts, above, marked) {
        for at in span.from..span.to {
          marks[part.operand_rows[side]][min(at, end)] = true
          if at >= end { break }
        }
      }
    }
  }

  Evidence { marks }
}

pub fn Evidence.on_row(self, row: Int) -> List<Span> { marked_spans(@marks[row]) }

pub fn Evidence.on_signal(self, parts: [Part], name: Str) -> List<Span> {
  var marks = List.filled(@marks[0].size, false)
  for row, part in parts {
    if part.formula != Formula.signal(name) { continue }
    for tick, is_marked in @marks[row] { marks[tick] = marks[tick] or is_marked }
  }

  marked_spans(marks)
}

// For each operand of a part, returns the ticks that the part's verdict at `tick` rests on.
pub fn grounds(parts: [Part], row: Int, tick: Int) -> List<Span> {
  part = parts[row]
  if tick >= part.track.size { return part.operand_rows.map(_ => Span.at(tick)) }
  match part.formula {
    :signal(_) => []
    :prefix(operator, _) => [prefix_grounds(operator, parts[part.operand_rows[0]].track, tick)]
    :infix(operator, _, _) => {
      (left, right) = (parts[part.operand_rows[0]].track[..], parts[part.operand_rows[1]].track[..])
      if operator == :until { return until_grounds(part.track[tick], left, right, tick) }
      match deciding_side(operator, left[tick], right[tick]) {
        :left => [Span.at(tick), no_ticks]
        :right => [no_ticks, Span.at(tick)]
        :neither => [Span.at(tick), Span.at(tick)]
      }
    }
  }
}

pub fn window(interval: Interval, tick: Int) -> Span {
  Span { from: tick + interval.first, to: tick + interval.last + 1 }
}

fn prefix_grounds(operator: Prefix, track: [Verdict], tick: Int) -> Span {
  onward = Span { from: tick, to: track.size + 1 }
  match operator {
    :negation => Span.at(tick)
    :next => Span.at(tick + 1)
    :always => witness_or_all(:failed, track, onward)
    :eventually => witness_or_all(:holds, track, onward)
    :within(interval) => witness_or_all(:holds, track, window(interval, tick))
    :throughout(interval) => witness_or_all(:failed, track, window(interval, tick))
  }
}

fn witness_or_all(decisive: Verdict, track: [Verdict], span: Span) -> Span {
  witness = next_tick_with(decisive, track, span.from)
  if witness < min(span.to, track.size) { Span.at(witness) } else { span }
}

fn until_grounds(verdict: Verdict, left: [Verdict], right: [Verdict], from: Int) -> List<Span> {
  (goal, stop) = (next_tick_with(:holds, right, from), next_tick_with(:failed, left, from))

  // The left side needn't hold at the goal. With no goal in sight, it's needed past the end.
  last_needed = if goal < right.size { goal - 1 } else { goal }
  match verdict {
    :holds => [Span { from, to: goal }, Span.at(goal)]
    :failed => [Span.at(stop), Span { from, to: stop + 1 }]
    :undecided => [
      Span { from, to: min(last_needed, stop) + 1 },
      Span { from, to: min(goal, stop) + 1 },
    ]
  }
}

// Returns the track's size if there's no such tick.
pub fn next_tick_with(verdict: Verdict, track: [Verdict], from: Int) -> Int {
  for tick in from..track.size {
    if track[tick] == verdict { return tick }
  }

  track.size
}

pub type Side = left | right | neither

// The side of a connective that settles it alone, whatever the other says.
pub table deciding_side(operator: Infix, left: Verdict, right: Verdict) -> Side {
  :both or :implies   | :failed | _       => :left
  :either             | :holds  | _       => :left
  :both               | _       | :failed => :right
  :either or :implies | _       | :holds  => :right
  _                   | _       | _       => :neither
}
