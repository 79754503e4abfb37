// Finds the ticks that explain a verdict. They're enough to settle it: whatever is redrawn outside
// them, the verdict stays the same.
import ./any_time { a_track_is_always_exact }
import ./formula { Formula, Infix, Interval, Prefix }
import ./judge { judge_infix }
import ./parts { Part, are_judged, are_laid_out }
import ./relevance {
  is_ground, is_needed_by, is_traced, is_absent, prefix_rests_on, rests_on, rests_on_left,
  rests_on_right,
}
import ./span { Span, covers, marked_spans }
import ./timeline { Timeline, the_horizon_is_far_enough, tick_of }
import ./trace { Trace }
import ./verdict { Verdict, verdict_at, verdict_then }

const no_ticks = Span { from: 0, to: 0 }

// Each row has a mark for each tick, and one more that stands for all the ticks past the end.
pub type Evidence { pub readonly marks: List<List<Bool>> }
  claim every row in @marks { row.size == @marks[0].size }

pub spec fn Evidence.has(self, row: Int, tick: Int) -> Bool {
  0 <= row < @marks.size and 0 <= tick < @marks[row].size and @marks[row][tick]
}

// Marks the verdict that's asked about, all that a marked verdict rests on, and nothing else.
pub fn Evidence.new(parts: [Part], row: Int, tick: Int) -> Evidence {
  claim is_grid(result.marks, parts.size, parts[row].track.size)
  claim if are_judged(parts) { is_traced(result.marks, parts, row, tick, parts.size) }

  end = parts[row].track.size
  var marks = List.filled(parts.size, List.filled(end + 1, false))
  marks[row][tick] = true

  // A part comes before its operands, so one pass takes the marks all the way down.
  for above in 0..parts.size {
    invariant if are_judged(parts) { is_traced(marks, parts, row, tick, above) }

    pass_down(edit marks, parts, above)
  }

  Evidence { marks }
}

spec fn is_grid(marks: [List<Bool>], rows: Int, end: Int) -> Bool {
  marks.size == rows and every row in marks { row.size == end + 1 }
}

// Marks all that the marked verdicts in `row` rest on.
fn pass_down(edit marks: List<List<Bool>>, parts: [Part], row: Int) {
  claim has_shape_of(marks, old marks)
  claim if are_judged(parts) and is_grid(old marks, parts.size, parts[row].track.size) {
    every below, before in old marks {
      if below <= row {
        marks[below] == before
      } else {
        every at, mark in marks[below] {
          mark == (before[at] or is_needed_by(parts, row, (old marks)[row], below, at))
        }
      }
    }
  }

  asked = copy marks[row]
  rows = parts[row].operand_rows
  for side, operand in rows {
    invariant if are_judged(parts) and is_grid(old marks, parts.size, parts[row].track.size) {
      every below, before in old marks {
        if below <= row {
          marks[below] == before
        } else {
          every at, mark in marks[below] {
            mark
              == (before[at] or any done in 0..side {
                rows[done] == below and is_ground(parts, row, asked, done, at)
              })
          }
        }
      }
    }

    mark_grounds(edit marks[operand], parts, row, asked, side)
  }
}

spec fn has_shape_of(marks: [List<Bool>], other: [List<Bool>]) -> Bool {
  marks.size == other.size and every row, it in marks { it.size == other[row].size }
}

// Marks the ticks of the operand on `side` that the `asked` ticks of `row` rest on.
fn mark_grounds(edit marks: List<Bool>, parts: [Part], row: Int, asked: [Bool], side: Int) {
  claim marks.size == (old marks).size
  claim if are_judged(parts) and parts.get(row)?.track.size == some(marks.size - 1) {
    every at, mark in marks {
      mark == ((old marks)[at] or is_ground(parts, row, asked, side, at))
    }
  }

  for tick, is_asked in asked {
    if is_asked {
      mark_span(edit marks, parts[row].timeline, grounds(parts, row, tick)[side])
    }
  }
}

// Marks the ticks that these times fall on.
fn mark_span(edit marks: List<Bool>, timeline: Timeline, times: Span) {
  claim marks.size == (old marks).size
  claim every at, mark in marks {
    mark == ((old marks)[at] or any time in times.from..times.to { tick_of(timeline, time) == at })
  }

  for time in times.from..min(times.to, timeline.horizon(times.from)) {
    invariant every at, mark in marks {
      mark == ((old marks)[at] or any done in times.from..time { tick_of(timeline, done) == at })
    }

    marks[timeline.tick_at(time)] = true
  }

  proof the_horizon_is_far_enough(timeline, times)
}

pub fn Evidence.on_row(self, row: Int) -> List<Span> {
  claim every tick: Int { covers(result, tick) == @has(row, tick) }

  marked_spans(@marks[row])
}

pub fn Evidence.on_signal(self, parts: [Part], name: Str) -> List<Span> {
  claim every tick: Int {
    covers(result, tick)
      == any row, part in parts { part.formula == Formula.signal(name) and @has(row, tick) }
  }

  var marks = List.filled(@marks[0].size, false)
  for row, part in parts {
    invariant every tick, mark in marks {
      mark == any above in 0..row {
        parts[above].formula == Formula.signal(name) and @has(above, tick)
      }
    }

    if part.formula != Formula.signal(name) { continue }
    for tick, mark in @marks[row] { marks[tick] = marks[tick] or mark }
  }

  marked_spans(marks)
}

// For each operand of a part, returns the times that the part's verdict at `tick` rests on.
pub fn grounds(parts: [Part], row: Int, tick: Int) -> List<Span> {
  claim if are_judged(parts) {
    result.size == parts[row].operand_rows.size and every side, span in result {
      every time: Int { span.has(time) == rests_on(parts, row, tick, side, time) }
    }
  }

  part = parts[row]
  if tick >= part.track.size { return part.operand_rows.map(_ => Span.at(tick)) }
  match part.formula {
    :signal(_) => []
    :prefix(operator, _) => [
      prefix_grounds(operator, parts[part.operand_rows[0]].track, part.timeline, tick),
    ]
    :infix(operator, _, _) => {
      (left, right) = (parts[part.operand_rows[0]].track[..], parts[part.operand_rows[1]].track[..])
      if operator == :until {
        proof an_until_follows_from_its_sides(parts, row)
        return until_grounds(part.track[tick], left, right, part.timeline, tick)
      }

      match deciding_side(operator, left[tick], right[tick]) {
        :left => [Span.at(tick), no_ticks]
        :right => [no_ticks, Span.at(tick)]
        :neither => [Span.at(tick), Span.at(tick)]
      }
    }
  }
}

proof fn an_until_follows_from_its_sides(parts: [Part], row: Int) {
  require 0 <= row < parts.size
  require parts[row].formula is :infix(:until, _, _) and parts[row].operand_rows.size >= 2
  require 0 <= parts[row].operand_rows[0] < parts.size
    and 0 <= parts[row].operand_rows[1] < parts.size

  spec part = parts[row]
  spec left = parts[part.operand_rows[0]]
  spec right = parts[part.operand_rows[1]]
  claim every trace: Trace {
    if are_laid_out(parts, trace) {
      every tick, verdict in part.track {
        verdict == judge_infix(:until, left.track, right.track, part.timeline, tick)
      }
    }
  } by {
    a_track_is_always_exact(left.track, left.formula, trace)
    a_track_is_always_exact(right.track, right.formula, trace)
  }
}

pub fn window(interval: Interval, tick: Int) -> Span {
  Span { from: tick + interval.first, to: tick + interval.last + 1 }
}

fn prefix_grounds(operator: Prefix, track: [Verdict], timeline: Timeline, tick: Int) -> Span {
  require 0 <= tick < timeline.length
  claim every time: Int {
    result.has(time) == prefix_rests_on(operator, track, timeline, tick, time)
  }

  onward = Span { from: tick, to: timeline.horizon(tick) }
  match operator {
    :negation => Span.at(tick)
    :next => Span.at(tick + 1)
    :ends if track[tick] == :failed => Span.at(tick)
    :ends if verdict_at(track, timeline, tick + 1) == :holds => Span.at(tick + 1)
    :ends => Span { from: tick, to: tick + 2 }
    :always => witness_or_all(:failed, track, timeline, onward)
    :eventually => witness_or_all(:holds, track, timeline, onward)
    :within(interval) => witness_or_all(:holds, track, timeline, window(interval, tick))
    :throughout(interval) => witness_or_all(:failed, track, timeline, window(interval, tick))
  }
}

fn witness_or_all(decisive: Verdict, track: [Verdict], timeline: Timeline, times: Span) -> Span {
  witness = first_time_with(decisive, track, timeline, times)
  if witness < times.to { Span.at(witness) } else { times }
}

fn until_grounds(
  verdict: Verdict,
  left: [Verdict],
  right: [Verdict],
  timeline: Timeline,
  from: Int,
) -> List<Span> {
  require 0 <= from < left.size and left.size == right.size and left.size == timeline.length
  claim result.size == 2
  claim if verdict == judge_infix(:until, left, right, timeline, from) {
    every time: Int {
      result[0].has(time) == rests_on_left(:until, verdict, left, right, timeline, from, time)
        and result[1].has(time)
          == rests_on_right(:until, verdict, left, right, timeline, from, time)
    }
  }

  onward = Span { from, to: timeline.horizon(from) }
  goal = first_time_with(:holds, right, timeline, onward)
  stop = first_time_with(:failed, left, timeline, onward)
  match verdict {
    :holds => [Span { from, to: goal }, Span.at(goal)]
    :failed if stop + 1 < onward.to => [Span.at(stop), Span { from, to: stop + 1 }]
    :failed => [no_ticks, onward]
    // The left side needn't hold at the goal.
    :undecided => [
      Span { from, to: min(goal, stop + 1) },
      Span { from, to: min(min(goal, stop) + 1, onward.to) },
    ]
  }
}

// Returns the end of the span if there's no such time in it.
fn first_time_with(verdict: Verdict, track: [Verdict], timeline: Timeline, times: Span) -> Int {
  claim result == times.to
    or (times.has(result) and verdict_then(track, timeline, result) == verdict)
  claim is_absent(verdict, track, timeline, times.from, result)

  for time in times.from..min(times.to, timeline.horizon(times.from)) {
    if verdict_at(track, timeline, time) == verdict { return time }
  }

  proof the_horizon_is_far_enough(timeline, times)
  times.to
}

pub type Side = left | right | neither

// The side of a connective that settles it alone, whatever the other says.
pub table deciding_side(operator: Infix, left: Verdict, right: Verdict) -> Side {
  :both or :implies   | :failed | _       => :left
  :either             | :holds  | _       => :left
  :both               | _       | :failed => :right
  :either or :implies | _       | :holds  => :right
  _                   | _       | _       => :neither
}
