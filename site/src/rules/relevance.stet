// Which ticks of its operands a verdict rests on. None of this runs. It's the definition that
// evidence.stet is proved to meet. A verdict rests on an operand at some times, and the marks go on
// the ticks that those fall on. A track's size stands for all the ticks past a trace's end.
import ./formula { Infix, Prefix }
import ./parts { Part }
import ./timeline { Timeline, horizon_of, tick_of }
import ./verdict { Verdict, verdict_then }

// Whether the marks are just the one at `row` and `tick`, and those that a mark in one of the top
// `rows` rows rests on.
pub spec fn is_traced(marks: [List<Bool>], parts: [Part], row: Int, tick: Int, rows: Int) -> Bool {
  every below, row_marks in marks {
    every at, mark in row_marks {
      mark
        == ((below == row and at == tick) or any above, asked in marks {
          above < rows and is_needed_by(parts, above, asked, below, at)
        })
    }
  }
}

// Whether one of the `asked` ticks of `row` rests on the part `below` at `at`.
pub spec fn is_needed_by(parts: [Part], row: Int, asked: [Bool], below: Int, at: Int) -> Bool {
  part = parts.get(row) else return false
  any side, operand in part.operand_rows {
    operand == below and is_ground(parts, row, asked, side, at)
  }
}

pub spec fn is_ground(parts: [Part], row: Int, asked: [Bool], side: Int, at: Int) -> Bool {
  any tick, is_asked in asked { is_asked and rests_on_tick(parts, row, tick, side, at) }
}

pub spec fn rests_on_tick(parts: [Part], row: Int, tick: Int, side: Int, at: Int) -> Bool {
  opaque

  part = parts.get(row) else return false
  any time: Int {
    rests_on(parts, row, tick, side, time) and tick_of(part.timeline, time) == at
  }
}

// Whether the verdict of the part in `row`, at `tick`, rests on its operand on `side`, at `time`.
pub spec fn rests_on(parts: [Part], row: Int, tick: Int, side: Int, time: Int) -> Bool {
  opaque

  part = parts.get(row) else return false
  verdict = part.track.get(tick) else return time == tick
  (left, right) = (operand_track(parts, part, 0), operand_track(parts, part, 1))
  match part.formula {
    :signal(_) => false
    :prefix(operator, _) => prefix_rests_on(operator, left, part.timeline, tick, time)
    :infix(operator, _, _) if side == 0 =>
      rests_on_left(operator, verdict, left, right, part.timeline, tick, time)
    :infix(operator, _, _) =>
      rests_on_right(operator, verdict, left, right, part.timeline, tick, time)
  }
}

spec fn operand_track(parts: [Part], part: Part, side: Int) -> [Verdict] {
  row = part.operand_rows.get(side) else return []
  if 0 <= row < parts.size { parts[row].track } else { [] }
}

pub spec fn prefix_rests_on(
  operator: Prefix,
  track: [Verdict],
  timeline: Timeline,
  tick: Int,
  time: Int,
) -> Bool {
  horizon = horizon_of(timeline, tick)
  match operator {
    :negation => time == tick
    :next => time == tick + 1
    :ends => ending_rests_on(track, timeline, tick, time)
    :always => search_rests_on(:failed, track, timeline, tick, horizon, time)
    :eventually => search_rests_on(:holds, track, timeline, tick, horizon, time)
    :within(i) => search_rests_on(:holds, track, timeline, tick + i.first, tick + i.last + 1, time)
    :throughout(i) =>
      search_rests_on(:failed, track, timeline, tick + i.first, tick + i.last + 1, time)
  }
}

// It takes two ticks to show that a stretch ends, and either may show alone that none does. If both
// would, it's the first that counts.
spec fn ending_rests_on(track: [Verdict], timeline: Timeline, tick: Int, time: Int) -> Bool {
  is_outside = verdict_then(track, timeline, tick) == :failed
  goes_on = verdict_then(track, timeline, tick + 1) == :holds
  (time == tick and (is_outside or not goes_on)) or (time == tick + 1 and not is_outside)
}

// A search rests on the first time that settles it, or if none does, on all that it looked at.
spec fn search_rests_on(
  decisive: Verdict,
  track: [Verdict],
  timeline: Timeline,
  from: Int,
  to: Int,
  time: Int,
) -> Bool {
  if is_absent(decisive, track, timeline, from, to) {
    from <= time < to
  } else {
    is_first(decisive, track, timeline, from, time)
  }
}

// A side that settles a connective leaves the other out. If both would, it's the left that counts.
// The right side alone refutes an `until` once it has failed at every tick that's to come, so a
// failure of the left only counts before that.
pub spec fn rests_on_left(
  operator: Infix,
  verdict: Verdict,
  left: [Verdict],
  right: [Verdict],
  timeline: Timeline,
  tick: Int,
  time: Int,
) -> Bool {
  horizon = horizon_of(timeline, tick)
  match (operator, verdict) {
    (:until, :failed) => is_first(:failed, left, timeline, tick, time) and time + 1 < horizon
    (:until, _) => tick <= time < horizon
      and is_absent(:failed, left, timeline, tick, time)
      and is_absent(:holds, right, timeline, tick, time + 1)
    (:both, :failed) | (:implies, :holds) => time == tick and left.get(tick) == :failed
    (:either, :holds) => time == tick and left.get(tick) == :holds
    _ => time == tick
  }
}

pub spec fn rests_on_right(
  operator: Infix,
  verdict: Verdict,
  left: [Verdict],
  right: [Verdict],
  timeline: Timeline,
  tick: Int,
  time: Int,
) -> Bool {
  match (operator, verdict) {
    (:until, :holds) => is_first(:holds, right, timeline, tick, time)
    (:until, _) => tick <= time < horizon_of(timeline, tick)
      and is_absent(:failed, left, timeline, tick, time)
      and is_absent(:holds, right, timeline, tick, time)
    (:both, :failed) | (:implies, :holds) => time == tick and left.get(tick) != :failed
    (:either, :holds) => time == tick and left.get(tick) != :holds
    _ => time == tick
  }
}

pub spec fn is_first(
  verdict: Verdict,
  track: [Verdict],
  timeline: Timeline,
  from: Int,
  time: Int,
) -> Bool {
  from <= time
    and verdict_then(track, timeline, time) == verdict
    and is_absent(verdict, track, timeline, from, time)
}

// Whether no time from `from` up to `to`, without `to` itself, has this verdict.
pub spec fn is_absent(
  verdict: Verdict,
  track: [Verdict],
  timeline: Timeline,
  from: Int,
  to: Int,
) -> Bool {
  every time in from..to { verdict_then(track, timeline, time) != verdict }
}
