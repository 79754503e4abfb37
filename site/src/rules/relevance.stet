// Which ticks of its operands a verdict rests on. None of this runs. It's the definition that
// evidence.stet is proved to meet. Here `at` is an operand's tick, and a track's size stands for
// all the ticks past the end.
import ./formula { Infix, Prefix }
import ./parts { Part }
import ./verdict { Verdict }

// Whether the marks are just the one at `row` and `tick`, and those that a mark in one of the top
// `rows` rows rests on.
pub spec fn is_traced(marks: [List<Bool>], parts: [Part], row: Int, tick: Int, rows: Int) -> Bool {
  every below, row_marks in marks {
    every at, mark in row_marks {
      mark
        == ((below == row and at == tick) or any above, asked in marks {
          above < rows and is_needed_by(parts, above, asked, below, at)
        })
    }
  }
}

// Whether one of the `asked` ticks of `row` rests on the part `below` at `at`.
pub spec fn is_needed_by(parts: [Part], row: Int, asked: [Bool], below: Int, at: Int) -> Bool {
  part = parts.get(row) else return false
  any side, operand in part.operand_rows {
    operand == below and is_ground(parts, row, asked, side, at)
  }
}

pub spec fn is_ground(parts: [Part], row: Int, asked: [Bool], side: Int, at: Int) -> Bool {
  any tick, is_asked in asked { is_asked and rests_on(parts, row, tick, side, at) }
}

// Whether the verdict of the part in `row`, at `tick`, rests on its operand on `side`, at `at`.
pub spec fn rests_on(parts: [Part], row: Int, tick: Int, side: Int, at: Int) -> Bool {
  opaque

  part = parts.get(row) else return false
  verdict = part.track.get(tick) else return at == part.track.size
  (left, right) = (operand_track(parts, part, 0), operand_track(parts, part, 1))
  match part.formula {
    :signal(_) => false
    :prefix(operator, _) => prefix_rests_on(operator, left, tick, at)
    :infix(operator, _, _) if side == 0 => rests_on_left(operator, verdict, left, right, tick, at)
    :infix(operator, _, _) => rests_on_right(operator, verdict, left, right, tick, at)
  }
}

spec fn operand_track(parts: [Part], part: Part, side: Int) -> [Verdict] {
  row = part.operand_rows.get(side) else return []
  if 0 <= row < parts.size { parts[row].track } else { [] }
}

pub spec fn prefix_rests_on(operator: Prefix, track: [Verdict], tick: Int, at: Int) -> Bool {
  match operator {
    :negation => at == tick
    :next => at == tick + 1
    :always => search_rests_on(:failed, track, tick, track.size, at)
    :eventually => search_rests_on(:holds, track, tick, track.size, at)
    :within(i) => search_rests_on(:holds, track, tick + i.first, tick + i.last, at)
    :throughout(i) => search_rests_on(:failed, track, tick + i.first, tick + i.last, at)
  }
}

// A search rests on the first tick that settles it, or if none does, on all that it looked at.
spec fn search_rests_on(
  decisive: Verdict,
  track: [Verdict],
  first: Int,
  last: Int,
  at: Int,
) -> Bool {
  if is_absent(decisive, track, first, last + 1) {
    min(first, track.size) <= at <= last
  } else {
    is_first(decisive, track, first, at)
  }
}

// A side that settles a connective leaves the other out. If both would, it's the left that counts.
pub spec fn rests_on_left(
  operator: Infix,
  verdict: Verdict,
  left: [Verdict],
  right: [Verdict],
  tick: Int,
  at: Int,
) -> Bool {
  match (operator, verdict) {
    (:until, :failed) => is_first(:failed, left, tick, at)
    (:until, _) =>
      tick <= at and is_absent(:failed, left, tick, at) and is_absent(:holds, right, tick, at + 1)
    (:both, :failed) | (:implies, :holds) => at == tick and left.get(tick) == :failed
    (:either, :holds) => at == tick and left.get(tick) == :holds
    _ => at == tick
  }
}

pub spec fn rests_on_right(
  operator: Infix,
  verdict: Verdict,
  left: [Verdict],
  right: [Verdict],
  tick: Int,
  at: Int,
) -> Bool {
  match (operator, verdict) {
    (:until, :holds) => is_first(:holds, right, tick, at)
    (:until, _) =>
      tick <= at and is_absent(:failed, left, tick, at) and is_absent(:holds, right, tick, at)
    (:both, :failed) | (:implies, :holds) => at == tick and left.get(tick) != :failed
    (:either, :holds) => at == tick and left.get(tick) != :holds
    _ => at == tick
  }
}

pub spec fn is_first(verdict: Verdict, track: [Verdict], from: Int, at: Int) -> Bool {
  from <= at and track.get(at) == verdict and is_absent(verdict, track, from, at)
}

// Whether no tick from `from` up to `to`, without `to` itself, has this verdict.
pub spec fn is_absent(verdict: Verdict, track: [Verdict], from: Int, to: Int) -> Bool {
  every tick in max(from, 0)..min(to, track.size) { track[tick] != verdict }
}
