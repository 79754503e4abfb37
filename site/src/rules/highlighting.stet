// Proves that the highlights leave out no tick that their verdict needs.
import ./any_time { a_track_is_always_exact, furthest, only_the_tick_matters }
import ./evidence { Evidence }
import ./formula { Formula, Infix, Prefix }
import ./judge { judge }
import ./meaning { agree, is_drawn, is_exact, is_track_of }
import ./parts { Part, are_laid_out, is_laid_out }
import ./relevance {
  is_absent, is_first, prefix_rests_on, rests_on, rests_on_left, rests_on_right, rests_on_tick,
}
import ./timeline { Timeline, horizon_of, tick_of }
import ./trace { Trace }
import ./verdict { Verdict, verdict_then }

// However the signals are redrawn outside their highlights, with the length and the loop left
// alone, the verdict stays the same.
pub proof fn highlights_are_enough(
  parts: [Part],
  trace: Trace,
  row: Int,
  tick: Int,
  redrawn: Trace,
) {
  require are_laid_out(parts, trace) and redrawn.timeline() == trace.timeline()
  require 0 <= row < parts.size and 0 <= tick < trace.length
  claim if Evidence(parts, row, tick) returns evidence {
    if keeps_highlights(redrawn, trace, parts, evidence) {
      if judge(parts[row].formula, redrawn) returns track { track[tick] == parts[row].track[tick] }
    }
  }

  if Evidence(parts, row, tick) returns evidence {
    if keeps_highlights(redrawn, trace, parts, evidence) {
      marked_verdicts_stay(parts, evidence, trace, redrawn, row, tick)
    }
  }
}

// On a trace that repeats, the mark that stands for the time past the end is never set.
pub proof fn a_loop_lights_up_no_future(parts: [Part], trace: Trace, row: Int, tick: Int) {
  require are_laid_out(parts, trace) and trace.loop_start is not none
  require 0 <= row < parts.size and 0 <= tick < trace.length
  claim if Evidence(parts, row, tick) returns evidence {
    every below in 0..parts.size { not evidence.has(below, trace.length) }
  }
}

// Whether `redrawn` is like the trace at each tick that's marked on a signal. Evidence.on_signal
// claims to highlight just those.
spec fn keeps_highlights(redrawn: Trace, trace: Trace, parts: [Part], evidence: Evidence) -> Bool {
  every row, part in parts {
    if part.formula is :signal(name) {
      every tick in 0..trace.length {
        if evidence.has(row, tick) {
          is_drawn(redrawn, name, tick, true) == is_drawn(trace, name, tick, true)
            and is_drawn(redrawn, name, tick, false) == is_drawn(trace, name, tick, false)
        }
      }
    }
  }
}

// Whether all that a marked verdict rests on is marked too.
spec fn is_closed(evidence: Evidence, parts: [Part], length: Int) -> Bool {
  every row, part in parts {
    every tick in 0..length {
      every side, below in part.operand_rows {
        every at in 0..length {
          if evidence.has(row, tick) and rests_on_tick(parts, row, tick, side, at) {
            evidence.has(below, at)
          }
        }
      }
    }
  }
}

// By induction from the signals up, each marked verdict is the same on both traces.
proof fn marked_verdicts_stay(
  parts: [Part],
  evidence: Evidence,
  a: Trace,
  b: Trace,
  row: Int,
  tick: Int,
) {
  require are_laid_out(parts, a) and a.timeline() == b.timeline()
  require is_closed(evidence, parts, a.length) and keeps_highlights(b, a, parts, evidence)
  require 0 <= row < parts.size and 0 <= tick < a.length and evidence.has(row, tick)
  claim agree(parts[row].formula, a, b, tick)
  decreases parts.size - row

  part = parts[row]
  prove is_laid_out(parts, row, a)
  match part.formula {
    :signal(_) => {}
    :prefix(operator, p) => {
      below = part.operand_rows[0]
      prove every at in 0..furthest {
        if prefix_rests_on(operator, parts[below].track, a.timeline(), tick, at) {
          agree(p, a, b, at)
        }
      } by {
        spec drawn = tick_of(a.timeline(), at)
        prove rests_on_tick(parts, row, tick, 0, drawn)
        if drawn < a.length { marked_verdicts_stay(parts, evidence, a, b, below, drawn) }
        agreement_repeats(p, a, b, at)
      }

      prefix_stays(operator, p, parts[below].track, a, b, tick)
    }
    :infix(operator, p, q) => {
      (first, second) = (part.operand_rows[0], part.operand_rows[1])
      (verdict, left, right) = (part.track[tick], parts[first].track, parts[second].track)
      prove every at in 0..furthest {
        if rests_on_left(operator, verdict, left, right, a.timeline(), tick, at) {
          agree(p, a, b, at)
        }
      } by {
        spec drawn = tick_of(a.timeline(), at)
        if drawn < a.length { marked_verdicts_stay(parts, evidence, a, b, first, drawn) }

        // What's so at the tick is so at each time that falls on it.
        agreement_repeats(p, a, b, at)
      }

      prove every at in 0..furthest {
        if rests_on_right(operator, verdict, left, right, a.timeline(), tick, at) {
          agree(q, a, b, at)
        }
      } by {
        spec drawn = tick_of(a.timeline(), at)
        prove rests_on(parts, row, tick, 1, at)
        if drawn < a.length { marked_verdicts_stay(parts, evidence, a, b, second, drawn) }

        // Likewise for the right side.
        agreement_repeats(q, a, b, at)
      }

      infix_stays(operator, p, q, verdict, left, right, a, b, tick)
    }
  }
}

proof fn agreement_repeats(formula: Formula, a: Trace, b: Trace, time: Int) {
  require a.timeline() == b.timeline() and time >= 0
  require tick_of(a.timeline(), time) == a.length
    or agree(formula, a, b, tick_of(a.timeline(), time))
  claim agree(formula, a, b, time)

  only_the_tick_matters(formula, a, time)
  only_the_tick_matters(formula, b, time)
}

proof fn prefix_stays(
  operator: Prefix,
  p: Formula,
  track: [Verdict],
  a: Trace,
  b: Trace,
  tick: Int,
) {
  require is_track_of(track, p, a) and a.timeline() == b.timeline() and 0 <= tick < a.length
  require every at in 0..furthest {
    if prefix_rests_on(operator, track, a.timeline(), tick, at) { agree(p, a, b, at) }
  }

  claim agree(:prefix(operator, p), a, b, tick)

  spec from = if operator is (:within(i) | :throughout(i)) { tick + i.first } else { tick }
  spec to = if operator is (:within(i) | :throughout(i)) {
    tick + i.last + 1
  } else {
    horizon_of(a.timeline(), tick)
  }

  a_track_is_always_exact(track, p, a)
  has_a_first(:holds, track, a.timeline(), from, to)
  has_a_first(:failed, track, a.timeline(), from, to)
  prove agree(:prefix(operator, p), a, b, tick) by { cases operator }
}

proof fn infix_stays(
  operator: Infix,
  p: Formula,
  q: Formula,
  verdict: Verdict,
  left: [Verdict],
  right: [Verdict],
  a: Trace,
  b: Trace,
  tick: Int,
) {
  require is_track_of(left, p, a) and is_track_of(right, q, a)
  require a.timeline() == b.timeline() and 0 <= tick < a.length
  require is_exact(verdict, :infix(operator, p, q), a, tick)
  require every at in 0..furthest {
    if rests_on_left(operator, verdict, left, right, a.timeline(), tick, at) { agree(p, a, b, at) }
  }

  require every at in 0..furthest {
    if rests_on_right(operator, verdict, left, right, a.timeline(), tick, at) { agree(q, a, b, at) }
  }

  claim agree(:infix(operator, p, q), a, b, tick)

  a_track_is_always_exact(left, p, a)
  a_track_is_always_exact(right, q, a)
  if operator == :until {
    has_a_first(:holds, right, a.timeline(), tick, horizon_of(a.timeline(), tick))
    has_a_first(:failed, left, a.timeline(), tick, horizon_of(a.timeline(), tick))
    prove agree(:infix(:until, p, q), a, b, tick)
  }
}

// A verdict that occurs at all occurs for a first time, and that's the tick that gets marked.
proof fn has_a_first(verdict: Verdict, track: [Verdict], timeline: Timeline, from: Int, to: Int) {
  claim is_absent(verdict, track, timeline, from, to)
    or any time in from..to { is_first(verdict, track, timeline, from, time) }
  decreases max(to - from, 0)

  if from < to and verdict_then(track, timeline, from) != verdict {
    has_a_first(verdict, track, timeline, from + 1, to)
  }
}
