// Proves that a formula's verdict at any time is the one at the tick that it falls on, whether the
// trace ends or repeats. That's why a track needs only the drawn ticks.
import ./formula { Formula, max_delay }
import ./meaning { is_confirmed, is_exact, is_refuted, is_track_of }
import ./signal { max_ticks }
import ./timeline { horizon_of, nothing_is_new_past_the_horizon, tick_of }
import ./trace { Trace }
import ./verdict { Verdict, verdict_then }

// No operator looks this far ahead.
pub const furthest = max_delay + 2 * max_ticks

pub spec fn is_alike_at(formula: Formula, trace: Trace, time: Int, other: Int) -> Bool {
  is_confirmed(formula, trace, time) == is_confirmed(formula, trace, other)
    and is_refuted(formula, trace, time) == is_refuted(formula, trace, other)
}

pub proof fn a_track_is_always_exact(track: [Verdict], formula: Formula, trace: Trace) {
  require is_track_of(track, formula, trace)
  claim every time in 0..furthest {
    is_exact(verdict_then(track, trace.timeline(), time), formula, trace, time)
  } by {
    only_the_tick_matters(formula, trace, time)
  }
}

pub spec fn is_seen_before_the_horizon(
  formula: Formula,
  trace: Trace,
  from: Int,
  time: Int,
) -> Bool {
  any earlier in from..horizon_of(trace.timeline(), from) {
    earlier <= time and is_alike_at(formula, trace, earlier, time)
  }
}

pub proof fn recurs(formula: Formula, trace: Trace, from: Int, time: Int) {
  require 0 <= from <= time
  claim is_seen_before_the_horizon(formula, trace, from, time)

  nothing_is_new_past_the_horizon(trace.timeline(), from, time)
  prove every t in from..=time { is_alike_at(formula, trace, t, tick_of(trace.timeline(), t)) } by {
    only_the_tick_matters(formula, trace, t)
  }
}

pub proof fn only_the_tick_matters(formula: Formula, trace: Trace, time: Int) {
  require time >= 0
  claim is_alike_at(formula, trace, time, tick_of(trace.timeline(), time))
  decreases time

  if time >= trace.length and trace.loop_start is some(start) {
    round = trace.length - start
    verdicts_repeat(formula, trace, round, time - round, time)
    only_the_tick_matters(formula, trace, time - round)
  }
}

proof fn verdicts_repeat(formula: Formula, trace: Trace, round: Int, time: Int, later: Int) {
  require trace.loop_start is some(start) and round == trace.length - start and time >= start
  require later == time + round
  claim is_alike_at(formula, trace, time, later)

  match formula {
    :signal(_) => {}
    :prefix(operator, p) => {
      prove every t in time..time + furthest { is_alike_at(p, trace, t, t + round) } by {
        verdicts_repeat(p, trace, round, t, t + round)
      }

      prove every t in later..later + furthest { is_alike_at(p, trace, t - round, t) } by {
        verdicts_repeat(p, trace, round, t - round, t)
      }
    }
    :infix(operator, p, q) => {
      prove every t in time..later {
        is_alike_at(p, trace, t, t + round) and is_alike_at(q, trace, t, t + round)
      } by {
        verdicts_repeat(p, trace, round, t, t + round)
        verdicts_repeat(q, trace, round, t, t + round)
      }

      prove every t in later..later + round {
        is_alike_at(p, trace, t - round, t) and is_alike_at(q, trace, t - round, t)
      } by {
        verdicts_repeat(p, trace, round, t - round, t)
        verdicts_repeat(q, trace, round, t - round, t)
      }
    }
  }
}
