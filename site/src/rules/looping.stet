// Proves that a loop decides everything, overturns nothing, and can be written out again.
import ./any_time {
  furthest, is_alike_at, is_seen_before_the_horizon, only_the_tick_matters, recurs,
}
import ./formula { Formula }
import ./judge { judge }
import ./meaning { is_confirmed, is_drawn, is_refuted }
import ./timeline { Time, horizon_of, tick_of }
import ./trace { Trace }

pub proof fn a_loop_leaves_nothing_undecided(formula: Formula, trace: Trace) {
  require trace.loop_start is not none and has_signals_for(trace, formula)
  claim if judge(formula, trace) returns track {
    every verdict in track { verdict != :undecided }
  }

  prove every tick in 0..trace.length { is_decided(formula, trace, tick) } by {
    decide(formula, trace, tick)
  }
}

pub proof fn a_loop_overturns_no_verdict(formula: Formula, ending: Trace, repeating: Trace) {
  require ending.loop_start is none
  require repeating.length == ending.length and repeating.signals == ending.signals
  claim if judge(formula, ending) returns before {
    if judge(formula, repeating) returns after {
      every tick, verdict in before { verdict == :undecided or verdict == after[tick] }
    }
  }

  prove every tick in 0..ending.length { carries_over(formula, ending, repeating, tick) } by {
    carry_over(formula, ending, repeating, tick)
  }
}

// The loop may stay where it started, or move on to the copy. The copy's ticks get the verdicts of
// those that they were copied from.
pub proof fn a_copy_of_the_loop_changes_no_verdict(
  formula: Formula,
  trace: Trace,
  start: Int,
  longer: Trace,
) {
  require trace.loop_start == some(start) and is_written_out(longer, trace, start)
  claim if judge(formula, trace) returns before {
    if judge(formula, longer) returns after {
      every tick, verdict in after { verdict == before[original(trace, start, tick)] }
    }
  }

  prove every time: Time {
    if time.tick >= 0 {
      tick_of(trace.timeline(), time.tick)
        == original(trace, start, tick_of(longer.timeline(), time.tick))
    }
  } by {
    both_runs_keep_step(trace, start, longer, time.tick)
  }

  prove every tick in 0..longer.length {
    carries_over(formula, trace, longer, tick)
      and carries_over(formula, longer, trace, tick)
      and is_alike_at(formula, trace, tick, original(trace, start, tick))
  } by {
    carry_over(formula, trace, longer, tick)
    carry_over(formula, longer, trace, tick)
    only_the_tick_matters(formula, trace, tick)
  }
}

spec fn is_written_out(longer: Trace, trace: Trace, start: Int) -> Bool {
  longer.length == trace.length + (trace.length - start)
    and (longer.loop_start == some(start) or longer.loop_start == some(trace.length))
    and longer.signals.size == trace.signals.size
    and every row, signal in longer.signals {
      signal.name == trace.signals[row].name and every tick in 0..longer.length {
        trace.signals[row].values.get(original(trace, start, tick)) == signal.values[tick]
      }
    }
}

spec fn original(trace: Trace, start: Int, tick: Int) -> Int {
  if tick < trace.length { tick } else { tick - (trace.length - start) }
}

proof fn both_runs_keep_step(trace: Trace, start: Int, longer: Trace, time: Int) {
  require trace.loop_start == some(start) and is_written_out(longer, trace, start) and time >= 0
  claim tick_of(trace.timeline(), time) == original(trace, start, tick_of(longer.timeline(), time))
  decreases time

  if time >= longer.length and longer.loop_start is some(again) {
    both_runs_keep_step(trace, start, longer, time - (longer.length - again))
  }
}

// A sketch's traces have every signal that its requirements read.
spec fn has_signals_for(trace: Trace, formula: Formula) -> Bool {
  match formula {
    :signal(name) => any signal in trace.signals { signal.name == name }
    :prefix(_, p) => has_signals_for(trace, p)
    :infix(_, p, q) => has_signals_for(trace, p) and has_signals_for(trace, q)
  }
}

spec fn is_decided(formula: Formula, trace: Trace, time: Int) -> Bool {
  is_confirmed(formula, trace, time) or is_refuted(formula, trace, time)
}

proof fn decide(formula: Formula, trace: Trace, time: Int) {
  require trace.loop_start is not none and has_signals_for(trace, formula) and time >= 0
  claim is_decided(formula, trace, time)

  match formula {
    :signal(name) => prove trace.find(name) is not none
    :prefix(operator, p) => {
      prove every t in time..time + furthest { is_decided(p, trace, t) } by { decide(p, trace, t) }
    }
    :infix(operator, p, q) => {
      prove every t in time..time + furthest {
        is_decided(p, trace, t) and is_decided(q, trace, t)
      } by {
        decide(p, trace, t)
        decide(q, trace, t)
      }

      decide_until(p, q, trace, time, time)
    }
  }
}

// Walks on for as long as the left side holds and the right fails.
proof fn decide_until(p: Formula, q: Formula, trace: Trace, time: Int, reached: Int) {
  spec horizon = horizon_of(trace.timeline(), time)

  require 0 <= time <= reached <= horizon
  require every t in time..horizon { is_decided(p, trace, t) and is_decided(q, trace, t) }
  require every t in time..reached { is_confirmed(p, trace, t) and is_refuted(q, trace, t) }

  claim is_decided(:infix(:until, p, q), trace, time)

  decreases horizon - reached

  if reached < horizon and is_confirmed(p, trace, reached) and is_refuted(q, trace, reached) {
    decide_until(p, q, trace, time, reached + 1)
  }
}

// Whether `b` has each value that `a` has, at the same time.
spec fn is_part_of(a: Trace, b: Trace) -> Bool {
  every name: Text {
    every time: Time {
      every value: Bool {
        if time.tick >= 0 and is_drawn(a, name, tick_of(a.timeline(), time.tick), value) {
          is_drawn(b, name, tick_of(b.timeline(), time.tick), value)
        }
      }
    }
  }
}

spec fn carries_over(formula: Formula, a: Trace, b: Trace, time: Int) -> Bool {
  (is_confirmed(formula, b, time) or not is_confirmed(formula, a, time))
    and (is_refuted(formula, b, time) or not is_refuted(formula, a, time))
}

// The two traces have their own horizons, and what either shows past its own it has shown before.
spec fn is_comparable(formula: Formula, a: Trace, b: Trace, from: Int, time: Int) -> Bool {
  carries_over(formula, a, b, time)
    and is_seen_before_the_horizon(formula, a, from, time)
    and is_seen_before_the_horizon(formula, b, from, time)
}

proof fn carry_over(formula: Formula, a: Trace, b: Trace, time: Int) {
  require is_part_of(a, b) and time >= 0
  claim carries_over(formula, a, b, time)

  match formula {
    :signal(_) => prove carries_over(formula, a, b, Time { tick: time }.tick)
    :prefix(operator, p) => {
      prove every t in time..time + furthest { is_comparable(p, a, b, time, t) } by {
        carry_over(p, a, b, t)

        // Either trace may have the nearer horizon.
        recurs(p, a, time, t)
        recurs(p, b, time, t)
      }
    }
    :infix(operator, p, q) => {
      prove every t in time..time + furthest {
        carries_over(p, a, b, t) and is_comparable(q, a, b, time, t)
      } by {
        carry_over(p, a, b, t)
        carry_over(q, a, b, t)

        // Either trace may have the nearer horizon.
        recurs(q, a, time, t)
        recurs(q, b, time, t)
      }

      prove carries_over(formula, a, b, time) by { cases operator }
    }
  }
}
