// The harm that must never happen is a verdict that the future could overturn. This file states the
// ordinary two-valued meaning of a formula on a run that never ends, and proves that a verdict of
// holds or fails is right on every run that begins with the trace.
import ./formula { Formula }
import ./judge { judge }
import ./meaning { is_confirmed, is_drawn, is_refuted }
import ./trace { Trace }

// `run` gives each signal's value at each tick, forever.
spec fn is_true(formula: Formula, run: fn(Text, Int) -> Bool, tick: Int) -> Bool {
  match formula {
    :signal(name) => run(name, tick)
    :prefix(:negation, p) => not is_true(p, run, tick)
    :prefix(:next, p) => is_true(p, run, tick + 1)
    :prefix(:always, p) => every t: Int { t < tick or is_true(p, run, t) }
    :prefix(:eventually, p) => any t: Int { t >= tick and is_true(p, run, t) }
    :prefix(:within(i), p) => any t in tick + i.first..=tick + i.last { is_true(p, run, t) }
    :prefix(:throughout(i), p) => every t in tick + i.first..=tick + i.last { is_true(p, run, t) }
    :infix(:both, p, q) => is_true(p, run, tick) and is_true(q, run, tick)
    :infix(:either, p, q) => is_true(p, run, tick) or is_true(q, run, tick)
    :infix(:implies, p, q) => not is_true(p, run, tick) or is_true(q, run, tick)
    :infix(:iff, p, q) => is_true(p, run, tick) == is_true(q, run, tick)
    :infix(:until, p, q) => any goal: Int {
      goal >= tick and is_true(q, run, goal) and every t in tick..goal { is_true(p, run, t) }
    }
  }
}

spec fn begins_with(run: fn(Text, Int) -> Bool, trace: Trace) -> Bool {
  every name: Text {
    every tick in 0..trace.length { not is_drawn(trace, name, tick, not run(name, tick)) }
  }
}

pub proof fn no_future_overturns_a_verdict(
  formula: Formula,
  trace: Trace,
  run: fn(Text, Int) -> Bool,
) {
  require begins_with(run, trace)
  claim if judge(formula, trace) returns track {
    every tick, verdict in track {
      verdict == :undecided or (verdict == :holds) == is_true(formula, run, tick)
    }
  }

  prove every tick in 0..trace.length { is_borne_out(formula, trace, run, tick) } by {
    bear_out(formula, trace, run, tick)
  }
}

spec fn is_borne_out(
  formula: Formula,
  trace: Trace,
  run: fn(Text, Int) -> Bool,
  tick: Int,
) -> Bool {
  if is_true(formula, run, tick) {
    not is_refuted(formula, trace, tick)
  } else {
    not is_confirmed(formula, trace, tick)
  }
}

proof fn bear_out(formula: Formula, trace: Trace, run: fn(Text, Int) -> Bool, tick: Int) {
  require begins_with(run, trace)
  claim is_borne_out(formula, trace, run, tick)

  match formula {
    :signal(_) => {}
    :prefix(_, p) => {
      prove every t in tick..trace.length { is_borne_out(p, trace, run, t) } by {
        bear_out(p, trace, run, t)
      }
    }
    :infix(_, p, q) => {
      prove every t in tick..trace.length { is_borne_out(p, trace, run, t) } by {
        bear_out(p, trace, run, t)
      }

      prove every t in tick..trace.length { is_borne_out(q, trace, run, t) } by {
        bear_out(q, trace, run, t)
      }
    }
  }
}
