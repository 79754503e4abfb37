// The harm that must never happen is a verdict that the future could overturn. This file states the
// ordinary two-valued meaning of a formula on a run that never ends, and proves that a verdict of
// holds or fails is right on every run that follows the trace, and its loop if it has one.
import ./any_time { furthest, is_seen_before_the_horizon, recurs }
import ./formula { Formula }
import ./judge { judge }
import ./meaning { is_confirmed, is_drawn, is_refuted }
import ./timeline { Time, tick_of }
import ./trace { Trace }

// A run says of each signal, and of each formula, whether it's true at each tick, forever. This is
// whether what it says of the formula and its parts is what they ordinarily mean. Its signals are
// free, and they settle the rest. The prover takes no recursion inside an endless `every`, so the
// meaning is a condition on a run, and not a function of its signals.
spec fn gives_meaning_to(run: fn(Formula, Int) -> Bool, formula: Formula) -> Bool {
  (every now: Time { run(formula, now.tick) == is_true(formula, run, now.tick) })
    and match formula {
      :signal(_) => true
      :prefix(_, p) => gives_meaning_to(run, p)
      :infix(_, p, q) => gives_meaning_to(run, p) and gives_meaning_to(run, q)
    }
}

spec fn is_true(formula: Formula, run: fn(Formula, Int) -> Bool, tick: Int) -> Bool {
  match formula {
    :signal(_) => run(formula, tick)
    :prefix(:negation, p) => not run(p, tick)
    :prefix(:next, p) => run(p, tick + 1)
    :prefix(:ends, p) => run(p, tick) and not run(p, tick + 1)
    :prefix(:always, p) => every t: Time { t.tick < tick or run(p, t.tick) }
    :prefix(:eventually, p) => any t: Time { t.tick >= tick and run(p, t.tick) }
    :prefix(:within(i), p) => any t in tick + i.first..=tick + i.last { run(p, t) }
    :prefix(:throughout(i), p) => every t in tick + i.first..=tick + i.last { run(p, t) }
    :infix(:both, p, q) => run(p, tick) and run(q, tick)
    :infix(:either, p, q) => run(p, tick) or run(q, tick)
    :infix(:implies, p, q) => not run(p, tick) or run(q, tick)
    :infix(:iff, p, q) => run(p, tick) == run(q, tick)
    :infix(:until, p, q) => any goal: Time {
      goal.tick >= tick and run(q, goal.tick) and every t in tick..goal.tick { run(p, t) }
    }
  }
}

// Whether the run's signals begin with the drawn ticks. If the trace has a loop, each later tick
// also has to be like the one that's a loop's length before it.
spec fn follows(run: fn(Formula, Int) -> Bool, trace: Trace) -> Bool {
  every name: Text {
    (every tick in 0..trace.length {
      not is_drawn(trace, name, tick, not run(:signal(name), tick))
    })
      and if trace.loop_start is some(start) {
        every t: Time {
          t.tick < trace.length
            or run(:signal(name), t.tick) == run(:signal(name), t.tick - (trace.length - start))
        }
      }
  }
}

pub proof fn no_future_overturns_a_verdict(
  formula: Formula,
  trace: Trace,
  run: fn(Formula, Int) -> Bool,
) {
  require follows(run, trace) and gives_meaning_to(run, formula)
  claim if judge(formula, trace) returns track {
    every tick, verdict in track {
      verdict == :undecided or (verdict == :holds) == run(formula, tick)
    }
  }

  prove every tick in 0..trace.length { is_borne_out(formula, trace, run, tick) } by {
    bear_out(formula, trace, run, Time { tick })
  }
}

spec fn is_borne_out(
  formula: Formula,
  trace: Trace,
  run: fn(Formula, Int) -> Bool,
  tick: Int,
) -> Bool {
  if run(formula, tick) {
    not is_refuted(formula, trace, tick)
  } else {
    not is_confirmed(formula, trace, tick)
  }
}

proof fn bear_out(formula: Formula, trace: Trace, run: fn(Formula, Int) -> Bool, now: Time) {
  require follows(run, trace) and gives_meaning_to(run, formula) and now.tick >= 0
  claim is_borne_out(formula, trace, run, now.tick)

  spec tick = now.tick
  prove run(formula, tick) == is_true(formula, run, tick)
  match formula {
    :signal(name) => a_run_repeats(run, trace, name, now)
    :prefix(operator, p) => {
      prove every t: Time {
        if t.tick >= tick {
          is_borne_out(p, trace, run, t.tick) and is_seen_before_the_horizon(p, trace, tick, t.tick)
        }
      } by {
        bear_out(p, trace, run, t)
        recurs(p, trace, tick, t.tick)
      }

      prove every t in tick..tick + furthest {
        is_borne_out(p, trace, run, t)
          and if run(p, t) {
            is_true(:prefix(:eventually, p), run, tick)
          } else {
            not is_true(:prefix(:always, p), run, tick)
          }
      } by {
        bear_out(p, trace, run, Time { tick: t })
      }
    }
    :infix(operator, p, q) => {
      prove every t: Time {
        if t.tick >= tick {
          is_borne_out(q, trace, run, t.tick) and is_seen_before_the_horizon(q, trace, tick, t.tick)
        }
      } by {
        bear_out(q, trace, run, t)

        // A right side that fails up to the horizon fails forever.
        recurs(q, trace, tick, t.tick)
      }

      prove every t in tick..tick + furthest {
        is_borne_out(p, trace, run, t)
          and is_borne_out(q, trace, run, t)
          and if run(q, t) and (every before in tick..t { run(p, before) }) {
            is_true(:infix(:until, p, q), run, tick)
          }
      } by {
        bear_out(p, trace, run, Time { tick: t })
        bear_out(q, trace, run, Time { tick: t })
      }
    }
  }
}

proof fn a_run_repeats(run: fn(Formula, Int) -> Bool, trace: Trace, name: Text, now: Time) {
  require follows(run, trace) and now.tick >= 0
  claim not is_drawn(
    trace,
    name,
    tick_of(trace.timeline(), now.tick),
    not run(:signal(name), now.tick),
  )
  decreases now.tick

  if now.tick >= trace.length and trace.loop_start is some(start) {
    a_run_repeats(run, trace, name, Time { tick: now.tick - (trace.length - start) })
  }
}
