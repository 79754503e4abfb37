// What a verdict means. None of this runs. It's the definition that judge.stet is proved to meet.
import ./formula { Formula }
import ./timeline { horizon_of, tick_of }
import ./trace { Trace }
import ./verdict { Verdict }

pub spec fn is_exact(verdict: Verdict, formula: Formula, trace: Trace, tick: Int) -> Bool {
  (verdict == :holds) == is_confirmed(formula, trace, tick)
    and (verdict == :failed) == is_refuted(formula, trace, tick)
}

pub spec fn is_track_of(track: [Verdict], formula: Formula, trace: Trace) -> Bool {
  track.size == trace.length
    and every tick in 0..track.size { is_exact(track[tick], formula, trace, tick) }
}

// Whether the signal with this name is drawn with this value at `tick`. Of two signals with one
// name, the upper would count. It doesn't call Trace.value, so that a slip there can't hide here.
pub spec fn is_drawn(trace: Trace, name: Str, tick: Int, value: Bool) -> Bool {
  0 <= tick < trace.length and any row, signal in trace.signals {
    signal.name == name
      and signal.values[tick] == value
      and every above in 0..row { trace.signals[above].name != name }
  }
}

// Whether what the trace has seen is enough to show that the formula is true at `time`. Nothing is
// confirmed or refuted past a trace's end, so only a trace that repeats confirms an `always`.
pub spec fn is_confirmed(formula: Formula, trace: Trace, time: Int) -> Bool {
  claim if result { time < trace.length or trace.timeline().repeats() }

  horizon = horizon_of(trace.timeline(), time)
  match formula {
    :signal(name) => is_drawn(trace, name, tick_of(trace.timeline(), time), true)
    :prefix(:negation, p) => is_refuted(p, trace, time)
    :prefix(:next, p) => is_confirmed(p, trace, time + 1)
    :prefix(:ends, p) => is_confirmed(p, trace, time) and is_refuted(p, trace, time + 1)
    :prefix(:always, p) => every t in time..horizon { is_confirmed(p, trace, t) }
    :prefix(:eventually, p) => any t in time..horizon { is_confirmed(p, trace, t) }
    :prefix(:within(i), p) => any t in time + i.first..=time + i.last { is_confirmed(p, trace, t) }
    :prefix(:throughout(i), p) => every t in time + i.first..=time + i.last {
      is_confirmed(p, trace, t)
    }
    :infix(:both, p, q) => is_confirmed(p, trace, time) and is_confirmed(q, trace, time)
    :infix(:either, p, q) => is_confirmed(p, trace, time) or is_confirmed(q, trace, time)
    :infix(:implies, p, q) => is_refuted(p, trace, time) or is_confirmed(q, trace, time)
    :infix(:iff, p, q) => (is_confirmed(p, trace, time) and is_confirmed(q, trace, time))
      or (is_refuted(p, trace, time) and is_refuted(q, trace, time))
    :infix(:until, p, q) => any goal in time..horizon {
      is_confirmed(q, trace, goal) and every t in time..goal { is_confirmed(p, trace, t) }
    }
  }
}

// Whether what the trace has seen is enough to show that the formula is false at `time`.
pub spec fn is_refuted(formula: Formula, trace: Trace, time: Int) -> Bool {
  claim if result { time < trace.length or trace.timeline().repeats() }

  horizon = horizon_of(trace.timeline(), time)
  match formula {
    :signal(name) => is_drawn(trace, name, tick_of(trace.timeline(), time), false)
    :prefix(:negation, p) => is_confirmed(p, trace, time)
    :prefix(:next, p) => is_refuted(p, trace, time + 1)
    :prefix(:ends, p) => is_refuted(p, trace, time) or is_confirmed(p, trace, time + 1)
    :prefix(:always, p) => any t in time..horizon { is_refuted(p, trace, t) }
    :prefix(:eventually, p) => every t in time..horizon { is_refuted(p, trace, t) }
    :prefix(:within(i), p) => every t in time + i.first..=time + i.last { is_refuted(p, trace, t) }
    :prefix(:throughout(i), p) => any t in time + i.first..=time + i.last {
      is_refuted(p, trace, t)
    }
    :infix(:both, p, q) => is_refuted(p, trace, time) or is_refuted(q, trace, time)
    :infix(:either, p, q) => is_refuted(p, trace, time) and is_refuted(q, trace, time)
    :infix(:implies, p, q) => is_confirmed(p, trace, time) and is_refuted(q, trace, time)
    :infix(:iff, p, q) => (is_confirmed(p, trace, time) and is_refuted(q, trace, time))
      or (is_refuted(p, trace, time) and is_confirmed(q, trace, time))
    :infix(:until, p, q) => (every t in time..horizon { is_refuted(q, trace, t) })
      or any stop in time..horizon {
        is_refuted(p, trace, stop) and every t in time..=stop { is_refuted(q, trace, t) }
      }
  }
}

// Whether the formula has the same verdict on both traces at `tick`.
pub spec fn agree(formula: Formula, a: Trace, b: Trace, tick: Int) -> Bool {
  is_confirmed(formula, a, tick) == is_confirmed(formula, b, tick)
    and is_refuted(formula, a, tick) == is_refuted(formula, b, tick)
}
