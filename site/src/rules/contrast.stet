// Looks for a trace on which two requirements get different verdicts. The search is random, so
// finding nothing doesn't show that they mean the same.
import random { Rng }
import ./formula { Formula }
import ./judge { judge }
import ./parts { marked_spans }
import ./signal { Signal, Span, covers, max_ticks }
import ./trace { Trace }
import ./verdict { Verdict }

pub const attempts = 400

// Some differences only show when a signal is nearly always false, or nearly always true.
const percentages_true = [2, 10, 30, 50, 70, 90, 98]

pub fn disagreements(first: [Verdict], second: [Verdict]) -> List<Span> {
  claim every tick: Int {
    covers(result, tick) == (0 <= tick < first.size and first.get(tick) != second.get(tick))
  }

  marked_spans(List.filled_by(first.size, tick => first[tick] != second[tick]))
}

pub fn undecided_spans(track: [Verdict]) -> List<Span> {
  claim every tick: Int { covers(result, tick) == (track.get(tick) == :undecided) }

  marked_spans(track.map(verdict => verdict == :undecided))
}

// Returns a short, plain trace on which the verdicts differ at tick 0. It tries the `known` traces
// too, since random ticks seldom make a long pattern.
pub fn tell_apart(first: Formula, second: Formula, names: [Text], known: [Trace] = []) -> Trace? {
  var rng = random.new(1), best: Trace? = none, best_rank = (0, 0)
  for trace in List.filled_by(attempts, _ => random_trace(edit rng, names)) + known {
    (one, other) = (judge(first, trace), judge(second, trace))

    // No formula looks back, so a disagreement at any tick can be moved to tick 0.
    for tick in 0..trace.length {
      rank = (contrast(one[tick], other[tick]), tick)
      if one[tick] != other[tick] and rank > best_rank {
        best = starting_at(trace, tick)
        best_rank = rank
      }
    }
  }

  simplify(try best, it => contrast(judge(first, it)[0], judge(second, it)[0]) >= best_rank.0)
}

// Holding against failing tells more than either does against undecided.
fn contrast(one: Verdict, other: Verdict) -> Int {
  if one == other { 0 } else if one == :undecided or other == :undecided { 1 } else { 2 }
}

fn random_trace(edit rng: Rng, names: [Text]) -> Trace {
  var trace = Trace { length: max_ticks, signals: names.map(name => Signal { name }) }
  for edit signal in trace.signals {
    percentage = percentages_true[rng.below(percentages_true.size)]
    for edit value in signal.values { value = rng.below(100) < percentage }
  }

  trace
}

fn starting_at(trace: Trace, start: Int) -> Trace {
  signals = trace.signals.map(signal => {
    var rest = Signal { name: signal.name }
    for tick in start..trace.length { rest.values[tick - start] = signal.values[tick] }
    rest
  })

  Trace { length: trace.length - start, signals }
}

// Shortens the trace and clears its ticks, for as long as it `still_works`.
fn simplify(take trace: Trace, still_works: fn(Trace) -> Bool) -> Trace {
  while trace.length > 1 and still_works(Trace { ..copy trace, length: trace.length - 1 }) {
    trace.length -= 1
  }

  for row in 0..trace.signals.size {
    for tick in reverse 0..max_ticks {
      if not trace.signals[row].values[tick] { continue }
      trace.signals[row].flip(tick)
      if not still_works(trace) { trace.signals[row].flip(tick) }
    }
  }

  trace
}
