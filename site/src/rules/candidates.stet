// The traces that the search tries. Those that are `known` are the user's own, since random ticks
// seldom make a long pattern.
import random { Rng }
import ./formula { Formula }
import ./rearranging { unrolled }
import ./signal { Signal, max_ticks }
import ./span { Span }
import ./trace { Trace }

// How many random traces are tried that end, and how many that repeat.
pub const attempts = 400

// Some differences only show when a signal is nearly always false, or nearly always true.
const percentages_true = [2, 10, 30, 50, 70, 90, 98]

// Most differences show on a short loop, but a long deadline needs a long one.
const longest_repeating = [4, 8, 24, max_ticks]

pub fn that_end(edit rng: Rng, names: [Text], known: [Trace]) -> List<Trace> {
  List.filled_by(attempts, _ => random_trace(edit rng, names)) + known.flat_map(ended)
}

// A difference with undecided often becomes a full one if the trace goes on in the right way. So
// some of these go on from the `beginning` that showed one.
pub fn that_repeat(edit rng: Rng, names: [Text], known: [Trace], beginning: Trace?) -> List<Trace> {
  loops = List.filled_by(attempts, attempt => match beginning {
    some(trace) if attempt < attempts / 4 => random_sequel(edit rng, trace)
    else => random_loop(edit rng, names)
  })

  loops + known.flat_map(looped)
}

// Random ticks seldom change just where a long window ends. So in each of these, one signal is true
// at tick 0 alone, and all the others rise or fall for good at a window's last tick.
pub fn window_probes(first: Formula, second: Formula, names: [Text]) -> List<Trace> {
  var probes = List<Trace>()
  for last in Set.of(window_ends(first) + window_ends(second)) {
    if last >= max_ticks { continue }
    for trigger in Set.of(first.signals() + second.signals()) {
      for others in [Span.at(last), Span { from: 0, to: last }] {
        var signals = names.map(name => Signal { name })
        for edit signal in signals {
          signal.paint(if signal.name == trigger { Span.at(0) } else { others }, true)
        }

        probes.push(Trace { length: last + 1, signals, loop_start: last })
      }
    }
  }

  probes
}

fn window_ends(formula: Formula) -> List<Int> {
  var lasts = formula.operands().flat_map(window_ends)
  if formula.interval() is some(window) { lasts.push(window.last) }
  lasts
}

fn random_trace(edit rng: Rng, names: [Text]) -> Trace {
  var trace = Trace { length: max_ticks, signals: names.map(name => Signal { name }) }
  for edit signal in trace.signals {
    percentage = percentages_true[rng.below(percentages_true.size)]
    for edit value in signal.values { value = rng.below(100) < percentage }
  }

  trace
}

fn random_loop(edit rng: Rng, names: [Text]) -> Trace {
  length = 1 + rng.below(longest_repeating[rng.below(longest_repeating.size)])
  Trace { ..random_trace(edit rng, names), length, loop_start: rng.below(length) }
}

fn random_sequel(edit rng: Rng, beginning: Trace) -> Trace {
  var trace = beginning.with_length(min(beginning.length + rng.below(4), max_ticks))
  for edit signal in trace.signals {
    for tick in beginning.length..trace.length { signal.values[tick] = rng.below(2) == 0 }
  }

  Trace { ..trace, loop_start: rng.below(trace.length) }
}

// The trace without a loop. If it has one, it's also given with that written out as far as will
// fit.
pub fn ended(trace: Trace) -> List<Trace> {
  if trace.loop_start is none { return [trace] }
  [Trace { ..trace, loop_start: none }, unrolled(trace)]
}

// The same drawing repeated whole, with its last tick held, and with any loop of its own.
fn looped(trace: Trace) -> List<Trace> {
  starts = [some(0), some(trace.length - 1), trace.loop_start]
  starts.filter_map(start => Trace { ..trace, loop_start: try start })
}
