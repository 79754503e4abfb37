// Looks for a trace on which two requirements get different verdicts. The search is mostly random,
// so finding nothing doesn't show that they mean the same.
import random { Rng }
import ./formula { Formula }
import ./judge { judge }
import ./rearranging { starting_at, without_tick }
import ./signal { Signal, Span, max_ticks }
import ./trace { Trace }
import ./verdict { Verdict }

// How many random traces are tried that end, and how many that repeat.
pub const attempts = 400

// Some differences only show when a signal is nearly always false, or nearly always true.
const percentages_true = [2, 10, 30, 50, 70, 90, 98]

// Most differences show on a short loop, but a long deadline needs a long one.
const longest_repeating = [4, 8, 24, max_ticks]

// Returns a short, plain trace on which the verdicts differ at tick 0. Best is one holding and the
// other failing on a trace that ends, then that on one that repeats, and last a difference with
// undecided. It tries the `known` traces too, since random ticks seldom make a long pattern.
pub fn tell_apart(first: Formula, second: Formula, names: [Text], known: [Trace] = []) -> Trace? {
  var rng = random.new(1)
  endings = List.filled_by(attempts, _ => random_trace(edit rng, names)) + known.flat_map(ended)
  ending = plainest(first, second, endings)
  if is_decisive(first, second, ending) { return ending }

  // A difference with undecided often becomes a full one if the trace goes on in the right way.
  loops = List.filled_by(attempts, attempt => match ending {
    some(beginning) if attempt < attempts / 4 => random_sequel(edit rng, beginning)
    else => random_loop(edit rng, names)
  })

  families = [window_probes(first, second, names), loops + known.flat_map(looped)]
  found = families.filter_map(traces => plainest(first, second, traces))
  repeating = found.min_by(trace => trace.length) else return ending

  // A few rounds of the loop may show as much.
  unrolled = plainest(first, second, found.flat_map(ended))
  if is_decisive(first, second, unrolled) { unrolled } else { repeating }
}

// Random ticks seldom change just where a long window ends. So in each of these, one signal is true
// at tick 0 alone, and all the others rise or fall for good at a window's last tick.
fn window_probes(first: Formula, second: Formula, names: [Text]) -> List<Trace> {
  var probes = List<Trace>()
  for last in Set.of(window_ends(first) + window_ends(second)) {
    if last >= max_ticks { continue }
    for trigger in Set.of(first.signals() + second.signals()) {
      for others in [Span.at(last), Span { from: 0, to: last }] {
        var signals = names.map(name => Signal { name })
        for edit signal in signals {
          signal.paint(if signal.name == trigger { Span.at(0) } else { others }, true)
        }

        probes.push(Trace { length: last + 1, signals, loop_start: last })
      }
    }
  }

  probes
}

fn window_ends(formula: Formula) -> List<Int> {
  var lasts = formula.operands().flat_map(window_ends)
  if formula is :prefix(:within(window) | :throughout(window), _) { lasts.push(window.last) }
  lasts
}

fn plainest(first: Formula, second: Formula, traces: [Trace]) -> Trace? {
  var best: Trace? = none, best_rank = (0, 0)
  for trace in traces {
    (one, other) = (judge(first, trace), judge(second, trace))
    timeline = trace.timeline()

    // No formula looks back, so a disagreement at any tick can be moved to tick 0.
    for tick in 0..trace.length {
      brevity = if timeline.repeats() { tick - timeline.horizon(tick) } else { tick }
      rank = (contrast(one[tick], other[tick]), brevity)
      if one[tick] != other[tick] and rank > best_rank {
        best = starting_at(trace, tick)
        best_rank = rank
      }
    }
  }

  simplify(try best, it => contrast_on(first, second, it) >= best_rank.0)
}

fn is_decisive(first: Formula, second: Formula, trace: Trace?) -> Bool {
  trace is some(it) and contrast_on(first, second, it) == contrast(:holds, :failed)
}

fn contrast_on(first: Formula, second: Formula, trace: Trace) -> Int {
  contrast(judge(first, trace)[0], judge(second, trace)[0])
}

// Holding against failing tells more than either does against undecided.
fn contrast(one: Verdict, other: Verdict) -> Int {
  if one == other { 0 } else if one == :undecided or other == :undecided { 1 } else { 2 }
}

fn random_trace(edit rng: Rng, names: [Text]) -> Trace {
  var trace = Trace { length: max_ticks, signals: names.map(name => Signal { name }) }
  for edit signal in trace.signals {
    percentage = percentages_true[rng.below(percentages_true.size)]
    for edit value in signal.values { value = rng.below(100) < percentage }
  }

  trace
}

fn random_loop(edit rng: Rng, names: [Text]) -> Trace {
  length = 1 + rng.below(longest_repeating[rng.below(longest_repeating.size)])
  Trace { ..random_trace(edit rng, names), length, loop_start: rng.below(length) }
}

fn random_sequel(edit rng: Rng, beginning: Trace) -> Trace {
  var trace = beginning.with_length(min(beginning.length + rng.below(4), max_ticks))
  for edit signal in trace.signals {
    for tick in beginning.length..trace.length { signal.values[tick] = rng.below(2) == 0 }
  }

  Trace { ..trace, loop_start: rng.below(trace.length) }
}

// The trace without a loop. If it has one, it's also given with that written out as far as will
// fit.
fn ended(trace: Trace) -> List<Trace> {
  if trace.loop_start is none { return [trace] }
  [Trace { ..trace, loop_start: none }, rearranging.unrolled(trace)]
}

// The same drawing repeated whole, with its last tick held, and with any loop of its own.
fn looped(trace: Trace) -> List<Trace> {
  starts = [some(0), some(trace.length - 1), trace.loop_start]
  starts.filter_map(start => Trace { ..trace, loop_start: try start })
}

// Shortens the trace and clears its ticks, for as long as it `still_works`.
fn simplify(take trace: Trace, still_works: fn(Trace) -> Bool) -> Trace {
  loop {
    before = copy trace

    // A trace that ends is only cut short, but a loop may need its end and not its middle.
    for tick in reverse 0..before.length {
      if trace.length == 1 { break }
      shorter = without_tick(trace, tick)
      if still_works(shorter) { trace = shorter } else if trace.loop_start is none { break }
    }

    for row in 0..trace.signals.size {
      for tick in reverse 0..trace.length {
        if not trace.signals[row].values[tick] { continue }
        trace.signals[row].flip(tick)
        if not still_works(trace) { trace.signals[row].flip(tick) }
      }
    }

    if trace.loop_start is none or trace == before { return trace }
  }
}
