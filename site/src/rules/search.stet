// Looks for a trace on which two requirements get different verdicts. The search is mostly random,
// so finding nothing doesn't show that they mean the same.
import random
import ./candidates
import ./formula { Formula }
import ./judge { judge }
import ./rearranging { starting_at, without_tick }
import ./signal { max_ticks }
import ./timeline { Timeline }
import ./trace { Trace }
import ./verdict { Verdict }

// How two verdicts differ. Holding against failing tells more than either does against undecided.
table Difference | weight: Int {
  same           | 0
  one_undecided  | 1
  opposite       | 2
}

fn difference(one: Verdict, other: Verdict) -> Difference {
  if one == other { return :same }
  if one == :undecided or other == :undecided { :one_undecided } else { :opposite }
}

// Returns a short, plain trace on which the verdicts differ at tick 0.
pub fn tell_apart(first: Formula, second: Formula, names: [Text], known: [Trace] = []) -> Trace? {
  var rng = random.new(1)

  // 1. Best is one holding and the other failing on a trace that ends. If only a loop shows that, a
  // few rounds of it may show as much.
  ending = plainest(first, second, candidates.that_end(edit rng, names, known))
  if are_opposite_on(first, second, ending) { return ending }

  repeating = [
    candidates.window_probes(first, second, names),
    candidates.that_repeat(edit rng, names, known, ending),
  ].filter_map(traces => plainest(first, second, traces))

  written_out = plainest(first, second, repeating.flat_map(candidates.ended))
  if are_opposite_on(first, second, written_out) { return written_out }

  // 2. Next is the same on a trace that repeats, where nothing is undecided.
  if repeating.min_by(trace => trace.length) is some(shortest) { return shortest }

  // 3. Last is a difference with undecided, if there was one.
  ending
}

// Takes the most telling difference at any tick of these traces, and makes it as plain as it can.
fn plainest(first: Formula, second: Formula, traces: [Trace]) -> Trace? {
  var best: Trace? = none, best_rank = (Difference.same.weight, 0)
  for trace in traces {
    (one, other) = (judge(first, trace), judge(second, trace))
    timeline = trace.timeline()

    // No formula looks back, so a disagreement at any tick can be moved to tick 0.
    for tick in 0..trace.length {
      if one[tick] == other[tick] { continue }

      // Of two that tell as much, the one that leaves the shorter trace wins.
      rank = (difference(one[tick], other[tick]).weight, -ticks_left(timeline, tick))
      if rank > best_rank {
        best = starting_at(trace, tick)
        best_rank = rank
      }
    }
  }

  simplify(try best, it => difference_on(first, second, it).weight >= best_rank.0)
}

// How long a trace is once it starts at `tick`. A loop keeps all of its ticks. A trace that ends
// counts as being as long as the random ones are, so among those the latest tick wins.
fn ticks_left(timeline: Timeline, tick: Int) -> Int {
  end = if timeline.repeats() { timeline.horizon(tick) } else { max_ticks }
  end - tick
}

fn are_opposite_on(first: Formula, second: Formula, trace: Trace?) -> Bool {
  trace is some(it) and difference_on(first, second, it) == :opposite
}

fn difference_on(first: Formula, second: Formula, trace: Trace) -> Difference {
  difference(judge(first, trace)[0], judge(second, trace)[0])
}

// Shortens the trace and clears its ticks, for as long as it `still_works`.
fn simplify(take trace: Trace, still_works: fn(Trace) -> Bool) -> Trace {
  loop {
    before = copy trace

    // A trace that ends is only cut short, but a loop may need its end and not its middle.
    for tick in reverse 0..before.length {
      if trace.length == 1 { break }
      shorter = without_tick(trace, tick)
      if still_works(shorter) { trace = shorter } else if trace.loop_start is none { break }
    }

    for row in 0..trace.signals.size {
      for tick in reverse 0..trace.length {
        if not trace.signals[row].values[tick] { continue }
        trace.signals[row].flip(tick)
        if not still_works(trace) { trace.signals[row].flip(tick) }
      }
    }

    if trace.loop_start is none or trace == before { return trace }
  }
}
