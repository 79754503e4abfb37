import random
import ./helpers { random_formula, random_repeating_trace }
import ./judge { judge }

test "moving a tick of a repeating trace to tick 0 keeps its verdict" (seed: u64) {
  var rng = random.new(seed)
  (formula, trace) = (random_formula(edit rng, 4), random_repeating_trace(edit rng))
  for tick, verdict in judge(formula, trace) {
    expect judge(formula, starting_at(trace, tick))[0] == verdict
  }
}
