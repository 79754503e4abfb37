import random
import ./helpers { random_formula, random_trace, trace_of }
import ./notation
import ./parser { parse }
import ./parts { parts_of }

fn told(text: Str, a: Str, b: Str = "") -> List<Text> {
  parts = parts_of(parse(text), trace_of(a, b))
  explain(parts, 0, 0).map(
    step => Text("{notation.head(parts[step.row].formula)} {step.finding}. {step.reason}".trim())
  )
}

test "a failure is followed down to the signals" {
  expect told("always (a implies within 2 b)", "#..#....", ".#....#") == [
    "always fails at tick 0. It looks from tick 0 on, and its condition fails at tick 3.",
    "implies fails at tick 3. Its premise holds, but its conclusion fails.",
    "a is true at tick 3.",
    "within 2 fails at tick 3. It looks at ticks 3–5, and its condition never holds there.",
    "b is false at ticks 3–5.",
  ]
}

test "an undecided verdict is followed to the request that's still waiting" {
  expect told("always (a implies within 5 b)", "..#.") == [
    "always is undecided at tick 0. Nothing has broken it so far, but no finite trace can confirm “always”.",
    "implies is undecided at tick 2. It hangs on a side that’s undecided.",
    "a is true at tick 2.",
    "within 5 is undecided at tick 2. It looks at ticks 2–7. The answer waits on ticks past the end.",
    "b is false at ticks 2–3.",
  ]
}

test "an implication that holds vacuously says so" {
  expect told("a implies b", ".")[0].ends_with("It holds vacuously, since its premise fails.")
  expect told("a implies b", "#", "#")[0].ends_with("Its conclusion holds.")
}

test "until names the tick that settled it" {
  expect told("a until b", "###", "..#")[0].ends_with("until the right holds, at tick 2.")
  expect told("a until b", "#..", "..#")[0].ends_with("fails at tick 1, before the right has held.")
  expect told("a until b", ".", "#")[0].ends_with("so the left isn’t needed.")
}

test "each step is true of every tick that it names" (seed: u64) {
  var rng = random.new(seed)
  parts = parts_of(random_formula(edit rng, 4), random_trace(edit rng))
  for tick in 0..parts[0].track.size {
    for step in explain(parts, 0, tick) {
      expect parts[step.row].track[step.span.from..step.span.to].all(it => it == step.verdict)
    }
  }
}
