import random
import ./evidence { Evidence }
import ./helpers { either_trace, random_formula, random_repeating_trace, repeating, trace_of }
import ./notation
import ./parser { parse }
import ./parts { parts_of }

fn told(text: Str, a: Str, b: Str = "") -> List<Text> {
  parts = parts_of(parse(text), trace_of(a, b))
  explain(parts, 0, 0).map(
    step => Text("{notation.head(parts[step.row].formula)} {step.finding}. {step.reason}".trim())
  )
}

test "a failure is followed down to the signals" {
  expect told("always (a implies within 2 b)", "#..#....", ".#....#") == [
    "always fails at tick 0. It looks from tick 0 on, and its condition fails at tick 3.",
    "implies fails at tick 3. Its premise holds, but its conclusion fails.",
    "a is true at tick 3.",
    "within 2 fails at tick 3. It looks at ticks 3–5, and its condition never holds there.",
    "b is false at ticks 3–5.",
  ]
}

test "an undecided verdict is followed to the request that's still waiting" {
  expect told("always (a implies within 5 b)", "..#.") == [
    "always is undecided at tick 0. Nothing has broken it so far, but no finite trace can confirm “always”.",
    "implies is undecided at tick 2. It hangs on a side that’s undecided.",
    "a is true at tick 2.",
    "within 5 is undecided at tick 2. It looks at ticks 2–7. The answer waits on ticks past the end.",
    "b is false at ticks 2–3.",
  ]
}

test "an implication that holds vacuously says so" {
  expect told("a implies b", ".")[0].ends_with("It holds vacuously, since its premise fails.")
  expect told("a implies b", "#", "#")[0].ends_with("Its conclusion holds.")
}

test "until names the tick that settled it" {
  expect told("a until b", "###", "..#")[0].ends_with("until the right holds, at tick 2.")
  expect told("a until b", "#..", "..#")[0].ends_with("fails at tick 1, before the right has held.")
  expect told("a until b", ".", "#")[0].ends_with("so the left isn’t needed.")
}

test "the end of a stretch is followed down at both its ticks" {
  expect told("ends (a or b)", "..", "#.")[1..] == [
    "or holds at tick 0. One side holds, which is enough.",
    "b is true at tick 0.",
    "or fails at tick 1. Both sides fail.",
    "a is false at tick 1.",
    "b is false at tick 1.",
  ]
  expect told("ends a", "##")[1..] == ["a is true at tick 1."]
}

test "no step is told twice, however deeply ends is nested" {
  expect told("ends ends a", "#.").map(step => Text(step.cut('.').0)) == [
    "ends holds at tick 0",
    "ends holds at tick 0",
    "a is true at tick 0",
    "a is false at tick 1",
    "ends fails at tick 1",
  ]
  expect told("ends ".repeat(39) + "a", "#.").size == 1 + 39 * 2
}

// The reason that's given for the verdict at tick 0.
fn why(text: Str, a: Str, b: Str) -> Text {
  explain(parts_of(parse(text), trace_of(a, b)), 0, 0)[0].reason
}

// Each operator with each verdict. On a trace of one tick, "next" makes a side undecided.
test why {
  "a and b", "#", "#"          => "Both sides hold."
  "a and b", "#", "."          => "One side fails, which is enough."
  "a and next b", ".", ""      => "One side fails, which is enough."
  "a and next b", "#", ""      => "It hangs on a side that’s undecided."
  "a or b", ".", "#"           => "One side holds, which is enough."
  "a or next b", "#", ""       => "One side holds, which is enough."
  "a or b", ".", "."           => "Both sides fail."
  "a or next b", ".", ""       => "It hangs on a side that’s undecided."
  "a implies b", ".", "#"      => "It holds vacuously, since its premise fails."
  "next a implies b", ".", "#" => "Its conclusion holds."
  "a implies b", "#", "."      => "Its premise holds, but its conclusion fails."
  "next a implies b", ".", "." => "It hangs on a side that’s undecided."
  "a iff b", ".", "."          => "The two sides agree."
  "a iff b", ".", "#"          => "The two sides disagree."
  "a iff next b", ".", ""      => "It hangs on a side that’s undecided."
  "a until b", ".", "#"        => "The right side holds at once, so the left isn’t needed."
  "a until b", "#.", ".#"      => "The left side lasts until the right holds, at tick 1."
  "a until b", "#.", ".."      => "The left side fails at tick 1, before the right has held."
  "a until b", "##", ".."      => "The answer waits on ticks past the end."
  "not a", ".", ""             => "It’s the opposite of its condition."
  "not a", "#", ""             => "It’s the opposite of its condition."
  "not next a", "#", ""        => "So is its condition."
  "next a", ".#", ""           => "It looks at tick 1."
  "next a", "#.", ""           => "It looks at tick 1."
  "next a", "#", ""            => "It looks at tick 1. The answer waits on ticks past the end."
  "ends a", "#.", ""           => "Its condition holds at tick 0 and fails at tick 1, so a stretch ends here."
  "ends a", "##", ""           => "Its condition holds one tick later, at tick 1, so no stretch ends here."
  "ends a", ".#", ""           => "Its condition fails at tick 0, so there’s no stretch to end."
  "ends a", "#", ""            => "It needs its condition to hold at tick 0 and fail at tick 1. The answer waits on ticks past the end."
  "always a", "#..", ""        => "It looks from tick 0 on, and its condition fails at tick 1."
  "always a", "##", ""         => "Nothing has broken it so far, but no finite trace can confirm “always”."
  "eventually a", ".##", ""    => "It looks from tick 0 on, and its condition holds at tick 1."
  "eventually a", "..", ""     => "Nothing has met it so far, but no finite trace can refute “eventually”."
  "F[1,2] a", "#.#", ""        => "It looks at ticks 1–2, and its condition holds at tick 2."
  "F[1,2] a", "#..", ""        => "It looks at ticks 1–2, and its condition never holds there."
  "F[1,2] a", "#.", ""         => "It looks at ticks 1–2. The answer waits on ticks past the end."
  "G[1,2] a", ".##", ""        => "It looks at ticks 1–2, and its condition holds all that time."
  "G[1,2] a", ".#.", ""        => "It looks at ticks 1–2, and its condition fails at tick 2."
  "G[1,2] a", ".#", ""         => "It looks at ticks 1–2. The answer waits on ticks past the end."
}

test "a reason is about the tick that's asked about" {
  cases = [
    ("next a", "It looks at tick 3."),
    ("eventually b", "It looks from tick 2 on, and its condition holds at tick 4."),
    ("a until b", "The left side fails at tick 2, before the right has held."),
    ("not a until b", "The left side lasts until the right holds, at tick 4."),
    ("a implies b", "It holds vacuously, since its premise fails."),
  ]
  for (text, said) in cases {
    expect explain(parts_of(parse(text), trace_of("#....", "#...#")), 0, 2)[0].reason == said
  }
}

test "an explanation follows the sides that count, and no others" {
  expect told("a or b", "#", ".")[1..] == ["a is true at tick 0."]
  expect told("a or b", ".", "#")[1..] == ["b is true at tick 0."]
  expect told("a or b", ".", ".")[1..] == ["a is false at tick 0.", "b is false at tick 0."]
  expect told("(not a) until b", "...", "..#")[1..]
    == ["not holds at ticks 0–1.", "b is true at tick 2."]
}

// The first two steps for the verdict at `tick`, on a trace that repeats from tick 1.
fn told_on_loop(text: Str, a: Str, b: Str, tick: Int) -> Text {
  steps = explain(parts_of(parse(text), repeating(1, a, b)), 0, tick)
  "{steps[0].reason.replace("It goes round the loop, back to tick 1.", "↻")} {steps[1].finding}"
}

test told_on_loop {
  "next a", "...#", "", 2     => "It looks at tick 3. is true at tick 3"
  "next a", "...#", "", 3     => "It looks at tick 1. ↻ is false at tick 1"
  "ends a", "...#", "", 3     => "Its condition holds at tick 3 and fails at tick 1, so a stretch ends here. ↻ is true at tick 3"
  "ends a", ".#.#", "", 3     => "Its condition holds one tick later, at tick 1, so no stretch ends here. ↻ is true at tick 1"
  "ends a", ".#..", "", 3     => "Its condition fails at tick 3, so there’s no stretch to end. is false at tick 3"
  "ends a", ".#", "", 1       => "Its condition holds one tick later, at tick 1, so no stretch ends here. ↻ is true at tick 1"
  "G a", "###.", "", 2        => "It looks from tick 2 on, and its condition fails at tick 3. is false at tick 3"
  "G a", "#.##", "", 2        => "It looks from tick 2 on, and its condition fails at tick 1. ↻ is false at tick 1"
  "G a", "####", "", 0        => "It looks from tick 0 on, and its condition holds all that time. ↻ is true at ticks 0–3"
  "F a", "#...", "", 1        => "It looks from tick 1 on, and its condition never holds there. ↻ is false at ticks 1–3"
  "F a", "#...", "", 2        => "It looks from tick 2 on, and its condition never holds there. ↻ is false at ticks 2–3 and 1"
  "F[0,1] a", "....", "", 2   => "It looks at ticks 2–3, and its condition never holds there. is false at ticks 2–3"
  "F[0,1] a", "...#", "", 3   => "It looks at ticks 3 and 1, and its condition holds at tick 3. ↻ is true at tick 3"
  "F[1,2] a", "..#.", "", 3   => "It looks at ticks 1–2, and its condition holds at tick 2. ↻ is true at tick 2"
  "G[0,999] a", ".###", "", 3 => "It looks at ticks 3 and 1–2, and its condition holds all that time. ↻ is true at ticks 3 and 1–2"
  "a U b", "####", "...#", 2  => "The left side lasts until the right holds, at tick 3. is true at tick 2"
  "a U b", "####", ".#..", 2  => "The left side lasts until the right holds, at tick 1. ↻ is true at ticks 2–3"
  "a U b", "#.##", "....", 3  => "The left side fails at tick 1, before the right has held. ↻ is false at tick 1"
  "a U b", "####", "#...", 1  => "The right side never holds from here on, and it has to. ↻ is false at ticks 1–3"
}

test "on a repeating trace, an explanation names only ticks that are on the ruler" (seed: u64) {
  var rng = random.new(seed)
  trace = random_repeating_trace(edit rng)
  parts = parts_of(random_formula(edit rng, 4), trace)
  for tick in 0..trace.length {
    for step in explain(parts, 0, tick) {
      words = "{step.finding} {step.reason}".replace("–", " ").replace(",", "").replace(".", "")
      expect words.words().list().all(word => (word.to_int() else 0) < trace.length)
    }
  }
}

test "an explanation begins with the question, and only names ticks that are highlighted" (
  seed: u64,
) {
  var rng = random.new(seed)
  parts = parts_of(random_formula(edit rng, 4), either_trace(edit rng))
  row = rng.below(parts.size)
  for tick in 0..parts[row].track.size {
    (steps, highlighted) = (explain(parts, row, tick), Evidence(parts, row, tick))
    expect steps[0].row == row and steps[0].ticks == [tick]
    for step in steps {
      expect step.ticks.all(at => highlighted.on_row(step.row).any(it => it.has(at)))
    }
  }
}

test "each step is true of every tick that it names" (seed: u64) {
  var rng = random.new(seed)
  parts = parts_of(random_formula(edit rng, 4), either_trace(edit rng))
  for tick in 0..parts[0].track.size {
    for step in explain(parts, 0, tick) {
      expect step.ticks.all(at => parts[step.row].track[at] == step.verdict)
    }
  }
}
