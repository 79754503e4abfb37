import random
import ./helpers { either_trace, random_formula, repeating, trace_of }
import ./judge { judge }
import ./parser { parse }
import ./parts { parts_of }

// The evidence on a, and then on b, for the verdict at `tick`.
fn shown_at(text: Str, trace: Trace, tick: Int) -> List<Text> {
  parts = parts_of(parse(text), trace)
  evidence = Evidence(parts, 0, tick)
  ["a", "b"].map(name => evidence.on_signal(parts, name).map(span => span.text()).join(", "))
}

fn shown(text: Str, a: Str, b: Str = "") -> List<Text> { shown_at(text, trace_of(a, b), 0) }

test "a missed deadline is explained by its request and its whole window" {
  expect shown("always (a implies within 2 b)", "#..#....", ".#....#") == ["tick 3", "ticks 3–5"]
}

test "one witness is enough, and so is one side" {
  expect shown("eventually a", "..#.#") == ["tick 2", ""]
  expect shown("a implies b", ".", "#") == ["tick 0", ""]
  expect shown("a and b", "#", ".") == ["", "tick 0"]
}

// The sides that are highlighted when a and b are false and false, false and true, and so on.
fn sides_shown(connective: Str) -> List<Text> {
  [(".", "."), (".", "#"), ("#", "."), ("#", "#")].map(((a, b)) => {
    ticks = shown("a {connective} b", a, b)
    ticks[0].replace("tick 0", "a") + ticks[1].replace("tick 0", "b")
  })
}

test "a side that has no part in a connective's verdict isn't highlighted" {
  expect sides_shown("and") == ["a", "a", "b", "ab"]
  expect sides_shown("or") == ["ab", "b", "a", "a"]
  expect sides_shown("implies") == ["a", "a", "ab", "b"]
  expect sides_shown("iff") == ["ab", "ab", "ab", "ab"]
}

test "nothing outside a window is highlighted" {
  expect shown("next a", "###") == ["tick 1", ""]
  expect shown("within 2..3 a", "##..##") == ["ticks 2–3", ""]
  expect shown("within 2..4 a", "##.###") == ["tick 3", ""]
  expect shown("throughout 2..3 a", "..##..") == ["ticks 2–3", ""]
  expect shown("throughout 2..4 a", "..#...") == ["tick 3", ""]
}

test "ends is explained by both its ticks, unless one rules it out" {
  expect shown("ends a", "#.#") == ["ticks 0–1", ""]
  expect shown("ends a", "###") == ["tick 1", ""]
  expect shown("ends a", each("...", ".##", ".")) == ["tick 0", ""]

  // Tick 1 stands for the time past the end.
  expect shown("ends a", "#") == ["ticks 0–1", ""]
}

test "until is explained up to its goal, or up to where it broke" {
  expect shown("a until b", "####", "..##") == ["ticks 0–1", "tick 2"]
  expect shown("a until b", "##..", "...#") == ["tick 2", "ticks 0–2"]
}

test "an undecided until doesn't rest on its left side at the goal, where that needn't hold" {
  // Tick 2 stands for the time past the end.
  expect shown("(a or next next a) until b", "..", ".#") == ["tick 0, tick 2", "ticks 0–1"]
}

test "on a loop, the witness is the first in time, and a window falls on drawn ticks" {
  expect shown_at("next a", repeating(1, "...."), 3) == ["tick 1", ""]
  expect shown_at("eventually a", repeating(0, ".#.#."), 2) == ["tick 3", ""]
  expect shown_at("eventually a", repeating(1, "#.##."), 4) == ["tick 2", ""]
  expect shown_at("always a", repeating(2, "#####"), 3) == ["ticks 2–4", ""]
  expect shown_at("within 2 a", repeating(1, "....."), 3) == ["tick 1, ticks 3–4", ""]
  expect shown_at("within 998..999 a", repeating(1, "....."), 0) == ["ticks 2–3", ""]
  expect shown_at("within 997..999 a", repeating(0, "##.."), 2) == ["tick 0", ""]
}

test "ends is explained round the loop" {
  expect shown_at("ends a", repeating(1, "#.##"), 3) == ["tick 1, tick 3", ""]
  expect shown_at("ends a", repeating(0, "#.##"), 3) == ["tick 0", ""]
  expect shown_at("ends a", repeating(3, "#.##"), 3) == ["tick 3", ""]
}

test "until is explained round the loop" {
  expect shown_at("a until b", repeating(1, "#####", "..#.."), 4) == ["tick 1, tick 4", "tick 2"]
  expect shown_at("a until b", repeating(1, "#.###", "..#.."), 4) == ["tick 1", "tick 1, tick 4"]
  expect shown_at("a until b", repeating(1, "##.##", "#...."), 1) == ["tick 2", "ticks 1–2"]
}

test "an until whose right side is seen to fail at every tick to come doesn't need its left" {
  expect shown_at("a until b", repeating(1, ".###", "#..."), 2) == ["", "ticks 1–3"]
  expect shown_at("a until b", repeating(1, "#.##", "#..."), 2) == ["", "ticks 1–3"]
}

test "redrawing anything but the evidence leaves the verdict as it was" (seed: u64) {
  var rng = random.new(seed)
  formula = random_formula(edit rng, 4)
  trace = either_trace(edit rng)
  parts = parts_of(formula, trace)
  row = if rng.below(2) == 0 { 0 } else { rng.below(parts.size) }
  for tick, verdict in parts[row].track {
    evidence = Evidence(parts, row, tick)
    var redrawn = copy trace, reaches_past_the_end = false
    for edit signal in redrawn.signals {
      kept = evidence.on_signal(parts, signal.name)
      if kept.any(span => span.has(trace.length)) { reaches_past_the_end = true }
      for at in 0..trace.length {
        if not kept.any(span => span.has(at)) { signal.values[at] = rng.below(2) == 0 }
      }
    }

    expect judge(parts[row].formula, redrawn)[tick] == verdict
    expect reaches_past_the_end == (verdict == :undecided)
  }
}
