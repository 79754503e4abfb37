import random
import ./helpers { random_formula }
import ./judge { judge }
import ./parser { parse }
import ./samples { blank }
import ./saved { from_fragment, to_fragment }
import ./span { Span }

// There are more of these than a sketch has room for.
const good_names: List<Text> = ["request", "grant", "c", "d", "e", "f", "g", "h", "i", "j", "k"]
const bad_names: List<Text> = ["until", "", "two words"]

fn one_of(edit rng: random.Rng, names: [Text]) -> Text { names[rng.below(names.size)] }

// Each requirement's track on the board's trace, and on each example.
fn all_tracks(sketch: Sketch) -> List<List<Verdict>> {
  traces = sketch.examples.map(example => example.trace) + [sketch.trace]
  traces.flat_map(trace => sketch.requirements.map(formula => judge(formula, trace)))
}

// Adds, renames or removes a signal, and compares what happens with a plain list of names.
fn edit_signals(edit rng: random.Rng, edit sketch: Sketch) {
  var names = sketch.trace.names()
  tracks = all_tracks(sketch)
  (row, wanted) = (rng.below(names.size), one_of(edit rng, good_names + bad_names))
  is_free = good_names.has(wanted) and not names.has(wanted)
  match rng.below(3) {
    0 => {
      sketch.add_signal(wanted)
      if is_free and names.size < 8 { names.push(wanted) }
    }
    1 => {
      sketch.rename_signal(names[row], wanted)
      if is_free { names[row] = wanted }
    }
    else => {
      sketch.remove_signal(names[row])
      if not sketch.requirements.any(formula => mentions(formula, names[row])) {
        _ = names.remove(row)
      }
    }
  }

  expect sketch.trace.names() == names
  expect all_tracks(sketch) == tracks
}

fn mentions(formula: Formula, name: Str) -> Bool {
  match formula {
    :signal(other) => other == name
    :prefix(_, p) => mentions(p, name)
    :infix(_, p, q) => mentions(p, name) or mentions(q, name)
  }
}

// Copies, removes or rewrites a requirement, and compares what happens with a plain list.
fn edit_requirements(edit rng: random.Rng, edit sketch: Sketch) {
  var formulas: List<Formula> = copy sketch.requirements
  index = rng.below(formulas.size)
  match rng.below(3) {
    0 => {
      sketch.copy_requirement(index)
      if formulas.size < 4 { formulas.push(formulas[index]) }
    }
    1 => {
      sketch.remove_requirement(index)
      if formulas.size > 1 { _ = formulas.remove(index) }
    }
    else => {
      (a, b) = (one_of(edit rng, good_names), one_of(edit rng, good_names))
      formula = random_formula(edit rng, 2).renamed("a", a).renamed("b", b)
      needed = good_names.count(name => sketch.trace.names().has(name) or mentions(formula, name))
      sketch.set_requirement(index, formula)
      if needed <= 8 { formulas[index] = formula }
    }
  }

  expect sketch.requirements == formulas
}

fn redraw(edit rng: random.Rng, edit trace: Trace) {
  trace = trace.with_length(1 + rng.below(8))
  if rng.below(2) == 0 {
    trace.loop_start = [none, some(rng.below(trace.length))][rng.below(2)]
  }

  for edit signal in trace.signals {
    signal.paint(Span { from: rng.below(8), to: rng.below(12) }, rng.below(2) == 0)
    signal.toggle_split(rng.below(12))
  }
}

test "any edits leave a sketch that reads back, and editing signals changes no verdict" (
  seed: u64,
) {
  var rng = random.new(seed), sketch = blank()
  for step in 1..=60 {
    match rng.below(10) {
      0..=4 => edit_signals(edit rng, edit sketch)
      5..=7 => edit_requirements(edit rng, edit sketch)
      8 => redraw(edit rng, edit sketch.trace)
      else => sketch.keep_trace(Verdict.all[rng.below(3)])
    }

    if step % 10 == 0 { expect from_fragment(to_fragment(sketch)) == sketch }
  }
}

test "the fullest sketch takes no more, and reads back" {
  var sketch = blank()
  largest = parse("not ".repeat(25) + good_names[..8].join(" or "))
  sketch.set_requirement(0, largest)
  sketch.set_requirement(0, :prefix(:next, largest))
  for tick in 0..31 {
    sketch.trace.signals[7].flip(63 - tick)
    sketch.keep_trace(:failed)
    sketch.copy_requirement(0)
    sketch.add_signal(sketch.unused_name())
  }

  expect sketch.requirements == List.filled(4, largest)
  expect (sketch.trace.signals.size, sketch.examples.size) == (8, 30)
  expect from_fragment(to_fragment(sketch)) == sketch
}

test "a trace is kept once, under a name that no other example has" {
  var sketch = blank()
  for length in [1, 2, 2, 3] {
    sketch.trace.length = length
    if length == 3 { _ = sketch.examples.remove(0) }
    sketch.keep_trace(:holds)
  }

  expect sketch.examples.map(it => "{it.name} {it.intended.word} on {it.trace.length}")
    == ["Example 2 holds on 2", "Example 3 holds on 3"]
}

test "the same drawing with another loop, or none, is another trace" {
  var sketch = blank()
  for start in [none, some(0), some(0), some(5), none] {
    sketch.trace.loop_start = start
    sketch.keep_trace(:holds)
  }

  expect sketch.examples.map(it => it.trace.loop_start) == [none, some(0), some(5)]
}
