import ./samples { samples }

test "a sketch reads back from its link, with its splits and the ticks past its end" {
  var sketch = copy samples()[each(0..6)]
  sketch.trace = sketch.trace.with_split_toggled(0, 5)
  sketch.trace = sketch.trace.with_length(7)
  expect from_fragment(to_fragment(sketch)) == sketch
}

test "a link carries each trace's own loop" {
  var sketch = copy samples()[0]
  sketch.trace.loop_start = each(0, 23)
  sketch.examples[1].trace.loop_start = 11
  expect from_fragment(to_fragment(sketch)) == sketch
}

test "a link whose loop starts outside its trace is refused" {
  var saved = SavedSketch.of(samples()[0])
  match each(0..4) {
    0 => saved.trace.loop_start = 24
    1 => saved.trace.loop_start = -1
    2 => saved.trace.loop_start = Int.max_value()
    else => saved.examples[0].trace.loop_start = 12
  }

  expect from_fragment(codec.base64_url(json.encode(saved))) is none
}

test "a link that was made before there were loops has a trace that ends" {
  text = `{"title":"Old","trace":{"length":2,"signals":[["a",".#"]]},"requirements":["a"]}`
  expect from_fragment(codec.base64_url(text)) is some(sketch) and sketch.trace.loop_start is none
}

test "a sketch that the page couldn't have made is refused" {
  var saved = SavedSketch.of(samples()[0])
  match each(0..7) {
    0 => saved.requirements = []
    1 => saved.requirements = ["always ("]
    2 => saved.requirements = ["missing"]
    3 => saved.requirements = List.filled(5, Text("grant"))
    4 => saved.trace.signals.push(("grant", ""))
    5 => saved.trace.signals[0].1 = "01"
    else => saved.examples[0].trace.signals.clear()
  }

  expect saved.read() is none
}

// A sketch with these signals besides the one that it reads, and this many examples.
fn is_read(names: Str, examples: Int) -> Bool {
  trace = SavedTrace {
    length: 1,
    signals: "a {names}".words().list().map(name => (Text(name), Text("#"))),
  }

  example = SavedExample { name: "Kept", intended: :holds, trace }
  sketch = SavedSketch {
    title: "Mine",
    trace,
    requirements: ["a"],
    examples: List.filled(examples, example),
  }

  sketch.read() is not none
}

// Each one that's refused has just one fault, so that no check can stand in for another.
test is_read {
  "b c d e f g h", 30  => true
  "b c d e f g h i", 0 => false
  "b", 31              => false
  "b b", 0             => false
  "until", 0           => false
  "ends", 1            => true
  "ends ends", 0       => false
}

test "a notebook is read whole or not at all, so that the next save can't drop a sketch" {
  var saved = SavedNotebook.of(Notebook(samples()).with_open(1))
  expect saved.read() == Notebook(samples()).with_open(1)
  match each(0..3) {
    0 => saved.sketches[4].requirements = ["always ("]
    1 => saved.open = 6
    else => saved.open = -1
  }

  expect saved.read() is none
}
