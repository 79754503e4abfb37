import ./samples { samples }

test "a sketch reads back from its link, with its splits and the ticks past its end" {
  var sketch = copy samples()[each(0..5)]
  sketch.trace = sketch.trace.with_split_toggled(0, 5)
  sketch.trace.length = 7
  expect from_fragment(to_fragment(sketch)) == sketch
}

test "a sketch that the page couldn't have made is refused" {
  var saved = SavedSketch.of(samples()[0])
  match each(0..7) {
    0 => saved.requirements = []
    1 => saved.requirements = ["always ("]
    2 => saved.requirements = ["missing"]
    3 => saved.requirements = List.filled(5, Text("grant"))
    4 => saved.trace.signals.push(("grant", ""))
    5 => saved.trace.signals[0].1 = "01"
    else => saved.examples[0].trace.signals.clear()
  }

  expect saved.read() is none
}
