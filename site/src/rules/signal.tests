fn drawn(picture: Str) -> Signal {
  Signal.from_picture("a", picture) else panic("a bad picture")
}

fn split(picture: Str, edge: Int) -> Text {
  var signal = drawn(picture)
  signal.toggle_split(edge)
  signal.picture()
}

fn painted(picture: Str, from: Int, to: Int, value: Bool) -> Text {
  var signal = drawn(picture)
  signal.paint(Span { from, to }, value)
  signal.picture()
}

test "a signal's stretches end at each change, at each split and at the trace's end" {
  stretches = drawn(".#|####").stretches(5).map(it => "{it.value} at {it.span.text()}")
  expect stretches == ["false at tick 0", "true at tick 1", "true at ticks 2–4"]
}

test "a stretch can be split and joined again, but only inside it" {
  expect split(".###", 2) == ".#|##"
  expect split(".#|##", 2) == ".###"
  expect split("..##", 1) == ".|.##"
  expect split(".###", each(-1, 0, 1, 4, max_ticks)) == ".###"
}

test "paint joins what it touches, and leaves other splits alone" {
  expect painted("#|#..#|#", 2, 4, true) == "#|####|#"
  expect painted("##|##", 1, 2, false) == "#.##"
  expect painted("##|##", 2, 2, false) == "##|##"
}

test "a picture that's too long, or has other marks, is refused" {
  expect Signal.from_picture("a", "#".repeat(max_ticks)) is not none
  expect Signal.from_picture("a", "#".repeat(max_ticks + 1)) is none
  expect Signal.from_picture("a", "01") is none
}

test "any drawing reads back from its picture" (strokes: List<(Tick, Edge, Bool, Edge)>) {
  var signal = Signal { name: "a" }
  for (from, to, value, edge) in strokes {
    signal.paint(Span { from, to }, value)
    signal.toggle_split(edge)
  }

  expect drawn(signal.picture()) == signal
}
