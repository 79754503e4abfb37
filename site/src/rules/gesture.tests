import ./helpers { trace_of }

// Presses at the first position of an eight-tick signal, and moves through the rest.
fn dragged(picture: Str, positions: [F64], erases: Bool = false) -> Text {
  var gesture = Gesture(trace_of(picture).signals[0], 8, positions[0], erases: erases)
  for position in positions { gesture.move_to(position) }
  gesture.outcome().picture()
}

test "a drag over false ticks draws a stretch, in either direction" {
  expect dragged(".", [1.5, 3.5]) == ".###"
  expect dragged(".", [3.5, -9.0]) == "####"
  expect dragged(".", [6.5, 99.0]) == "......##"
}

test "a click flips one tick, even with a shaky hand or near an edge" {
  expect dragged(".###", [2.5, 2.6]) == ".#.#"
  expect dragged(".###", [4.1]) == ".####"
  expect dragged(".###", [3.9]) == ".##"
}

test "a true stretch slides, and stops whole at the ends" {
  expect dragged(".##", [1.5, 4.4]) == "....##"
  expect dragged(".##", [1.5, 99.0]) == "......##"
  expect dragged(".##", [2.5, -99.0]) == "##"
  expect dragged("#|##", [2.5, 4.5]) == "#..##"
}

test "an edge resizes its stretch, and a split moves without changing a value" {
  expect dragged(".##", [3.1, 5.2]) == ".####"
  expect dragged(".###", [0.9, 3.0]) == "...#"
  expect dragged("########", [7.9, 5.0]) == "#####"
  expect dragged("########", [0.1, 2.0]) == "..######"
  expect dragged("#|###", [1.0, 3.0]) == "###|#"
}

test "dragging back to the start restores all that was passed over" {
  start = each(0.5, 1.0, 2.0)
  expect dragged("#|#..#", [start, 7.5, start]) == "#|#..#"
}

test "the eraser draws a false stretch" {
  expect dragged("######", [1.0, 3.5], erases: true) == "#...##"
}

test "what's hidden past the end is neither grabbed nor painted over" {
  expect dragged("......####", [6.5, 2.5]) == "..##....##"
  expect dragged("......####", [7.9, 7.0]) == "......#.##"
  expect dragged("......#|###", [7.0, 99.0]) == "......####"
  expect dragged("........##", [7.9, 5.5]) == ".....#####"
  expect dragged("......####", [6.5, 99.0], erases: true) == "........##"
}
