import test_tabs { css, open_tab, role }
import ./helpers {
  click_at, enter, highlights, loop_start, point, repeat_from, track, true_stretches,
}

with test_tabs

test "the switch starts the loop at the last tick, and is one step for Undo" {
  tab = open_tab("/")
  tab.click("Repeat forever")
  expect loop_start(tab) == 23 and tab.texts(css(".ruler .beyond")) == ["back to 23"]
  for part in ["A0", "B0"] {
    expect track(tab, part) == "fails at ticks 0–21, holds at ticks 22–23"
  }

  tab.click("Undo")
  expect loop_start(tab) is none and tab.is_disabled("Undo")
  expect tab.texts(css(".ruler .beyond")) == ["future"] and not tab.is_visible("Loop start")
  expect track(tab, "A0") == "fails at ticks 0–9, undecided at ticks 10–23"
  expect track(tab, "B0") == "undecided at ticks 0–23"

  tab.click("Redo")
  tab.click("Repeat forever")
  expect loop_start(tab) is none and track(tab, "B0") == "undecided at ticks 0–23"
}

test "verdicts and highlights go round the loop" {
  tab = open_tab("/")
  repeat_from(tab, 16)
  expect track(tab, "A0") == "fails at ticks 0–9, holds at ticks 10–23"
  expect track(tab, "B0") == "holds at ticks 0–23"
  expect track(tab, "A3")
    == "holds at ticks 0–6, fails at ticks 7–10, holds at ticks 11–17, "
      + "fails at tick 18, holds at ticks 19–23"

  click_at(tab, "A: within 5 grant", 21.5)
  expect (highlights(tab, "request"), highlights(tab, "grant")) == ("", "tick 16")
  click_at(tab, "B: always (request implies eventually grant)", 0.5)
  expect highlights(tab, "grant") == "tick 5, tick 16" and tab.count(css(".needed")) == 0
  expect highlights(tab, "request") == "ticks 0–1, ticks 3–8, ticks 10–20, ticks 22–23"

  enter(tab, "Formula B", "within 999..999 grant")
  expect track(tab, "B0")
    == "fails at tick 0, holds at ticks 1–2, fails at ticks 3–8, holds at ticks 9–10, "
      + "fails at ticks 11–16, holds at ticks 17–18, fails at ticks 19–23"
}

test "an explanation leads to the first failure in time, and says that it goes round the loop" {
  tab = open_tab("/")
  repeat_from(tab, 0)
  expect track(tab, "A0") == "fails at ticks 0–23"
  click_at(tab, "Playhead", 10.5)
  expect (highlights(tab, "request"), highlights(tab, "grant"))
    == ("tick 21", "ticks 0–2, ticks 21–23")
  expect tab.texts(css(".why strong")) == [
    "fails at tick 10",
    "fails at tick 21",
    "is true at tick 21",
    "fails at tick 21",
    "is false at ticks 21–23 and 0–2",
  ]
  expect tab.texts(css(".why li p")) == [
    "It looks from tick 10 on, and its condition fails at tick 21.",
    "Its premise holds, but its conclusion fails.",
    "It looks at ticks 21–23 and 0–2, and its condition never holds there. "
      + "It goes round the loop, back to tick 0.",
  ]
}

test "hidden ticks are kept but never read, and a start that's cut off moves to the last tick" {
  tab = open_tab("/")
  tab.click(role(:tab, "Until"))
  enter(tab, "Trace length", "10")
  repeat_from(tab, 6)
  expect track(tab, "A0") == "fails at ticks 0–9"
  click_at(tab, "Playhead", 6.5)
  expect (highlights(tab, "request"), highlights(tab, "grant")) == ("", "ticks 6–9")

  enter(tab, "Trace length", "4")
  expect loop_start(tab) == 3
  enter(tab, "Trace length", "16")
  expect loop_start(tab) == 3 and true_stretches(tab, "grant") == "ticks 10–11"
  expect track(tab, "A0") == "fails at ticks 0–5, holds at ticks 6–11, fails at ticks 12–15"
}

test "verdicts follow the marker while it's held, and the drag is one step for Undo" {
  tab = open_tab("/")
  click_at(tab, "Playhead", 3.5)
  tab.click("Repeat forever")
  point(tab, "Loop start", 23.5)
  tab.pointer_down()
  point(tab, "Loop start", 18.5)
  expect track(tab, "B0") == "fails at ticks 0–23"
  point(tab, "Loop start", -2.0)
  expect loop_start(tab) == 0
  point(tab, "Loop start", 17.5)
  expect track(tab, "B0") == "holds at ticks 0–23"
  tab.pointer_up()
  point(tab, "Loop start", 5.5)
  expect loop_start(tab) == 17 and tab.texts(css(".current")) == ["3"]
  tab.click("Undo")
  expect loop_start(tab) == 23
}

test "a drag of the marker that's abandoned leaves no mark, and undoes nothing else" {
  tab = open_tab("/")
  tab.click("Repeat forever")
  point(tab, "Loop start", 23.5)
  tab.pointer_down()
  point(tab, "Loop start", 12.5)
  tab.press(each("escape", "ctrl+z"))
  point(tab, "Loop start", 10.5)
  tab.pointer_up()
  expect loop_start(tab) == 23
}

test "another tab that shortens the trace ends a drag of the marker" {
  (tab, other) = (open_tab("/"), open_tab("/"))
  tab.click("Repeat forever")
  point(tab, "Loop start", 20.5)
  tab.pointer_down()
  enter(other, "Trace length", "8")
  tab.pointer_up()
  expect (loop_start(tab), loop_start(other)) == (some(7), some(7))
}

test "the keys move the loop's start, and leave the playhead" {
  tab = open_tab("/")
  tab.press_in("Repeat forever", "space")
  presses = [
    ("right", 23), ("left", 22), ("home", 0), ("left", 0), ("up", 1), ("right", 2), ("end", 23),
  ]
  for (key_name, start) in presses {
    tab.press_in("Loop start", key_name)
    expect loop_start(tab) == start and tab.texts(css(".current")) == ["0"]
  }

  tab.press("ctrl+z")
  expect loop_start(tab) == 2
}

test "the marker is under its tick's number, and the bracket runs to the last" {
  tab = open_tab("/")
  tab.resize(each(390, 1366), 768)
  repeat_from(tab, 16)
  expect (tab.attribute(css(".board.repeats"), "style") else "").contains("--loop: 16;")
  numbers = tab.bounding_boxes(css(".ruler span"))
  (marker, bracket) = (tab.bounding_box(css(".loop-marker")), tab.bounding_box(css(".loop")))
  expect (marker.x - numbers[16].x).abs() < 1.0 and (bracket.x - numbers[16].x).abs() < 1.0
  expect (bracket.x + bracket.width - numbers[23].x - numbers[23].width).abs() < 1.0
}
