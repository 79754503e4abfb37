import test_tabs { css, open_tab }
import ./reading { click_at, drag, highlights, point, track, true_stretches }

with test_tabs

test "each part of the first sketch has the track that was worked out by hand" {
  tab = open_tab("/")
  expect true_stretches(tab, "request") == "tick 2, tick 9, tick 21"
  expect true_stretches(tab, "grant") == "ticks 5–6, ticks 16–17"
  expect track(tab, "A0") == "fails at ticks 0–9, undecided at ticks 10–23"
  expect track(tab, "A1")
    == "holds at ticks 0–8, fails at tick 9, holds at ticks 10–20, "
      + "undecided at tick 21, holds at ticks 22–23"
  expect track(tab, "A3")
    == "holds at ticks 0–6, fails at ticks 7–10, holds at ticks 11–17, "
      + "fails at tick 18, undecided at ticks 19–23"
  expect track(tab, "B3") == "holds at ticks 0–17, undecided at ticks 18–23"
  expect tab.texts(css(".requirement .verdict")) == ["fails at 0", "undecided at 0"]
}

test "the highlights follow the playhead, and the track that was pressed" {
  tab = open_tab("/")
  expect (highlights(tab, "request"), highlights(tab, "grant")) == ("tick 9", "ticks 9–14")
  expect tab.texts(css(".part .highlight"))
    == ["tick 0", "tick 9", "tick 9", "tick 9", "ticks 9–14"]
  click_at(tab, "A: within 5 grant", 2.5)
  expect (highlights(tab, "request"), highlights(tab, "grant")) == ("", "tick 5")
  drag(tab, "Playhead", 2.5, 21.9)
  expect highlights(tab, "grant") == "ticks 21–23, ?"
  point(tab, "Playhead", 4.5)
  expect tab.texts(css(".requirement .verdict")) == ["undecided at 21", "undecided at 21"]
}

test "a stretch and a verdict are drawn under their tick's number" {
  tab = open_tab("/")
  number = tab.bounding_boxes(css(".ruler span"))[9]
  for target in ["[data-signal=request] .high", "[data-part=A1] .run"] {
    bar = tab.bounding_boxes(css(target))[1]
    expect (bar.x - number.x).abs() < 1.0 and (bar.width - number.width).abs() < 1.0
  }
}

test "the playhead is drawn at the tick that's being explained" {
  tab = open_tab("/")
  click_at(tab, "Playhead", 9.9)
  expect tab.is_visible("Why A fails at tick 9") and tab.texts(css(".ruler .current")) == ["9"]
  expect (tab.attribute(css(".board"), "style") else "").contains("--playhead: 9;")
}
