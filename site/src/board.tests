import test_tabs { css, open_tab }
import ./helpers { click_at, drag, enter, highlights, point, track, true_stretches }

with test_tabs

test "each part of the first sketch has the track that was worked out by hand" {
  tab = open_tab("/")
  expect true_stretches(tab, "request") == "tick 2, tick 9, tick 21"
  expect true_stretches(tab, "grant") == "ticks 5–6, ticks 16–17"
  expect track(tab, "A0") == "fails at ticks 0–9, undecided at ticks 10–23"
  expect track(tab, "A1")
    == "holds at ticks 0–8, fails at tick 9, holds at ticks 10–20, "
      + "undecided at tick 21, holds at ticks 22–23"
  expect track(tab, "A3")
    == "holds at ticks 0–6, fails at ticks 7–10, holds at ticks 11–17, "
      + "fails at tick 18, undecided at ticks 19–23"
  expect track(tab, "B3") == "holds at ticks 0–17, undecided at ticks 18–23"
  expect tab.texts(css(".requirement .verdict")) == ["fails at 0", "undecided at 0"]
}

test "the highlights follow the playhead, and the track that was pressed" {
  tab = open_tab("/")
  expect (highlights(tab, "request"), highlights(tab, "grant")) == ("tick 9", "ticks 9–14")
  expect tab.texts(css(".part .highlight"))
    == ["tick 0", "tick 9", "tick 9", "tick 9", "ticks 9–14"]
  click_at(tab, "A: within 5 grant", 2.5)
  expect (highlights(tab, "request"), highlights(tab, "grant")) == ("", "tick 5")
  drag(tab, "Playhead", 2.5, 21.9)
  expect highlights(tab, "grant") == "ticks 21–23, ?"
  point(tab, "Playhead", 4.5)
  expect tab.texts(css(".requirement .verdict")) == ["undecided at 21", "undecided at 21"]
}

test "a stretch and a verdict are drawn under their tick's number" {
  tab = open_tab("/")
  number = tab.bounding_boxes(css(".ruler span"))[9]
  for target in ["[data-signal=request] .high", "[data-part=A1] .run"] {
    bar = tab.bounding_boxes(css(target))[1]
    expect (bar.x - number.x).abs() < 1.0 and (bar.width - number.width).abs() < 1.0
  }
}

test "the playhead is drawn at the tick that's being explained" {
  tab = open_tab("/")
  click_at(tab, "Playhead", 9.9)
  expect tab.is_visible("Why A fails at tick 9") and tab.texts(css(".ruler .current")) == ["9"]
  expect (tab.attribute(css(".board"), "style") else "").contains("--playhead: 9;")
}

// The other tests read the text that's there for a screen reader, which nobody else sees.
test "each verdict is drawn in its own style and with its own mark" {
  tab = open_tab("/")
  cases = [
    (".holds[data-mark='✓']", "holds at ticks 0–6", 0.5, "holds at 0"),
    (".failed[data-mark='✕']", "fails at ticks 7–10", 7.5, "fails at 7"),
    (".undecided[data-mark='?']", "undecided at ticks 19–23", 19.5, "undecided at 19"),
  ]
  enter(tab, "Formula A", "within 5 grant")
  for (style, first_run, position, badge) in cases {
    click_at(tab, "Playhead", position)
    expect tab.texts(css("[data-part=A0] .run{style}"))[0] == first_run
    expect tab.texts(css("[aria-label='Requirement A'] .verdict{style}")) == [badge]
  }
}

test "a highlight is drawn from its first tick's number to its last one's" {
  tab = open_tab("/")
  numbers = tab.bounding_boxes(css(".ruler span"))
  bar = tab.bounding_box(css("[data-signal=grant] .highlight"))
  expect (bar.x - numbers[9].x).abs() < 1.0 and (bar.x + bar.width - numbers[15].x).abs() < 1.0
}

test "only the side that settles the verdict lights up, and only in the requirement that's asked" {
  tab = open_tab("/")
  enter(tab, "Formula B", "request or next grant")
  cases = [
    (2.5, "tick 2", "", "tick 2, tick 2"),
    (4.5, "", "tick 5", "tick 4, tick 4, tick 5"),
    (7.5, "tick 7", "tick 8", "tick 7, tick 7, tick 7, tick 8"),
    (23.5, "tick 23", "?", "tick 23, tick 23, tick 23, ?"),
  ]
  for (position, request, grant, parts) in cases {
    click_at(tab, "B: request or next grant", position)
    expect (highlights(tab, "request"), highlights(tab, "grant")) == (request, grant)
    expect tab.texts(css(".part .highlight, .part .needed")).join(", ") == parts
  }
}

test "the last signal is drawn, judged and highlighted at the last tick, by the last requirement" {
  tab = open_tab("/")
  for _ in 0..6 { tab.click("Add signal") }
  for _ in 0..2 { tab.click("Try a variation of A") }
  enter(tab, "Trace length", "64")
  enter(tab, "Formula D", "signal5 or next signal6")
  drag(tab, "Draw signal6", 60.5, 62.5)
  tab.focus("Draw signal6")
  for name in ["end", "space", "enter"] { tab.press(name) }
  expect true_stretches(tab, "signal6") == "ticks 60–62, tick 63"
  expect track(tab, "D0") == "fails at ticks 0–58, holds at ticks 59–62, undecided at tick 63"

  click_at(tab, "D: signal5 or next signal6", 62.5)
  expect tab.is_visible("Why D holds at tick 62")
  expect highlights(tab, "signal6") == "tick 63" and tab.count(css(".signal .highlight")) == 1
}
