import test_tabs { css, open_tab }
import ./helpers { click_at, drag, point, track, true_stretches }

with test_tabs

test "verdicts change while a stretch is still held, and the drag is one step for Undo" {
  tab = open_tab("/")
  point(tab, "Draw grant", 16.5)
  tab.pointer_down()
  point(tab, "Draw grant", 15.5)
  expect track(tab, "A0") == "fails at ticks 0–9, undecided at ticks 10–23"
  point(tab, "Draw grant", 14.5)
  expect track(tab, "A0") == "undecided at ticks 0–23"
  tab.pointer_up()
  point(tab, "Draw grant", 2.5)
  expect true_stretches(tab, "grant") == "ticks 5–6, ticks 14–15"

  tab.click("Undo")
  expect true_stretches(tab, "grant") == "ticks 5–6, ticks 16–17" and tab.is_disabled("Undo")
  tab.click("Redo")
  expect true_stretches(tab, "grant") == "ticks 5–6, ticks 14–15"
}

test "stretches are drawn, resized and erased" {
  tab = open_tab("/")
  drag(tab, "Draw request", 12.5, 14.5)
  drag(tab, "Draw request", 15.0, 18.0)
  tab.click("Erase")
  drag(tab, "Draw request", 12.5, 5.5)
  expect true_stretches(tab, "request") == "tick 2, ticks 13–17, tick 21"
  expect true_stretches(tab, "grant") == "ticks 5–6, ticks 16–17"
}

test "a split changes no verdict, and lets one piece be moved" {
  tab = open_tab("/")
  verdicts = tab.texts(css(".run"))
  tab.click("Split")
  click_at(tab, "Draw grant", 16.8)
  expect true_stretches(tab, "grant") == "ticks 5–6, tick 16, tick 17"
  expect tab.texts(css(".run")) == verdicts

  tab.click("Draw")
  drag(tab, "Draw grant", 16.5, 11.5)
  expect true_stretches(tab, "grant") == "ticks 5–6, tick 11, tick 17"
}

test "a deadline that's cut off is undecided, and nothing that was drawn is lost" {
  tab = open_tab("/")
  click_at(tab, "Playhead", 20.5)
  tab.type("Trace length", "14")
  expect track(tab, "A0") == "undecided at ticks 0–13"
  expect tab.is_visible("Why A is undecided at tick 13")
  tab.type("Trace length", "15")
  expect track(tab, "A0") == "fails at ticks 0–9, undecided at ticks 10–14"
  tab.type("Trace length", "64")
  expect true_stretches(tab, "grant") == "ticks 5–6, ticks 16–17"
  tab.click("Undo")
  expect tab.is_visible("15 ticks")
}

test "a second finger doesn't move or end the first one's drag" {
  tab = open_tab("/")
  tick_width = tab.bounding_box("Draw grant").width / 24.0
  tab.finger_down("Draw grant", 16.5 * tick_width, 20.0)
  tab.finger_down("Draw request", 0.5 * tick_width, 20.0, finger: 2)
  tab.finger_up(finger: 2)
  tab.finger_move("Draw grant", 12.5 * tick_width, 20.0)
  tab.finger_up()
  expect true_stretches(tab, "grant") == "ticks 5–6, ticks 12–13"
  expect true_stretches(tab, "request") == "tick 2, tick 9, tick 21"
}

test "a drag isn't carried over to another sketch" {
  tab = open_tab("/")
  tab.click("New sketch")
  tab.click("A fresh “Deadline”")
  point(tab, "Draw grant", 16.5)
  tab.pointer_down()
  point(tab, "Draw grant", 12.5)
  tab.press_in(css("[role=tab][aria-selected=true]"), "home")
  expect true_stretches(tab, "grant") == "ticks 5–6, ticks 16–17"
}

test "a click with Split at the trace's end changes nothing" {
  tab = open_tab("/")
  tab.click("Keep this trace")
  tab.click("Split")
  click_at(tab, "Draw grant", 23.7)
  expect tab.is_visible("This trace is kept")
}
