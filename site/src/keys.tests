import test_tabs { BrowserTab, becomes_true, css, open_tab }
import ./helpers { click_at, enter, point, true_stretches }

with test_tabs

test "a trace can be drawn and questioned by the keys alone" {
  tab = open_tab("/")
  tab.focus("Draw grant")
  for name in ["left", "space", "right", "space", "right", "space", "enter"] { tab.press(name) }
  expect true_stretches(tab, "grant") == "ticks 0–1, tick 2, ticks 5–6, ticks 16–17"
  tab.press("ctrl+z")
  expect true_stretches(tab, "grant") == "ticks 0–2, ticks 5–6, ticks 16–17"
  tab.focus("B: eventually grant")
  tab.press("end")
  tab.press("right")
  expect tab.is_visible("Why this part of B is undecided at tick 23")
}

test "fields keep their own keys" {
  tab = open_tab("/")
  tab.press_in("Trace length", "right")
  tab.press_in("Formula A", "right")
  tab.press_in("Formula A", "e")
  expect tab.is_visible("25 ticks") and tab.is_visible("Why A fails at tick 0")
  expect tab.attribute("Draw", "aria-pressed") == "true"
}

test "a drag that's abandoned leaves no mark, and undoes nothing else" {
  tab = open_tab("/")
  click_at(tab, "Draw grant", 0.5)
  point(tab, "Draw grant", 16.5)
  tab.pointer_down()
  point(tab, "Draw grant", 12.5)
  tab.press(each("escape", "ctrl+z"))
  point(tab, "Draw grant", 10.5)
  tab.pointer_up()
  expect true_stretches(tab, "grant") == "tick 0, ticks 5–6, ticks 16–17"
}

fn press_until_focused(tab: BrowserTab, key_name: Str, target: Str) {
  for _ in 0..60 {
    if tab.is_focused(target) { return }
    tab.press(key_name)
  }

  expect tab.is_focused(target)
}

test "Tab reaches the explanation of a requirement that isn't the last" {
  tab = open_tab("/")
  tab.press_in("Explain A", "enter")
  press_until_focused(tab, "tab", css(".why li:first-child button"))
  expect tab.texts(css(".why h2")) == ["Why A fails at tick 0"]
}

test "a key on any part's track chooses it, and it stays chosen wherever Tab goes" {
  set_time_limit(3m)
  tab = open_tab("/")
  for requirement in ["B", "A"] {
    for row, key_name in ["enter", "space", "end", "left", "home"] {
      part = "{requirement}{row}"
      tab.press_in(css("[data-part={part}] .lane"), key_name)
      if requirement == "A" {
        press_until_focused(tab, "tab", "Keep this trace")
      } else {
        press_until_focused(tab, "shift+tab", "Playhead")
      }

      expect tab.attribute(css(".part.selected"), "data-part") == part
    }
  }
}

// Whether the playhead is inside the board's frame, and not behind the labels at its side.
fn is_playhead_in_sight(tab: BrowserTab) -> Bool {
  (frame, mark) = (tab.bounding_box(css(".board-scroll")), tab.bounding_box(css(".current")))
  label = css(".ruler .track-label")
  covered = if tab.is_visible(label) { tab.bounding_box(label).width } else { 0.0 }
  frame.x + covered <= mark.x + mark.width / 2.0 <= frame.x + frame.width
}

test "in a narrow window, the keys can bring the end of a long trace into sight" {
  tab = open_tab("/")
  tab.resize(660, 800)
  enter(tab, "Trace length", "64")
  tab.press_in("Draw grant", "end")
  expect is_playhead_in_sight(tab)
}

test "the playhead stays in sight however it's moved, and a press doesn't scroll the board" {
  set_time_limit(3m)
  tab = open_tab("/")
  tab.resize(each(390, 660), 800)
  enter(tab, "Trace length", "64")
  enter(tab, "Formula A", "within 60..60 grant")
  tab.focus("Playhead")
  for key_name in List.filled(63, "right") + ["left", "home", "end", "home"] {
    tab.press(key_name)
    expect is_playhead_in_sight(tab)
  }

  point(tab, "Playhead", 20.5)
  start = tab.bounding_box("Playhead").x
  tab.pointer_down()
  tab.pointer_up()
  expect tab.bounding_box("Playhead").x == start and tab.texts(css(".current")) == ["20"]
  tab.press("home")
  tab.press_in("grant is false at tick 60", "enter")
  expect is_playhead_in_sight(tab) and tab.texts(css(".current")) == ["60"]
}

test "the arrow keys scroll a table of examples that's too wide" {
  tab = open_tab("/")
  tab.resize(1100, 800)
  for _ in 0..2 { tab.click("Try a variation of A") }
  tab.press_in("Keep this trace", "tab")
  start = tab.bounding_boxes(css(".outcome"))[3].x
  expect start > tab.bounding_box(css(".examples")).width
  tab.press("right")
  expect becomes_true(5s, () => tab.bounding_boxes(css(".outcome"))[3].x < start)
}
