import test_tabs { css, open_tab }
import ./helpers { copy_link_of, enter, laptop, loop_start, repeat_from, track, true_stretches }
import ./rules/samples { blank }
import ./rules/saved { to_fragment }

with test_tabs

test "each requirement is checked against what each example intends" {
  tab = open_tab("/")
  expect tab.texts(css(".outcome"))
    == ["undecided", "undecided", "fails", "undecided not as intended"]
  expect tab.texts(css(".score")) == ["A: 2 of 2 as intended", "B: 1 of 2 as intended"]

  enter(tab, "Formula A", "always (request implies within 4 grant)")
  expect tab.texts(css(".outcome"))[0] == "fails not as intended"
  tab.type("Intended for Just in time", "fails")
  expect tab.texts(css(".score")) == ["A: 2 of 2 as intended", "B: 0 of 2 as intended"]
}

test "a trace is kept once, and can be put back on the board" {
  tab = open_tab("/")
  tab.click("Keep this trace")
  expect tab.is_disabled("This trace is kept")
  expect tab.texts(css(".score")) == ["A: 3 of 3 as intended", "B: 1 of 3 as intended"]
  enter(tab, "Name of example 3", "Mine")
  enter(tab, "Name of example 3", " ")

  tab.click("Open One tick late")
  expect true_stretches(tab, "grant") == "tick 8" and tab.is_visible("12 ticks")
  tab.click("Open Mine")
  expect true_stretches(tab, "grant") == "ticks 5–6, ticks 16–17"
}

test "a sketch keeps up to 30 examples, and a new one gets a name that's free" {
  set_time_limit(3m)
  var sketch = blank()
  sketch.examples = List.filled_by(29, index => Example {
    name: "E{index}",
    trace: sketch.trace.with_length(30 + index),
    intended: :undecided,
  })

  tab = laptop()
  tab.visit("/#{to_fragment(sketch)}")
  tab.click("Keep this trace")
  expect tab.value("Name of example 30") == "Example 30" and tab.is_disabled("This trace is kept")
  tab.press_in("Draw grant", "space")
  expect tab.is_disabled("A sketch keeps up to 30")
  tab.click("Delete E0")
  tab.click("Keep this trace")
  expect tab.value("Name of example 30") == "Example 31"
}

test "an example's thumbnail shows its own stretches" {
  tab = open_tab("/")
  grant = css("[aria-label='Open One tick late'] .pulse[y='12']")
  expect tab.attribute(grant, "x") == "8" and tab.attribute(grant, "width") == "1"
}

test "the examples follow the signals as they're renamed and added" {
  tab = open_tab("/")
  enter(tab, "Name of grant", "ack")
  tab.click("Add signal")
  expect tab.texts(css(".score"))[0] == "A: 2 of 2 as intended"
  tab.click("Open One tick late")
  expect true_stretches(tab, "ack") == "tick 8" and tab.is_visible("Draw signal1")
}

test "examples can all be deleted, and Undo brings one back" {
  tab = open_tab("/")
  tab.click("Delete Just in time")
  tab.click("Delete One tick late")
  expect tab.count(css(".score")) == 0 and tab.has_text(css(".examples"), "Keep a trace and say")
  tab.click("Undo")
  expect tab.value("Name of example 1") == "One tick late"
}

test "an example is about the whole requirement at tick 0, wherever the playhead is" {
  tab = open_tab("/")
  tab.focus("A: within 5 grant")
  tab.press("end")
  tab.click("Keep this trace")
  expect tab.texts(css(".score"))[0] == "A: 3 of 3 as intended"
  tab.click("Open One tick late")
  expect tab.is_visible("Why A fails at tick 0")
}

test "a trace is kept with the verdict of the requirement that's being explained" {
  tab = open_tab("/")
  tab.click("Explain B")
  tab.click("Keep this trace")
  expect tab.texts(css(".outcome"))[4..] == ["fails not as intended", "undecided"]
}

test "an example keeps its loop, shows it, is judged with it and brings it back" {
  tab = open_tab("/")
  repeat_from(tab, 16)
  tab.click("Keep this trace")
  expect tab.texts(css(".outcome"))[4..] == ["fails", "holds not as intended"]
  shaded = css("[aria-label='Open Example 3'] .repeated")
  expect tab.attribute(shaded, "x") == "16" and tab.attribute(shaded, "width") == "8"
  expect tab.count(css(".repeated")) == 1

  repeat_from(tab, 18)
  expect track(tab, "B0") == "fails at ticks 0–23" and tab.is_enabled("Keep this trace")
  expect tab.texts(css(".outcome"))[4..] == ["fails", "holds not as intended"]
  tab.click("Open Example 3")
  expect loop_start(tab) == 16
  tab.click("Open Just in time")
  expect loop_start(tab) is none
}

test "an example's loop outlasts a reload, and goes to another tab and in a link" {
  set_time_limit(3m)
  (tab, other) = (open_tab("/"), open_tab("/"))
  repeat_from(tab, 16)
  tab.click("Keep this trace")
  repeat_from(tab, 18)
  tab.reload()
  friend = open_tab(copy_link_of(tab), browser: "friend")
  for reader in [tab, other, friend] {
    expect loop_start(reader) == 18
    expect reader.texts(css(".thumbnail small")) == ["repeats from 16"]
  }

  friend.click("Open Example 3")
  expect loop_start(friend) == 16
}

test "on a laptop, every column is shown whole with four requirements" {
  set_time_limit(3m)
  tab = open_tab("/")
  for _ in 0..2 { tab.click("Try a variation of B") }
  expect tab.texts(css(".outcome"))[7] == "undecided not as intended"
  repeat_from(tab, 16)
  tab.click("Keep this trace")

  // This browser draws no scroll bar, so the second width leaves room for one.
  for width in [1366, 1366 - 17] {
    tab.resize(width, 768)
    expect not tab.overflows_horizontally(css("html, .examples div:has(> table), .examples td"))
    panel = tab.bounding_box(css(".examples"))
    boxes = tab.bounding_boxes(css(".examples td > *"))
    expect boxes.size == 3 * 8
    expect boxes.all(box => panel.x <= box.x and box.x + box.width <= panel.x + panel.width)
  }
}

test "on a narrow screen, an example's card leaves room for its labels" {
  tab = open_tab("/")
  for width in [390, 768] {
    tab.resize(width, 800)
    indent = tab.bounding_box("Open Just in time").x - tab.bounding_box("Name of example 1").x
    expect indent > 80.0
  }
}
