import test_tabs { css, open_tab, role }
import ./helpers { click_at, drag, enter, laptop, repeat_from, true_stretches }

with test_tabs

test "each sample shows the difference that its note describes" {
  tab = open_tab("/")
  cases = [
    ("Brackets", "fails", "holds"),
    ("Does now count?", "fails", "undecided"),
    ("Until", "fails", "holds"),
    ("Settling down", "fails", "holds"),
    ("Again and again", "holds", "fails"),
  ]
  for (title, a, b) in cases {
    tab.click(role(:tab, title))
    expect tab.texts(css(".requirement .verdict")) == ["{a} at 0", "{b} at 0"]
    expect tab.texts(css(".score")) == ["A: 2 of 2 as intended", "B: 1 of 2 as intended"]
  }
}

test "a blank sketch is named and drawn on without touching the others" {
  tab = open_tab("/")
  click_at(tab, "B: eventually grant", 7.5)
  tab.click("New sketch")
  tab.click("Blank sketch")
  expect tab.is_visible("Why A is undecided at tick 0")
  enter(tab, "Title", "Arbiter")
  click_at(tab, "Draw grant", 3.5)
  tab.click(role(:tab, "Deadline"))
  expect true_stretches(tab, "grant") == "ticks 5–6, ticks 16–17"
  tab.click(role(:tab, "Arbiter"))
  expect true_stretches(tab, "grant") == "tick 3"
}

test "a blank title is refused, and the spaces round another are dropped" {
  tab = laptop()
  enter(tab, "Title", "   ")
  expect tab.value("Title") == "Deadline" and tab.is_disabled("Undo")
  enter(tab, "Title", "  Mine ")
  expect tab.value("Title") == "Mine" and tab.texts(role(:tab))[0] == "Mine"
}

test "what's half typed stays with its own sketch" {
  tab = open_tab("/")
  tab.type("Formula A", "always (")
  tab.type("Note", "Mine")
  tab.click(role(:tab, "Brackets"))
  expect tab.value("Formula A") == "always (request implies within 3 grant)"
    and tab.value("Note") != "Mine"
  tab.click(role(:tab, "Deadline"))
  expect tab.value("Note") == "Mine"
}

test "all but one sketch can be deleted, and Undo brings one back" {
  tab = open_tab("/")
  for _ in 0..5 { tab.click("Delete this sketch") }
  expect tab.texts(role(:tab)) == ["Again and again"] and tab.is_disabled("Delete this sketch")
  tab.click("Undo")
  expect tab.texts(role(:tab)) == ["Settling down", "Again and again"]
}

test "the drag that each sample suggests makes its requirements agree" {
  tab = open_tab("/")
  cases = [
    ("Deadline", "grant", 16.5, 14.5, "undecided"),
    ("Does now count?", "grant", 8.5, 9.5, "undecided"),
    ("Until", "request", 4.5, 5.5, "holds"),
    ("Settling down", "grant", 4.0, 6.0, "holds"),
  ]
  for (title, signal, from, to, verdict) in cases {
    tab.click(role(:tab, title))
    drag(tab, "Draw {signal}", from, to)
    expect tab.texts(css(".requirement .verdict")) == ["{verdict} at 0", "{verdict} at 0"]
  }

  tab.click(role(:tab, "Again and again"))
  repeat_from(tab, 12)
  expect tab.texts(css(".requirement .verdict")) == ["fails at 0", "fails at 0"]
}

test "Redo opens the sketch that it changes" {
  tab = open_tab("/")
  enter(tab, "Formula A", "grant")
  tab.click(role(:tab, "Until"))
  tab.click("Undo")
  tab.click("Redo")
  expect (tab.value("Title"), tab.value("Formula A")) == ("Deadline", "grant")
}

test "Undo and Redo show what they bring back or change, from whichever sketch is open" {
  set_time_limit(3m)
  tab = open_tab("/")
  tab.click(role(:tab, "Until"))
  tab.click("Keep this trace")
  tab.click(role(:tab, "Brackets"))
  tab.click("Delete this sketch")
  tab.click("New sketch")
  tab.click("Blank sketch")
  tab.click("Add signal")

  // A step that takes a sketch away has none to show.
  steps: List<(Str, Str?)> = [
    ("Undo", "Untitled"), ("Undo", none), ("Undo", "Brackets"), ("Undo", "Until"),
    ("Redo", "Until"), ("Redo", none), ("Redo", "Untitled"), ("Redo", "Untitled"),
  ]
  for elsewhere in ["Deadline", "Settling down"] {
    for (button, shown) in steps {
      tab.click(role(:tab, elsewhere))
      tab.click(button)
      if shown is some(title) { expect tab.value("Title") == title }
    }
  }
}
