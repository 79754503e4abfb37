import test_tabs { css, open_tab }
import ./helpers { click_at, enter, highlights }

test "the explanation leads down to the signals, and a step can be followed" with test_tabs {
  tab = open_tab("/")
  expect tab.texts(css(".why h2")) == ["Why A fails at tick 0"]
  expect tab.texts(css(".why button")) == [
    "always (request implies within 5 grant) fails at tick 0",
    "request implies within 5 grant fails at tick 9",
    "request is true at tick 9",
    "within 5 grant fails at tick 9",
    "grant is false at ticks 9–14",
  ]
  expect tab.texts(css(".why li p")) == [
    "It looks from tick 0 on, and its condition fails at tick 9.",
    "Its premise holds, but its conclusion fails.",
    "It looks at ticks 9–14, and its condition never holds there.",
  ]
  expect tab.texts(css(".why .holds[data-mark='✓']")) == ["request is true at tick 9"]

  tab.click("within 5 grant fails at tick 9")
  expect tab.texts(css(".why h2")) == ["Why this part of A fails at tick 9"]
  expect (highlights(tab, "request"), highlights(tab, "grant")) == ("", "ticks 9–14")
}

test "if the part that's being explained goes, the whole requirement is explained" with test_tabs {
  tab = open_tab("/")
  tab.click("within 5 grant fails at tick 9")
  enter(tab, "Formula A", "not grant")
  expect tab.texts(css(".why h2")) == ["Why A holds at tick 9"]
}

test "removing a requirement leaves the others their explanation and their folds" with test_tabs {
  tab = open_tab("/")
  tab.click("Try a variation of B")
  enter(tab, "Formula C", "request until grant")
  tab.click("Hide the parts of A")
  click_at(tab, "B: eventually grant", 9.5)
  tab.click("Remove requirement A")
  expect tab.texts(css(".why h2")) == ["Why this part of A holds at tick 9"]
  expect tab.texts(css(".why button"))[0] == "eventually grant holds at tick 9"
  expect tab.is_visible("Hide the parts of A") and tab.is_visible("Hide the parts of B")

  tab.click("Remove requirement A")
  expect tab.texts(css(".why h2")) == ["Why A fails at tick 9"]
  expect tab.texts(css(".why button"))[0] == "request until grant fails at tick 9"
}

test "if the explained requirement goes, the one that takes its letter is explained, or the last"
    with test_tabs {
  (asked, removed, after, after_undo) = each(("C", "B", "B", "C"), ("D", "C", "B", "B"))
  tab = open_tab("/")
  for _ in 0..2 { tab.click("Try a variation of A") }
  tab.press_in(css("[data-part={asked}1] .lane"), "end")
  tab.click("Remove requirement A")
  tab.click("Remove requirement {removed}")
  expect tab.texts(css(".why h2")) == ["Why {after} is undecided at tick 23"]
  tab.click("Undo")
  expect tab.texts(css(".why h2")) == ["Why {after_undo} is undecided at tick 23"]
  tab.click("Redo")
  expect tab.texts(css(".why h2")) == ["Why {after} is undecided at tick 23"]
}

test "both ticks that end a stretch have a step, and either can be followed" with test_tabs {
  tab = open_tab("/")
  enter(tab, "Formula A", "ends grant")
  click_at(tab, "A: ends grant", 6.5)
  expect tab.texts(css(".why button"))
    == ["ends grant holds at tick 6", "grant is true at tick 6", "grant is false at tick 7"]
  expect tab.texts(css(".why li p"))
    == ["Its condition holds at tick 6 and fails at tick 7, so a stretch ends here."]

  (step, tick) = each(("is true", 6), ("is false", 7))
  tab.click("grant {step} at tick {tick}")
  expect tab.texts(css(".why h2")) == ["Why this part of A {step} at tick {tick}"]

  // The keyboard still works from there.
  tab.press("right")
  expect tab.texts(css(".why h2")) == ["Why this part of A is false at tick {tick + 1}"]
}
