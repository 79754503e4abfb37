import test_tabs { BrowserTab, css, open_tab, role }
import ./helpers { enter, laptop, miss_a_save, saved_text, true_stretches }

with test_tabs

test "Undo keeps 200 steps" {
  set_time_limit(5m)
  tab = laptop()
  tab.focus("Draw grant")
  for _ in 0..201 { tab.press("space") }
  expect true_stretches(tab, "grant") == "tick 0, ticks 5–6, ticks 16–17"
  for _ in 0..199 { tab.press("ctrl+z") }
  expect tab.is_enabled("Undo")
  tab.press("ctrl+z")
  expect tab.is_disabled("Undo")
    and true_stretches(tab, "grant") == "tick 0, ticks 5–6, ticks 16–17"
  tab.press("ctrl+shift+z")
  expect true_stretches(tab, "grant") == "ticks 5–6, ticks 16–17"
}

test "two tabs share their edits, and neither can undo the other's" {
  (first, second) = (open_tab("/"), open_tab("/"))
  enter(first, "Formula A", "grant")
  second.click(role(:tab, "Until"))
  expect first.value("Title") == "Deadline" and first.is_enabled("Undo")

  enter(second, "Formula A", "request")
  expect first.is_disabled("Undo")
  first.click(role(:tab, "Until"))
  second.click(role(:tab, "Deadline"))
  expect (first.value("Formula A"), second.value("Formula A")) == ("request", "grant")
}

test "a tab stays on its sketch when another tab deletes an earlier one" {
  (first, second) = (open_tab("/"), open_tab("/"))
  first.click(role(:tab, "Brackets"))
  second.click("Delete this sketch")
  expect first.count(role(:tab)) == 5 and first.value("Title") == "Brackets"
}

// Opens a tab that has something to undo and to redo, and then misses another's save, which
// changed the first sketch's title to "Theirs".
fn outdated_tab() -> BrowserTab {
  tab = open_tab("/")
  for _ in 0..2 { tab.click("Add signal") }
  tab.click("Undo")
  miss_a_save(tab, "Deadline", "Theirs")
  tab
}

test "a tab that missed another's save doesn't erase it by opening a sketch" {
  tab = outdated_tab()
  tab.click(role(:tab, "Until"))
  tab.reload()
  expect tab.texts(role(:tab))[0] == "Theirs"
}

test "whatever a tab does after it missed a save, it keeps that save and says so" {
  tab = outdated_tab()
  tab.click(each("Add signal", "Delete this sketch", "Undo", "Redo"))
  expect (saved_text(tab) else "").contains("Theirs")
  expect tab.has_text(css(".toast"), "Another tab") and tab.is_disabled("Undo")
  tab.click(role(:tab, "Theirs"))
  expect tab.count(css(".signal")) == 3
}
