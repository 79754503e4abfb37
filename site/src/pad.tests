import test_tabs { BrowserTab, css, open_blank_tab, open_tab, role }
import ./reading { enter, laptop, text_fields, true_stretches }

with test_tabs

test "edits, examples, an undo and the open sketch all outlast a reload" {
  tab = open_tab("/")
  tab.click(role(:tab, "Until"))
  tab.click("Keep this trace")
  enter(tab, "Formula A", "next grant")
  enter(tab, "Formula A", "grant")
  tab.click("Undo")
  tab.reload()
  expect tab.value("Formula A") == "next grant" and tab.is_visible("Open Example 3")
}

test "Undo keeps 200 steps" {
  set_time_limit(5m)
  tab = laptop()
  tab.focus("Draw grant")
  for _ in 0..201 { tab.press("space") }
  expect true_stretches(tab, "grant") == "tick 0, ticks 5–6, ticks 16–17"
  for _ in 0..199 { tab.press("ctrl+z") }
  expect tab.is_enabled("Undo")
  tab.press("ctrl+z")
  expect tab.is_disabled("Undo")
    and true_stretches(tab, "grant") == "tick 0, ticks 5–6, ticks 16–17"
  tab.press("ctrl+shift+z")
  expect true_stretches(tab, "grant") == "ticks 5–6, ticks 16–17"
}

test "two tabs share their edits, and neither can undo the other's" {
  (first, second) = (open_tab("/"), open_tab("/"))
  enter(first, "Formula A", "grant")
  second.click(role(:tab, "Until"))
  expect first.value("Title") == "Deadline" and first.is_enabled("Undo")

  enter(second, "Formula A", "request")
  expect first.is_disabled("Undo")
  first.click(role(:tab, "Until"))
  second.click(role(:tab, "Deadline"))
  expect (first.value("Formula A"), second.value("Formula A")) == ("request", "grant")
}

test "saved text that can't be read is set aside, and the samples are shown" {
  damaged = each("nonsense", `{"sketches":[],"open":0}`)
  tab = open_tab("/")
  tab.store(:unsent, "notebook", damaged)
  tab.reload()
  tab.click("Keep this trace")
  expect tab.count(role(:tab)) == 6 and tab.stored(:unsent, "notebook.unread") == damaged
}

test "a note that's still being typed outlasts a reload" {
  tab = open_tab("/")
  tab.type("Note", "Every request is answered in time")
  tab.reload()
  expect tab.value("Note") == "Every request is answered in time"
}

test "what's being typed in any text field is saved when the page is left or hidden" {
  set_time_limit(3m)
  is_hidden = each(false, true)
  (tab, reader) = (open_tab("/"), open_tab("/"))

  // From the bottom up, so that the formulas are typed before their signals are renamed.
  for i, field in reverse text_fields(tab) {
    typed = if field.starts_with("Formula") { "within {i} grant" } else { "mine{i}" }
    tab.type(field, typed)
    if is_hidden { tab.hide() } else { tab.reload() }
    expect reader.screen().contains(": \"{typed}\">")
    if is_hidden {
      tab.show()
      expect tab.value(css(":focus")) == typed
    }
  }

  expect tab.browser_messages().is_empty()
}

test "the browser asks before leaving behind what couldn't be saved, and not otherwise" {
  (typed, is_full) = each(("always (", false), ("busy", false), ("grant", true))
  tab = open_tab("/")
  tab.set_storage_full(is_full)
  enter(tab, "Formula A", typed)
  tab.reload()
  expect tab.browser_messages() == ["Leave site?"]

  enter(tab, "Formula A", typed)
  tab.set_storage_full(false)
  enter(tab, "Formula A", "request")
  tab.reload()
  expect tab.browser_messages() == ["Leave site?"] and tab.value("Formula A") == "request"
}

test "a tab stays on its sketch when another tab deletes an earlier one" {
  (first, second) = (open_tab("/"), open_tab("/"))
  first.click(role(:tab, "Brackets"))
  second.click("Delete this sketch")
  expect first.count(role(:tab)) == 5 and first.value("Title") == "Brackets"
}

// Opens a tab that has something to undo and to redo, and then misses another's save, which
// changed the first sketch's title to "Theirs".
fn outdated_tab() -> BrowserTab {
  tab = open_tab("/")
  for _ in 0..2 { tab.click("Add signal") }
  tab.click("Undo")
  theirs = (tab.stored(:unsent, "notebook") else "").replace("Deadline", "Theirs")
  tab.store(:unsent, "notebook", theirs, is_heard: false)
  tab
}

test "a tab that missed another's save doesn't erase it by opening a sketch" {
  tab = outdated_tab()
  tab.click(role(:tab, "Until"))
  tab.reload()
  expect tab.texts(role(:tab))[0] == "Theirs"
}

test "whatever a tab does after it missed a save, it keeps that save and says so" {
  tab = outdated_tab()
  tab.click(each("Add signal", "Delete this sketch", "Undo", "Redo"))
  expect (tab.stored(:unsent, "notebook") else "").contains("Theirs")
  expect tab.has_text(css(".toast"), "Another tab") and tab.is_disabled("Undo")
  tab.click(role(:tab, "Theirs"))
  expect tab.count(css(".signal")) == 3
}

test "edits that are made while storage is full are all saved once there's room" {
  tab = open_tab("/")
  tab.click("Add signal")
  tab.set_storage_full(true)
  for _ in 0..2 { tab.click("Add signal") }
  tab.set_storage_full(false)
  tab.click("Add signal")
  tab.reload()
  expect tab.count(css(".signal")) == 6
}

test "an open tab saves its sketches again if they were damaged or cleared behind its back" {
  tab = open_tab("/")
  for _ in 0..2 { tab.click("Add signal") }
  tab.store(:unsent, "notebook", each(some("nonsense"), none), is_heard: false)
  tab.click("Add signal")
  tab.reload()
  expect tab.count(css(".signal")) == 5
}

// A test can't kill its browser.
test "edits are saved in the one area that outlasts a killed browser" {
  tab = open_tab("/")
  tab.click("Add signal")
  expect (tab.stored(:unsent, "notebook") else "").contains("signal1")
}

test "sketches that an earlier version saved are carried over" {
  tab = open_blank_tab()
  trace = `{"length":4,"signals":[["a",".#|#"]]}`
  only = `{"title":"Old","trace":` + trace + `,"requirements":["next a"]}`
  tab.store(:local, "notebook", `{"sketches":[` + only + `],"open":0}`)
  tab.visit("/")
  tab.click("Add signal")
  tab.reload()
  expect tab.texts(role(:tab)) == ["Old"] and tab.count(css(".signal")) == 2
  expect reading.true_stretches(tab, "a") == "tick 1, tick 2"
}

test "the page says so if it shows the samples in place of sketches that it can't read" {
  tab = open_tab("/")
  tab.store(each(:unsent, :local), "notebook", `{"sketches":[],"open":0}`)
  expect tab.count(css(".toast")) == 0
  tab.reload()
  expect tab.count(css(".toast"), showing: "couldn’t be read") == 1
  tab.click("Add signal")
  tab.reload()
  expect tab.count(css(".toast")) == 0
}
