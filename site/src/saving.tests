import test_tabs { css, open_blank_tab, open_tab, role }
import ./helpers { enter, saved_text, set_saved_text, true_stretches }

with test_tabs

test "edits, examples, an undo and the open sketch all outlast a reload" {
  tab = open_tab("/")
  tab.click(role(:tab, "Until"))
  tab.click("Keep this trace")
  enter(tab, "Formula A", "next grant")
  enter(tab, "Formula A", "grant")
  tab.click("Undo")
  tab.reload()
  expect tab.value("Formula A") == "next grant" and tab.is_visible("Open Example 3")
}

test "saved text that can't be read is set aside, and the samples are shown" {
  damaged = each("nonsense", `{"sketches":[],"open":0}`)
  tab = open_tab("/")
  set_saved_text(tab, damaged)
  tab.reload()
  tab.click("Keep this trace")
  expect tab.count(role(:tab)) == 6 and tab.stored(:unsent, "notebook.unread") == damaged
}

test "the browser asks before leaving behind what couldn't be saved, and not otherwise" {
  (typed, is_full) = each(("always (", false), ("busy", false), ("grant", true))
  tab = open_tab("/")
  tab.set_storage_full(is_full)
  enter(tab, "Formula A", typed)
  tab.reload()
  expect tab.browser_messages() == ["Leave site?"]

  enter(tab, "Formula A", typed)
  tab.set_storage_full(false)
  enter(tab, "Formula A", "request")
  tab.reload()
  expect tab.browser_messages() == ["Leave site?"] and tab.value("Formula A") == "request"
}

test "edits that are made while storage is full are all saved once there's room" {
  tab = open_tab("/")
  tab.click("Add signal")
  tab.set_storage_full(true)
  for _ in 0..2 { tab.click("Add signal") }
  tab.set_storage_full(false)
  tab.click("Add signal")
  tab.reload()
  expect tab.count(css(".signal")) == 6
}

test "an open tab saves its sketches again if they were damaged or cleared behind its back" {
  tab = open_tab("/")
  for _ in 0..2 { tab.click("Add signal") }
  set_saved_text(tab, each(some("nonsense"), none), is_heard: false)
  tab.click("Add signal")
  tab.reload()
  expect tab.count(css(".signal")) == 5
}

// site/test/crash.py kills a real browser, and sees them come back.
test "edits are saved in the one area that outlasts a killed browser" {
  tab = open_tab("/")
  tab.click("Add signal")
  expect (saved_text(tab) else "").contains("signal1")
}

test "sketches that an earlier version saved are carried over" {
  tab = open_blank_tab()
  trace = `{"length":4,"signals":[["a",".#|#"]]}`
  only = `{"title":"Old","trace":` + trace + `,"requirements":["next a"]}`
  tab.store(:local, "notebook", `{"sketches":[` + only + `],"open":0}`)
  tab.visit("/")
  tab.click("Add signal")
  tab.reload()
  expect tab.texts(role(:tab)) == ["Old"] and tab.count(css(".signal")) == 2
  expect true_stretches(tab, "a") == "tick 1, tick 2"
}

test "the page says so if it shows the samples in place of sketches that it can't read" {
  tab = open_tab("/")
  tab.store(each(:unsent, :local), "notebook", `{"sketches":[],"open":0}`)
  expect tab.count(css(".toast")) == 0
  tab.reload()
  expect tab.count(css(".toast"), showing: "couldn’t be read") == 1
  tab.click("Add signal")
  tab.reload()
  expect tab.count(css(".toast")) == 0
}
