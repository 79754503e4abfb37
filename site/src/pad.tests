import test_tabs { open_blank_tab, open_tab, role }
import ./reading { enter }

with test_tabs

test "edits, examples, an undo and the open sketch all outlast a reload" {
  tab = open_tab("/")
  tab.click(role(:tab, "Until"))
  tab.click("Keep this trace")
  enter(tab, "Formula A", "next grant")
  enter(tab, "Formula A", "grant")
  tab.click("Undo")
  tab.reload()
  expect tab.value("Formula A") == "next grant" and tab.is_visible("Open Example 3")
}

test "two tabs share their edits, and neither can undo the other's" {
  (first, second) = (open_tab("/"), open_tab("/"))
  enter(first, "Formula A", "grant")
  second.click(role(:tab, "Until"))
  expect first.value("Title") == "Deadline" and first.is_enabled("Undo")

  enter(second, "Formula A", "request")
  expect first.is_disabled("Undo")
  first.click(role(:tab, "Until"))
  second.click(role(:tab, "Deadline"))
  expect (first.value("Formula A"), second.value("Formula A")) == ("request", "grant")
}

test "saved text that can't be read is set aside, and the samples are shown" {
  damaged = each("nonsense", `{"sketches":[],"open":0}`)
  tab = open_blank_tab()
  tab.store(:local, "notebook", damaged)
  tab.visit("/")
  tab.click("Keep this trace")
  expect tab.count(role(:tab)) == 5 and tab.stored(:local, "notebook.unread") == damaged
}

test "a note that's still being typed outlasts a reload" {
  tab = open_tab("/")
  tab.type("Note", "Every request is answered in time")
  tab.reload()
  expect tab.value("Note") == "Every request is answered in time"
}
