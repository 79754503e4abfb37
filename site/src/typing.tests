// Clicks that are made while a field still holds what was typed.
import test_tabs { BrowserTab, css, open_tab, wait }
import ./reading { true_stretches }

with test_tabs

const longer = "always (ends request implies within 3 grant)"
const longer_track = "A: always ((ends request) implies within 3 grant)"

fn laptop(browser: Str = "tab") -> BrowserTab {
  tab = open_tab("/", browser: browser)
  tab.resize(1366, 768)
  tab
}

// The pointer stays where it was aimed, whatever the page does meanwhile.
fn press_and_release(tab: BrowserTab, target: Str) {
  tab.hover(target)
  tab.pointer_down()
  wait(100ms)
  tab.pointer_up()
}

test "one click uses a typed formula, and then keeps the trace" {
  tab = laptop()
  tab.type("Formula A", longer)
  press_and_release(tab, "Keep this trace")
  expect tab.is_visible(longer_track) and tab.count(css(".thumbnail")) == 3
  expect tab.value("Name of example 3") == "Example 3"
}

test "one click uses a typed formula, and then removes the other requirement" {
  tab = laptop()
  tab.type("Formula A", longer)
  press_and_release(tab, "Remove requirement B")
  expect tab.is_visible(longer_track) and tab.count(css(".requirement")) == 1
}

test "one click uses a typed formula, and then deletes just the example that was aimed at" {
  tab = laptop()
  tab.type("Formula A", "grant")
  press_and_release(tab, "Delete Just in time")
  expect tab.count(css("[data-part^=A]")) == 1 and tab.count(css(".thumbnail")) == 1
  expect tab.value("Name of example 1") == "One tick late"
}

test "one click uses a typed formula, and then searches with it" {
  tab = laptop()
  tab.type("Formula B", "always (request implies within 5 grant)")
  press_and_release(tab, "Find a trace that tells A and B apart")
  expect tab.has_text(css(".toast"), "A and B agreed")
  expect true_stretches(tab, "grant") == "ticks 5–6, ticks 16–17"
}

test "a press that's dragged away uses the formula, and does nothing else" {
  tab = laptop()
  tab.type("Formula A", longer)
  tab.hover("Remove requirement B")
  tab.pointer_down()
  tab.point_at("Add signal", 20.0, 10.0)
  tab.pointer_up()
  expect tab.is_visible(longer_track)
  expect tab.count(css(".requirement")) == 2 and tab.count(css(".signal")) == 2
}
