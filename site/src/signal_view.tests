import test_tabs { css, open_tab }
import ./helpers { enter, track }

with test_tabs

test "a renamed signal is renamed in the requirements" {
  tab = open_tab("/")
  enter(tab, "Name of grant", " ack ")
  expect tab.is_visible("A: within 5 ack") and tab.is_visible("B: eventually ack")
  expect track(tab, "A0") == "fails at ticks 0–9, undecided at ticks 10–23"
}

test "a name that's taken or unreadable is refused, and the old one comes back" {
  tab = open_tab("/")
  enter(tab, "Name of grant", each("request", "", "until", "ends", "two words", "9lives"))
  expect tab.value("Name of grant") == "grant" and tab.count(css(".toast")) == 1
  expect tab.is_disabled("Undo")
}

test "signals are added up to the limit, and only an unused one can be removed" {
  tab = open_tab("/")
  for _ in 0..6 { tab.click("Add signal") }
  expect tab.count(css(".signal")) == 8 and tab.is_disabled("Add signal")
  tab.click("Remove grant")
  expect tab.is_visible("A requirement still uses grant, so it can’t be removed.")
  tab.click("Remove signal2")
  expect tab.count(css(".signal")) == 7 and not tab.is_visible("Draw signal2")
  expect tab.is_visible("Draw signal3")
}
