import test_tabs { css, open_tab }
import ./helpers { enter, track }

with test_tabs

const first = "always (request implies within 5 grant)"

test "a typed formula is shown as it was read, with a track for each part" {
  tab = open_tab("/")
  enter(tab, "Formula B", "!request U grant")
  expect (tab.value("Formula A"), tab.value("Formula B")) == (first, "not request until grant")
  expect tab.is_visible("request is false until grant is true, which has to happen.")
  expect tab.count(css("[data-part^=B]")) == 4
  expect track(tab, "B0")
    == "fails at ticks 0–2, holds at ticks 3–6, fails at ticks 7–9, "
      + "holds at ticks 10–17, fails at ticks 18–21, undecided at ticks 22–23"
}

test "half a formula is kept and explained, until Escape drops it" {
  tab = open_tab("/")
  enter(tab, "Formula A", "always (request")
  expect tab.has_text(css("#reading-0"), "Expected a closing bracket at the end.")
  expect tab.value("Formula A") == "always (request" and tab.is_disabled("Undo")
  tab.press("escape")
  expect tab.value("Formula A") == first
}

test "leaving the field uses a good formula, and Undo replaces a bad one" {
  tab = open_tab("/")
  tab.type("Formula A", "grant")
  tab.focus("Formula B")
  expect tab.count(css("[data-part^=A]")) == 1
  tab.type("Formula A", "grant and")
  tab.click("Undo")
  expect tab.value("Formula A") == first
}

test "an unknown name may be a slip, so it only becomes a signal if that's asked for" {
  tab = open_tab("/")
  enter(tab, "Formula A", "busy or not busy")
  expect tab.count(css(".signal")) == 2
  tab.click("Add busy")
  expect tab.count(css(".signal")) == 3 and track(tab, "A0") == "holds at ticks 0–23"
  enter(tab, "Formula A", "a or b or c or d or e or f")
  expect tab.has_text(css("#reading-0"), "A sketch can have up to 8 signals.")
}
