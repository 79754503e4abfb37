import test_tabs { BrowserTab, css, open_tab, role }
import ./helpers { copy_link_of, enter, miss_a_save, saved_text, track }

with test_tabs

const first = "always (request implies within 5 grant)"
const unfinished = "always (request implies (request until"

fn asks_before_leaving(tab: BrowserTab) -> Bool {
  tab.reload()
  tab.browser_messages() == ["Leave site?"]
}

test "unfinished text outlasts a look at another sketch, and leaving asks until it's dropped" {
  leaves_from_until = each(false, true)
  tab = open_tab("/")
  tab.type("Formula A", unfinished)
  tab.click(role(:tab, "Until"))
  expect tab.value("Formula A") == "request until grant"
  if leaves_from_until {
    expect asks_before_leaving(tab)
    return
  }

  tab.click(role(:tab, "Deadline"))
  expect tab.value("Formula A") == unfinished
  expect track(tab, "A0") == "fails at ticks 0–9, undecided at ticks 10–23"
  tab.press_in("Formula A", "escape")
  expect tab.value("Formula A") == first
  expect not asks_before_leaving(tab)
}

test "unfinished text follows its requirement when one above it is removed, and brought back" {
  tab = open_tab("/")
  tab.type("Formula B", unfinished)
  tab.click("Remove requirement A")
  expect tab.count(css(".requirement")) == 1 and tab.value("Formula A") == unfinished
  tab.click("Undo")
  expect (tab.value("Formula A"), tab.value("Formula B")) == (first, unfinished)
}

test "text that a rename makes usable waits for Enter, or for the focus to leave its field" {
  typed = "always (request implies within 2 ack)"
  tab = open_tab("/")
  tab.type("Formula A", typed)
  enter(tab, "Name of grant", "ack")
  expect tab.value("Formula A") == typed
    and tab.has_text(css("#reading-0"), "Press Enter to use it")
  expect tab.texts(css("[data-part=A1] .failed")) == ["fails at tick 9"]
  tab.press_in("Formula A", each("enter", "tab"))
  expect track(tab, "A1")
    == "holds at ticks 0–1, fails at tick 2, holds at ticks 3–8, fails at tick 9, "
      + "holds at ticks 10–20, fails at tick 21, holds at ticks 22–23"
}

test "leaving asks about usable text that's still waiting, unless it says nothing new" {
  (typed, is_new) = each(("next ack", true), ("G(request -> F[0,5] ack)", false))
  tab = open_tab("/")
  tab.type("Formula A", typed)
  enter(tab, "Name of grant", "ack")
  tab.click(role(:tab, each("Deadline", "Until")))
  expect asks_before_leaving(tab) == is_new
}

test "a link uses the formula that's being typed, so leaving has nothing to ask about" {
  tab = open_tab("/")
  link = copy_link_of(tab)
  tab.click(role(:tab, "Until"))
  tab.type("Formula A", "next grant")
  tab.visit(link)
  expect tab.value("Title") == "Deadline"
  tab.click(role(:tab, "Until"))
  expect tab.value("Formula A") == "next grant" and tab.is_visible("A: next grant")
  expect not asks_before_leaving(tab)
}

test "a rename doesn't rewrite unfinished text, and undoing the rename drops it" {
  tab = open_tab("/")
  tab.type("Formula A", "grant or busy")
  enter(tab, "Name of grant", "ack")
  expect tab.value("Formula A") == "grant or busy" and tab.is_visible("Add grant, busy")
  tab.click("Undo")
  expect tab.value("Formula A") == first
}

test "unfinished text goes for good with its requirement or its sketch" {
  tab = open_tab("/")
  tab.type("Formula A", unfinished)
  tab.click(each("Remove requirement A", "Delete this sketch"))
  expect tab.value("Formula A") != unfinished
  tab.click("Undo")
  expect tab.value("Formula A") == first and not asks_before_leaving(tab)
}

test "of two requirements that are alike, each keeps just its own text" {
  (removed, left) = each(("B", "c and"), ("C", "b and"))
  tab = open_tab("/")
  tab.click("Try a variation of B")
  tab.type("Formula B", "b and")
  tab.type("Formula C", "c and")
  tab.click("Remove requirement {removed}")
  expect tab.value("Formula B") == left
}

test "unfinished text isn't saved, or put in a link" {
  tab = open_tab("/")
  tab.click("Add signal")
  tab.click("Copy link")
  before = (saved_text(tab), tab.copied())
  tab.type("Formula A", unfinished)
  for button in ["Undo", "Redo", "Copy link"] { tab.click(button) }
  expect (saved_text(tab), tab.copied()) == before
  expect tab.value("Formula A") == unfinished
}

test "typing goes on undisturbed while another tab removes what's above it" {
  (tab, other) = (open_tab("/"), open_tab("/"))
  tab.click(role(:tab, "Brackets"))
  tab.type("Formula B", unfinished)
  other.click("Delete this sketch")
  other.click("Remove requirement A")
  expect tab.value("Formula A") == unfinished and tab.is_focused("Formula A")
  enter(other, "Formula A", "grant")
  expect tab.value("Formula A") == "grant"
}

test "an edit that's given up for another tab's takes no unfinished text with it" {
  tab = open_tab("/")
  tab.click("Add signal")
  tab.type("Formula A", unfinished)
  miss_a_save(tab, "Deadline", "Theirs")
  tab.click("Remove requirement A")
  expect tab.has_text(css(".toast"), "Another tab") and tab.value("Formula A") == unfinished
}

test "a rename that's given up for another tab's edit keeps no text that the edit has outdated" {
  tab = open_tab("/")
  tab.click("Add signal")
  for field in ["Formula A", "Formula B"] { tab.type(field, unfinished) }
  miss_a_save(tab, "within 5", "within 4")
  enter(tab, "Name of grant", "ack")
  expect tab.value("Formula A") == "always (request implies within 4 grant)"
  expect tab.value("Formula B") == unfinished
}
