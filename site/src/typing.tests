// Clicking, dragging and leaving the page while a field still holds what was typed.
import test_tabs { BrowserTab, css, open_tab, role, wait }
import ./helpers {
  click_at, copied_link, drag, enter, laptop, loop_start, set_saved_text, text_fields, track,
  true_stretches,
}

with test_tabs

const longer = "always (ends request implies within 3 grant)"
const longer_track = "A: always ((ends request) implies within 3 grant)"

// The pointer stays where it was aimed, whatever the page does meanwhile.
fn press_and_release(tab: BrowserTab, target: Str) {
  tab.hover(target)
  tab.pointer_down()
  wait(100ms)
  tab.pointer_up()
}

test "one click uses a typed formula, and then keeps the trace" {
  tab = laptop()
  tab.type("Formula A", longer)
  press_and_release(tab, "Keep this trace")
  expect tab.is_visible(longer_track) and tab.count(css(".thumbnail")) == 3
  expect tab.value("Name of example 3") == "Example 3"
}

test "one click uses a typed formula, and then removes the other requirement" {
  tab = laptop()
  tab.type("Formula A", longer)
  press_and_release(tab, "Remove requirement B")
  expect tab.is_visible(longer_track) and tab.count(css(".requirement")) == 1
}

test "one click uses a typed formula, and then deletes just the example that was aimed at" {
  tab = laptop()
  tab.type("Formula A", "grant")
  press_and_release(tab, "Delete Just in time")
  expect tab.count(css("[data-part^=A]")) == 1 and tab.count(css(".thumbnail")) == 1
  expect tab.value("Name of example 1") == "One tick late"
}

test "one click uses a typed formula, and then searches with it" {
  tab = laptop()
  tab.type("Formula B", "always (request implies within 5 grant)")
  press_and_release(tab, "Find a trace that tells A and B apart")
  expect tab.has_text(css(".toast"), "A and B agreed")
  expect true_stretches(tab, "grant") == "ticks 5–6, ticks 16–17"
}

test "one click uses a typed formula, and then copies a link that has it" {
  tab = laptop()
  tab.type("Formula A", "next grant")
  press_and_release(tab, "Copy link")
  friend = open_tab(copied_link(tab), browser: "friend")
  expect friend.value("Formula A") == "next grant"
}

test "a press that's dragged away uses the formula, and does nothing else" {
  tab = laptop()
  tab.type("Formula A", longer)
  tab.hover("Remove requirement B")
  tab.pointer_down()
  tab.point_at("Add signal", 20.0, 10.0)
  tab.pointer_up()
  expect tab.is_visible(longer_track)
  expect tab.count(css(".requirement")) == 2 and tab.count(css(".signal")) == 2
}

// The labels that each name one control on the page, apart from those that are disabled.
fn controls(tab: BrowserTab) -> List<Text> {
  var labels = List<Text>()
  for (opening, closing) in [("[", "]"), ("<", ": \"")] {
    for piece in tab.screen().split_text(opening).list()[1..] {
      labels.push(piece.cut_text(closing).0.replace(", on", ""))
    }
  }

  labels.filter(label => tab.count(label) == 1 and tab.is_enabled(label))
}

// What a click on the control comes to, and then what one Undo leaves of that.
fn outcome(tab: BrowserTab, control: Str, by_finger: Bool) -> List<Text> {
  if by_finger { tab.tap(control) } else { press_and_release(tab, control) }
  clicked = tab.screen()
  for _ in 0..2 { tab.press("escape") }
  if tab.is_enabled("Undo") { tab.click("Undo") }
  [clicked, tab.screen()]
}

fn start_typing(tab: BrowserTab, field: Str, text: Str) {
  set_saved_text(tab, none)
  tab.reload()
  tab.type(field, text)
}

test "a click on any control does the same, whether or not Enter was pressed first" {
  set_time_limit(10m)

  // The first moves everything below it, so it's tried with every control, and the rest with some.
  (field, text, stride, by_finger) = each(
    ("Formula A", "grant", 1, false),
    ("Formula A", "X X X X X X grant", 4, true),
    ("Title", "A much longer title", 5, false),
    ("Name of grant", "acknowledgement", 3, false),
  )

  (hasty, careful) = (laptop("hasty"), laptop("careful"))
  before = controls(careful)
  enter(careful, field, text)

  // A new formula's tracks aren't the old one's, even where they have the same label.
  lasting =
    controls(careful).filter(it => before.has(it) and it != field and not it.starts_with("A: "))
  expect lasting.size > 30
  for i in 0..lasting.size by stride {
    for tab in [hasty, careful] { start_typing(tab, field, text) }
    careful.press("enter")
    control = lasting[i]
    expect (control, outcome(hasty, control, by_finger))
      == (control, outcome(careful, control, by_finger))
  }
}

test "a drag that begins while a signal's name is being typed isn't lost" {
  (control, line) = each(("Draw request", "true at tick 12"), ("Trace length", "33 ticks"))
  tab = laptop()
  tab.type("Name of grant", "ack")
  press_and_release(tab, control)
  expect tab.is_visible("Draw ack") and tab.screen().contains(line)
}

test "a drag of the loop's marker uses a typed name first, and is its own step for Undo" {
  tab = laptop()
  tab.click("Repeat forever")
  tab.type("Name of grant", "ack")
  drag(tab, "Loop start", 23.5, 16.5)
  expect tab.is_visible("Draw ack") and loop_start(tab) == 16
  expect track(tab, "A0") == "fails at ticks 0–9, holds at ticks 10–23"
  tab.click("Undo")
  expect tab.is_visible("Draw ack") and loop_start(tab) == 23
}

test "a part's button or a step of the explanation is for the part that it named" {
  tab = laptop()
  tab.type("Formula A", longer)
  if each(true, false) {
    press_and_release(tab, css("[data-part=A3] .operator"))
    expect tab.is_visible(role(:dialog, "Change within 3"))
  } else {
    press_and_release(tab, "within 5 grant fails at tick 9")
    expect tab.texts(css(".why button"))[0] == "within 3 grant fails at tick 9"
  }
}

test "a step of the explanation uses a typed formula, even if its own click removes it" {
  tab = laptop()
  enter(tab, "Formula A", "ends grant")
  click_at(tab, "A: ends grant", 6.5)
  tab.type("Formula B", "next grant")
  press_and_release(tab, css(".why li:last-child strong"))
  expect tab.is_visible("B: next grant") and tab.is_visible("Why this part of A is false at tick 7")
}

test "a tap that draws does nothing else, though the page scrolls under the finger" {
  tab = laptop()
  enter(tab, "Formula A", "X ".repeat(20) + "grant")
  tab.type("Formula A", "grant")
  tab.scroll_by("Formula A", 0.0, 2000.0)
  tab.tap("Draw request")
  expect tab.count(css("[data-part^=A]")) == 1
  expect true_stretches(tab, "request") == "tick 2, tick 9, tick 12, tick 21"
}

test "a note that's still being typed outlasts a reload" {
  tab = open_tab("/")
  tab.type("Note", "Every request is answered in time")
  tab.reload()
  expect tab.value("Note") == "Every request is answered in time"
}

test "what's being typed in any text field is saved when the page is left or hidden" {
  set_time_limit(3m)
  is_hidden = each(false, true)
  (tab, reader) = (open_tab("/"), open_tab("/"))

  // From the bottom up, so that the formulas are typed before their signals are renamed.
  for i, field in reverse text_fields(tab) {
    typed = if field.starts_with("Formula") { "within {i} grant" } else { "mine{i}" }
    tab.type(field, typed)
    if is_hidden { tab.hide() } else { tab.reload() }
    expect reader.screen().contains(": \"{typed}\">")
    if is_hidden {
      tab.show()
      expect tab.value(css(":focus")) == typed
    }
  }

  expect tab.browser_messages().is_empty()
}
