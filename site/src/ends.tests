// The condition `ends`, on the page.
import codec
import test_tabs { BrowserTab, css, open_tab, role }
import ./helpers {
  click_at, copy_link_of, drag, enter, highlights, laptop, repeat_from, set_saved_text, track,
  true_stretches,
}

with test_tabs

// In Until, request is true at ticks 0–3 and 6–9, and grant at 10–11, of 16 ticks.
fn in_until(a: Str) -> BrowserTab {
  tab = open_tab("/")
  tab.click(role(:tab, "Until"))
  enter(tab, "Formula A", a)
  tab
}

// Where a part holds. It has to fail at the rest.
fn holds_at(tab: BrowserTab, part: Str) -> Text {
  expect not track(tab, part).contains("undecided")
  tab.texts(css("[data-part={part}] .run.holds")).join(", ").replace("holds at ", "")
}

test "ends holds at just the last tick of each stretch, however short" {
  tab = in_until("ends request")
  expect holds_at(tab, "A0") == "tick 3, tick 9"
  tab.click(role(:tab, "Deadline"))
  enter(tab, "Formula A", "ends request")
  expect holds_at(tab, "A0") == "tick 2, tick 9, tick 21"
  enter(tab, "Formula A", "ends grant")
  expect holds_at(tab, "A0") == "tick 6, tick 17"
}

test "asking about ends highlights just the ticks that settle it" {
  tab = in_until("ends request")
  for (position, lit) in [(3.5, "ticks 3–4"), (1.5, "tick 2"), (5.5, "tick 5")] {
    click_at(tab, "A: ends request", position)
    expect (highlights(tab, "request"), highlights(tab, "grant")) == (lit, "")
  }
}

test "a deadline can count from the end of a request" {
  tab = in_until("always (ends request implies within 3 grant)")
  enter(tab, "Formula B", "always (request implies within 3 grant)")
  expect track(tab, "A0") == "fails at ticks 0–3, undecided at ticks 4–15"
  expect track(tab, "B0") == "fails at ticks 0–6, undecided at ticks 7–15"

  drag(tab, "Draw request", 4.5, 5.5)
  expect true_stretches(tab, "request") == "ticks 0–9"
  expect track(tab, "A0") == "undecided at ticks 0–15"
  expect track(tab, "B0") == "fails at ticks 0–6, undecided at ticks 7–15"

  repeat_from(tab, 12)
  expect track(tab, "A0") == "holds at ticks 0–15"
  expect track(tab, "B0") == "fails at ticks 0–6, holds at ticks 7–15"
}

test "a missed deadline is followed down to both ticks that end its request" {
  tab = laptop()
  tab.click(role(:tab, "Until"))
  enter(tab, "Formula A", "always (ends request implies within 3 grant)")
  expect (highlights(tab, "request"), highlights(tab, "grant")) == ("ticks 3–4", "ticks 3–6")
  expect tab.texts(css(".why button")) == [
    "always ((ends request) implies within 3 grant) fails at tick 0",
    "(ends request) implies within 3 grant fails at tick 3",
    "ends request holds at tick 3",
    "request is true at tick 3",
    "request is false at tick 4",
    "within 3 grant fails at tick 3",
    "grant is false at ticks 3–6",
  ]
}

test "ends covers as little as next does, and is unfinished alone" {
  tab = in_until("ends (request or grant)")
  enter(tab, "Formula B", "ends request or grant")
  expect (holds_at(tab, "A0"), holds_at(tab, "B0")) == ("tick 3, tick 11", "tick 3, ticks 9–11")
  expect tab.texts(css(".reading")) == [
    "It’s the last tick of a stretch where (request is true or grant is true).",
    "(it’s the last tick of a stretch where request is true) or grant is true.",
  ]

  enter(tab, "Formula A", "ends")
  expect tab.texts(css(".reading"))[0]
    == "Expected a signal or a condition at the end. The tracks still show the previous formula."
  expect tab.value("Formula A") == "ends" and holds_at(tab, "A0") == "tick 3, tick 11"
}

test "ends is judged on the examples, after a reload and in a link" {
  tab = in_until("eventually (ends request and next grant)")
  outcomes = tab.texts(css(".outcome"))
  expect (outcomes[0], outcomes[2]) == ("holds", "undecided not as intended")

  written = tab.value("Formula A")
  expect written == "eventually ((ends request) and next grant)"
  tab.reload()
  friend = open_tab(copy_link_of(tab), browser: "friend")
  for reader in [tab, friend] {
    expect reader.value("Formula A") == written and reader.texts(css(".outcome")) == outcomes
  }
}

test "the search tells the end of a request from the request" {
  tab = in_until("ends request")
  enter(tab, "Formula B", "request")
  tab.click("Find a trace that tells A and B apart")
  expect tab.texts(css(".requirement .verdict")) == ["fails at 0", "holds at 0"]
  expect tab.is_visible("2 ticks") and true_stretches(tab, "request") == "ticks 0–1"
}

// As it was saved before there was such a condition.
const old_sketch =
  `{"title":"Old","requirements":["ends until grant","always (grant implies not ends)"],`
    + `"trace":{"length":4,"signals":[["ends","##"],["grant","..#"]]},"examples":[{"name":"Kept",`
    + `"intended":"failed","trace":{"length":1,"signals":[["ends","#"],["grant","#"]]}}]}`

fn with_old_sketch() -> BrowserTab {
  if each(false, true) { return open_tab("/#{codec.base64_url(old_sketch)}") }
  tab = open_tab("/")
  set_saved_text(tab, `{"open":0,"sketches":[` + old_sketch + "]}")
  tab.reload()
  tab
}

test "a saved sketch or a link with a signal called ends opens as it did" {
  tab = with_old_sketch()
  expect tab.value("Formula A") == "ends until grant"
  expect track(tab, "A0") == "holds at ticks 0–2, fails at tick 3"
  expect track(tab, "B0") == "undecided at ticks 0–3"
  expect (highlights(tab, "ends"), highlights(tab, "grant")) == ("ticks 0–1", "tick 2")
  expect tab.texts(css(".outcome")) == ["holds not as intended", "fails"]
}

test "a signal called ends can still be used, even under the condition, and renamed" {
  tab = with_old_sketch()
  enter(tab, "Formula A", "ends ends")
  tab.reload()
  expect track(tab, "A0") == "fails at tick 0, holds at tick 1, fails at ticks 2–3"
  enter(tab, "Name of ends", "busy")
  expect tab.value("Formula A") == "ends busy"
  expect tab.value("Formula B") == "always (grant implies not busy)"
}
