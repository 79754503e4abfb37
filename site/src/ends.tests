import codec
import test_tabs { BrowserTab, css, open_tab }
import ./reading { enter, highlights, track }

with test_tabs

// As it was saved before there was such a condition.
const old_sketch =
  `{"title":"Old","requirements":["ends until grant","always (grant implies not ends)"],`
    + `"trace":{"length":4,"signals":[["ends","##"],["grant","..#"]]},"examples":[{"name":"Kept",`
    + `"intended":"failed","trace":{"length":1,"signals":[["ends","#"],["grant","#"]]}}]}`

fn with_old_sketch() -> BrowserTab {
  if each(false, true) { return open_tab("/#{codec.base64_url(old_sketch)}") }
  tab = open_tab("/")
  tab.store(:unsent, "notebook", `{"open":0,"sketches":[` + old_sketch + "]}")
  tab.reload()
  tab
}

test "a saved sketch or a link with a signal called ends opens as it did" {
  tab = with_old_sketch()
  expect tab.value("Formula A") == "ends until grant"
  expect track(tab, "A0") == "holds at ticks 0–2, fails at tick 3"
  expect track(tab, "B0") == "undecided at ticks 0–3"
  expect (highlights(tab, "ends"), highlights(tab, "grant")) == ("ticks 0–1", "tick 2")
  expect tab.texts(css(".outcome")) == ["holds not as intended", "fails"]
}

test "a signal called ends can still be used, even under the condition, and renamed" {
  tab = with_old_sketch()
  enter(tab, "Formula A", "ends ends")
  tab.reload()
  expect track(tab, "A0") == "fails at tick 0, holds at tick 1, fails at ticks 2–3"
  enter(tab, "Name of ends", "busy")
  expect tab.value("Formula A") == "ends busy"
  expect tab.value("Formula B") == "always (grant implies not busy)"
}
