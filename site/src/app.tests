import test_tabs { css, open_tab }
import ./helpers { click_at, drag, enter, highlights, laptop, true_stretches }

with test_tabs

test "the example in README.md runs as shown" {
  tab = laptop()
  tab.click("New sketch")
  tab.click("Blank sketch")
  expect tab.texts(css(".stretch")) == ["false at ticks 0–23", "false at ticks 0–23"]
  click_at(tab, "Draw request", 2.5)
  drag(tab, "Draw grant", 7.5, 8.5)
  enter(tab, "Formula A", "always (request implies within 3 grant)")
  expect tab.texts(css(".requirement .verdict")) == ["fails at 0"]
  expect (highlights(tab, "request"), highlights(tab, "grant")) == ("tick 2", "ticks 2–5")
  expect tab.texts(css(".why button")) == [
    "always (request implies within 3 grant) fails at tick 0",
    "request implies within 3 grant fails at tick 2",
    "request is true at tick 2",
    "within 3 grant fails at tick 2",
    "grant is false at ticks 2–5",
  ]

  drag(tab, "Draw grant", 7.5, 5.5)
  expect true_stretches(tab, "grant") == "ticks 5–6"
  expect tab.texts(css(".requirement .verdict")) == ["undecided at 0"]
  tab.click("Repeat forever")
  expect tab.texts(css(".requirement .verdict")) == ["holds at 0"]
}

test "the first sketch fits a phone" {
  tab = open_tab("/")
  tab.resize(390, 800)
  expect not tab.overflows_horizontally(css("html"))
    and not tab.overflows_horizontally(css(".board-scroll"))
}

test "the longest trace fits a laptop" {
  tab = open_tab("/")
  tab.resize(1280, 800)
  enter(tab, "Trace length", "64")
  expect tab.is_visible("64 ticks") and not tab.overflows_horizontally(css(".board-scroll"))
}

test "random use never breaks the page" {
  set_time_limit(3m)
  open_tab("/").run_random_steps(80)
}

test "a nested part's label shows its whole interval" {
  tab = open_tab("/")
  enter(tab, "Formula A", "G (request -> X (grant -> F G[10,20] grant))")
  expect not tab.overflows_horizontally(css(".track-label"))
}

test "the longest labels are shown whole, at any depth and width" {
  tab = open_tab("/")
  enter(tab, "Name of grant", "sixteen_letters_")
  enter(tab, "Formula A", "throughout 998..999 ".repeat(12) + "sixteen_letters_")
  for width in [320, 390, 660, 1100, 1280, 1920] {
    tab.resize(width, 800)
    expect not tab.overflows_horizontally(css(".part .track-label, .operator"))
  }
}
