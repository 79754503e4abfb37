import test_tabs { css, open_tab }
import ./helpers { enter }

with test_tabs

test "the first sketch fits a phone" {
  tab = open_tab("/")
  tab.resize(390, 800)
  expect not tab.overflows_horizontally(css("html"))
    and not tab.overflows_horizontally(css(".board-scroll"))
}

test "the longest trace fits a laptop" {
  tab = open_tab("/")
  tab.resize(1280, 800)
  enter(tab, "Trace length", "64")
  expect tab.is_visible("64 ticks") and not tab.overflows_horizontally(css(".board-scroll"))
}

test "random use never breaks the page" {
  set_time_limit(3m)
  open_tab("/").run_random_steps(80)
}

test "a nested part's label shows its whole interval" {
  tab = open_tab("/")
  enter(tab, "Formula A", "G (request -> X (grant -> F G[10,20] grant))")
  expect not tab.overflows_horizontally(css(".track-label"))
}

test "the longest labels are shown whole, at any depth and width" {
  tab = open_tab("/")
  enter(tab, "Name of grant", "sixteen_letters_")
  enter(tab, "Formula A", "throughout 998..999 ".repeat(12) + "sixteen_letters_")
  for width in [320, 390, 660, 1100, 1280, 1920] {
    tab.resize(width, 800)
    expect not tab.overflows_horizontally(css(".part .track-label, .operator"))
  }
}
