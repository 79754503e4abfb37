import test_tabs { css, open_tab }
import ./reading { enter }

with test_tabs

test "the first sketch fits a phone" {
  tab = open_tab("/")
  tab.resize(390, 800)
  expect not tab.overflows_horizontally(css("html"))
    and not tab.overflows_horizontally(css(".board-scroll"))
}

test "the longest trace fits a laptop" {
  tab = open_tab("/")
  tab.resize(1280, 800)
  enter(tab, "Trace length", "64")
  expect tab.is_visible("64 ticks") and not tab.overflows_horizontally(css(".board-scroll"))
}

test "random use never breaks the page" {
  set_time_limit(3m)
  open_tab("/").run_random_steps(80)
}

test "a nested part's label shows its whole interval" {
  tab = open_tab("/")
  enter(tab, "Formula A", "G (request -> X (grant -> F G[10,20] grant))")
  expect not tab.overflows_horizontally(css(".track-label"))
}
