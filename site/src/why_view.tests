import test_tabs { css, open_tab }
import ./reading { highlights }

test "the explanation leads down to the signals, and a step can be followed" with test_tabs {
  tab = open_tab("/")
  expect tab.texts(css(".why h2")) == ["Why A fails at tick 0"]
  expect tab.texts(css(".why button")) == [
    "always (request implies within 5 grant) fails at tick 0",
    "request implies within 5 grant fails at tick 9",
    "request is true at tick 9",
    "within 5 grant fails at tick 9",
    "grant is false at ticks 9–14",
  ]

  tab.click("within 5 grant fails at tick 9")
  expect tab.texts(css(".why h2")) == ["Why this part of A fails at tick 9"]
  expect (highlights(tab, "request"), highlights(tab, "grant")) == ("", "ticks 9–14")
}
