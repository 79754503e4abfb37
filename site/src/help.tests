import test_tabs { css, open_tab }
import ./rules/parser { parse }

with test_tabs

test "the help explains loops" {
  tab = open_tab("/")
  tab.click("Help")
  expect tab.has_text(css(".help"), "the last tick is followed by the loop’s start")
}

test "the help explains ends, and counts it among those that bind tightest" {
  tab = open_tab("/")
  tab.click("Help")
  expect tab.has_text(css(".help"), "p holds now and fails one tick from now")
  expect tab.has_text(css(".help"), "The first seven bind tightest")
  expect tab.texts(css(".terms code:first-child"))[4..8]
    == ["next p", "ends p", "not p", "p until q"]
}

test "each condition's symbols in the help are read as its words" {
  tab = open_tab("/")
  tab.press("?")
  expect tab.texts(css(".terms code:only-child")) == ["ends p"]
  spellings = tab.texts(css(".terms code:not(:only-child)"))
  expect spellings.size == 22
  for pair in spellings.chunks(2) { expect parse(pair[0]) == parse(pair[1]) }
  tab.click("Close")
  expect tab.count(css(".terms code")) == 0
}
