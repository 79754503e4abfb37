import test_tabs { css, open_tab }

with test_tabs

test "there are from one to four requirements" {
  tab = open_tab("/")
  tab.click("Try a variation of A")
  tab.click("Try a variation of B")
  expect tab.value("Formula C") == "always (request implies within 5 grant)"
  expect tab.is_disabled("Try a variation of A")
  for _ in 0..3 { tab.click("Remove requirement A") }
  expect tab.value("Formula A") == "always (request implies eventually grant)"
  expect tab.is_disabled("Remove requirement A")
}

test "a requirement's parts can be folded away" {
  tab = open_tab("/")
  tab.click("Hide the parts of A")
  expect tab.count(css("[data-part^=A]")) == 1
  tab.click("Show the parts of A")
  expect tab.count(css("[data-part^=A]")) == 5
}

test "removing a requirement leaves the focus on the button of the one that takes its letter" {
  tab = open_tab("/")
  tab.click("Try a variation of A")
  tab.press_in("Remove requirement A", "enter")
  expect tab.count(css(".requirement")) == 2 and tab.is_focused("Remove requirement A")
  tab.press("enter")
  expect tab.count(css(".requirement")) == 1
  tab.press("ctrl+z")
  expect tab.count(css(".requirement")) == 2
}
