import test_tabs { css, open_tab, role }
import ./reading { enter }

with test_tabs

test "a link adds its sketch to someone else's, and only once" {
  tab = open_tab("/")
  enter(tab, "Formula A", "request until grant")
  tab.click("Copy link")
  link = "/#{(tab.copied() else "").cut('#').1 else panic("no link")}"

  friend = open_tab(link, browser: "friend")
  friend.reload()
  friend.visit(link)
  expect friend.count(role(:tab)) == 7 and friend.value("Formula A") == "request until grant"
  expect friend.is_visible("Open One tick late")
}

test "a broken link is reported, and changes nothing" {
  tab = open_tab("/#eyJ0aXRs")
  expect tab.has_text(css(".toast"), "That link doesn’t hold a sketch.")
    and tab.count(role(:tab)) == 6
}

test "opening a link leaves the page at its own address, so a reload and the next link work" {
  home = each("/sketchpad", "/index.html?from=mail")
  tab = open_tab(home)
  tab.click("Copy link")
  link = tab.copied() else panic("no link")

  friend = open_tab("{home}#{link.cut('#').1 else ""}")
  friend.click("Copy link")
  expect friend.address() == home and friend.copied() == link
}
