import test_tabs { BrowserTab, css, open_tab, role }
import ./helpers { copy_link_of, enter, link_to_l, text_fields }

with test_tabs

test "a link adds its sketch to someone else's, and only once" {
  tab = open_tab("/")
  enter(tab, "Formula A", "request until grant")
  link = copy_link_of(tab)

  friend = open_tab(link, browser: "friend")
  friend.reload()
  friend.visit(link)
  expect friend.count(role(:tab)) == 7 and friend.value("Formula A") == "request until grant"
  expect friend.is_visible("Open One tick late")
}

test "a broken link is reported, and changes nothing" {
  tab = open_tab("/#eyJ0aXRs")
  expect tab.has_text(css(".toast"), "That link doesn’t hold a sketch.")
    and tab.count(role(:tab)) == 6
}

test "opening a link leaves the page at its own address, so a reload and the next link work" {
  home = each("/sketchpad", "/index.html?from=mail")
  tab = open_tab(home)
  tab.click("Copy link")
  link = tab.copied() else panic("no link")

  friend = open_tab("{home}#{link.cut('#').1 else ""}")
  friend.click("Copy link")
  expect friend.address() == home and friend.copied() == link
}

test "a note that's being typed when a link opens goes to its own sketch" {
  tab = open_tab("/")
  tab.type("Note", "My own words")
  tab.visit(link_to_l)
  expect (tab.value("Title"), tab.value("Note")) == ("L", "")
  tab.click(role(:tab, "Deadline"))
  expect tab.value("Note") == "My own words"
  tab.reload()
  expect tab.value("Note") == "My own words"
}

test "a signal's name that's being typed when a link opens renames just that signal" {
  tab = open_tab("/")
  tab.type("Name of grant", "ack")
  tab.visit(link_to_l)
  expect tab.value(css(".signal input")) == "a"
  tab.click(role(:tab, "Deadline"))
  expect tab.value("Formula A") == "always (request implies within 5 ack)"
}

// All that's shown of the open sketch, and then of the first.
fn open_and_first(tab: BrowserTab) -> List<Text> {
  open = tab.screen()
  tab.click(css("[role=tab]:first-child"))
  [open, tab.screen()]
}

test "a link does the same whether or not the field that's being typed in was left first" {
  set_time_limit(5m)
  author = open_tab("/", browser: "author")
  own = copy_link_of(author)
  author.click(role(:tab, "Until"))
  links = [link_to_l, copy_link_of(author), own]
  shift = each(0..links.size)

  (hasty, careful) = (open_tab("/", browser: "hasty"), open_tab("/", browser: "careful"))

  // From the bottom up, so that the formulas are typed before their signals are renamed.
  for i, field in reverse text_fields(hasty) {
    typed = if field.starts_with("Formula") { "X ".repeat(i) + "grant" } else { "mine{i}" }
    for tab in [hasty, careful] { tab.type(field, typed) }
    careful.press("tab")
    for tab in [hasty, careful] { tab.visit(links[(i + shift) % links.size]) }
    expect (field, open_and_first(hasty)) == (field, open_and_first(careful))
  }
}

test "a formula that can't be used yet is still there after a link" {
  tab = open_tab("/")
  tab.type("Formula A", "always (")
  tab.visit(link_to_l)
  expect tab.value("Formula A") == "a"
  tab.click(role(:tab, "Deadline"))
  expect tab.value("Formula A") == "always ("
}
