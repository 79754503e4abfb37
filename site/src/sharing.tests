import test_tabs { BrowserTab, css, open_tab, role, wait }
import ./reading { enter, text_fields }
import ./rules/samples { samples }

with test_tabs

test "a link adds its sketch to someone else's, and only once" {
  tab = open_tab("/")
  enter(tab, "Formula A", "request until grant")
  link = copy_link_of(tab)

  friend = open_tab(link, browser: "friend")
  friend.reload()
  friend.visit(link)
  expect friend.count(role(:tab)) == 7 and friend.value("Formula A") == "request until grant"
  expect friend.is_visible("Open One tick late")
}

test "a broken link is reported, and changes nothing" {
  tab = open_tab("/#eyJ0aXRs")
  expect tab.has_text(css(".toast"), "That link doesn’t hold a sketch.")
    and tab.count(role(:tab)) == 6
}

test "opening a link leaves the page at its own address, so a reload and the next link work" {
  home = each("/sketchpad", "/index.html?from=mail")
  tab = open_tab(home)
  tab.click("Copy link")
  link = tab.copied() else panic("no link")

  friend = open_tab("{home}#{link.cut('#').1 else ""}")
  friend.click("Copy link")
  expect friend.address() == home and friend.copied() == link
}

// A sketch called "L", with one signal, a.
const link_to_l = "/#eyJ0aXRsZSI6ICJMIiwgInRyYWNlIjogeyJsZW5ndGgiOiAzLCAic2lnbmFscyI6IFtbImEiLCAiIyJdXX0sICJyZXF1aXJlbWVudHMiOiBbImEiXX0"

test "a note that's being typed when a link opens goes to its own sketch" {
  tab = open_tab("/")
  tab.type("Note", "My own words")
  tab.visit(link_to_l)
  expect (tab.value("Title"), tab.value("Note")) == ("L", "")
  tab.click(role(:tab, "Deadline"))
  expect tab.value("Note") == "My own words"
  tab.reload()
  expect tab.value("Note") == "My own words"
}

test "a signal's name that's being typed when a link opens renames just that signal" {
  tab = open_tab("/")
  tab.type("Name of grant", "ack")
  tab.visit(link_to_l)
  expect tab.value(css(".signal input")) == "a"
  tab.click(role(:tab, "Deadline"))
  expect tab.value("Formula A") == "always (request implies within 5 ack)"
}

fn copy_link_of(tab: BrowserTab) -> Text {
  tab.click("Copy link")
  "/#{(tab.copied() else "").cut('#').1 else panic("no link")}"
}

// All that's shown of the open sketch, and then of the first.
fn open_and_first(tab: BrowserTab) -> List<Text> {
  open = tab.screen()
  tab.click(css("[role=tab]:first-child"))
  [open, tab.screen()]
}

test "a link does the same whether or not the field that's being typed in was left first" {
  set_time_limit(5m)
  author = open_tab("/", browser: "author")
  own = copy_link_of(author)
  author.click(role(:tab, "Until"))
  links = [link_to_l, copy_link_of(author), own]
  shift = each(0..links.size)

  (hasty, careful) = (open_tab("/", browser: "hasty"), open_tab("/", browser: "careful"))

  // From the bottom up, so that the formulas are typed before their signals are renamed.
  for i, field in reverse text_fields(hasty) {
    typed = if field.starts_with("Formula") { "X ".repeat(i) + "grant" } else { "mine{i}" }
    for tab in [hasty, careful] { tab.type(field, typed) }
    careful.press("tab")
    for tab in [hasty, careful] { tab.visit(links[(i + shift) % links.size]) }
    expect (field, open_and_first(hasty)) == (field, open_and_first(careful))
  }
}

test "a formula that can't be used yet is still there after a link" {
  tab = open_tab("/")
  tab.type("Formula A", "always (")
  tab.visit(link_to_l)
  expect tab.value("Formula A") == "a"
  tab.click(role(:tab, "Deadline"))
  expect tab.value("Formula A") == "always ("
}

fn saved_titles(tab: BrowserTab) -> List<Text> {
  tab.reload()
  tab.texts(role(:tab))
}

// A crash's last save comes back like that, and so does one that another tab made at the same time.
test "a link's sketch outlasts a save that was made without knowing of it, whenever that comes" {
  set_time_limit(3m)
  (was_heard_late, delay) = each((false, 0s), (true, 0s), (true, 200ms), (true, 30s))
  author = open_tab("/", browser: "author")
  if each(false, true) {
    author.visit(link_to_l)
    author.click(role(:tab, "Deadline"))
  }

  enter(author, "Title", "Mine")
  theirs = author.stored(:unsent, "notebook")

  tab = open_tab("/")
  if not was_heard_late { tab.store(:unsent, "notebook", theirs, is_heard: false) }
  tab.visit(link_to_l)
  wait(delay)
  if was_heard_late { tab.store(:unsent, "notebook", theirs) }
  expect tab.value("Title") == "L"
  expect saved_titles(tab) == ["Mine"] + samples()[1..].map(sample => sample.title) + ["L"]
}

test "a link's sketch isn't brought back once it's been changed or removed on purpose" {
  set_time_limit(3m)
  (other, tab) = (open_tab("/"), open_tab(link_to_l))
  editor = each(tab, other)
  editor.click(role(:tab, "L"))
  is_renamed = each(false, true)
  if is_renamed { enter(editor, "Title", "M") } else { editor.click("Delete this sketch") }
  other.click("Add signal")
  wanted = samples().map(sample => sample.title) + if is_renamed { ["M"] } else { [] }
  expect tab.texts(role(:tab)) == wanted and saved_titles(other) == wanted
}

test "Undo takes a link's sketch away again" {
  tab = open_tab(link_to_l)
  tab.click("Undo")
  expect tab.count(role(:tab)) == 6 and saved_titles(tab).size == 6
}

test "a link opens while storage is full, and is saved once there's room" {
  tab = open_tab("/")
  tab.set_storage_full(true)
  tab.visit(link_to_l)
  expect tab.value("Title") == "L"
  tab.set_storage_full(false)
  tab.click("Add signal")
  expect saved_titles(tab)[6..] == ["L"]
}

test "after a minute, a link leaves nothing in storage but its sketch" {
  tab = open_tab(link_to_l)
  expect (tab.stored(:unsent, "notebook") else "").contains("receipts")
  wait(61s)
  tab.click("Delete this sketch")
  expect tab.count(role(:tab)) == 6
  expect not (tab.stored(:unsent, "notebook") else panic("not saved")).contains("receipts")
}
