import test_tabs { BrowserTab, open_tab, role, wait }
import ./helpers { enter, link_to_l, saved_text, set_saved_text }
import ./rules/samples { samples }

with test_tabs

fn saved_titles(tab: BrowserTab) -> List<Text> {
  tab.reload()
  tab.texts(role(:tab))
}

// A crash's last save comes back like that, and so does one that another tab made at the same time.
test "a link's sketch outlasts a save that was made without knowing of it, whenever that comes" {
  set_time_limit(3m)
  (was_heard_late, delay) = each((false, 0s), (true, 0s), (true, 200ms), (true, 30s))
  author = open_tab("/", browser: "author")
  if each(false, true) {
    author.visit(link_to_l)
    author.click(role(:tab, "Deadline"))
  }

  enter(author, "Title", "Mine")
  theirs = saved_text(author)

  tab = open_tab("/")
  if not was_heard_late { set_saved_text(tab, theirs, is_heard: false) }
  tab.visit(link_to_l)
  wait(delay)
  if was_heard_late { set_saved_text(tab, theirs) }
  expect tab.value("Title") == "L"
  expect saved_titles(tab) == ["Mine"] + samples()[1..].map(sample => sample.title) + ["L"]
}

test "a link's sketch isn't brought back once it's been changed or removed on purpose" {
  set_time_limit(3m)
  (other, tab) = (open_tab("/"), open_tab(link_to_l))
  editor = each(tab, other)
  editor.click(role(:tab, "L"))
  is_renamed = each(false, true)
  if is_renamed { enter(editor, "Title", "M") } else { editor.click("Delete this sketch") }
  other.click("Add signal")
  wanted = samples().map(sample => sample.title) + if is_renamed { ["M"] } else { [] }
  expect tab.texts(role(:tab)) == wanted and saved_titles(other) == wanted
}

test "Undo takes a link's sketch away again" {
  tab = open_tab(link_to_l)
  tab.click("Undo")
  expect tab.count(role(:tab)) == 6 and saved_titles(tab).size == 6
}

test "a link opens while storage is full, and is saved once there's room" {
  tab = open_tab("/")
  tab.set_storage_full(true)
  tab.visit(link_to_l)
  expect tab.value("Title") == "L"
  tab.set_storage_full(false)
  tab.click("Add signal")
  expect saved_titles(tab)[6..] == ["L"]
}

test "after a minute, a link leaves nothing in storage but its sketch" {
  tab = open_tab(link_to_l)
  expect (saved_text(tab) else "").contains("receipts")
  wait(61s)
  tab.click("Delete this sketch")
  expect tab.count(role(:tab)) == 6
  expect not (saved_text(tab) else panic("not saved")).contains("receipts")
}
