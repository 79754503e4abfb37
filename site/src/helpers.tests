// What the page's tests share. They read the board back, work it, and reach its links and storage.
import test_tabs { BrowserTab, css, open_tab }

pub fn laptop(browser: Str = "tab") -> BrowserTab {
  tab = open_tab("/", browser: browser)
  tab.resize(1366, 768)
  tab
}

// A part is named by its requirement's letter and its row, as in "A0".
pub fn track(tab: BrowserTab, part: Str) -> Text {
  tab.texts(css("[data-part={part}] .run")).join(", ")
}

pub fn true_stretches(tab: BrowserTab, signal: Str) -> Text {
  tab.texts(css("[data-signal={signal}] .high")).join(", ").replace("true at ", "")
}

pub fn highlights(tab: BrowserTab, signal: Str) -> Text {
  tab.texts(css("[data-signal={signal}] .highlight, [data-signal={signal}] .needed")).join(", ")
}

// Moves the pointer to `position` ticks along a lane, so 2.5 is the middle of tick 2.
pub fn point(tab: BrowserTab, lane: Str, position: F64) {
  last_tick = (tab.attribute(lane, "aria-valuemax") else "").to_int() else panic("not a lane")
  box = tab.bounding_box(lane)
  tab.point_at(lane, position / F64(last_tick + 1) * box.width, box.height / 2.0)
}

pub fn drag(tab: BrowserTab, lane: Str, from: F64, to: F64) {
  point(tab, lane, from)
  tab.pointer_down()
  point(tab, lane, to)
  tab.pointer_up()
}

pub fn click_at(tab: BrowserTab, lane: Str, position: F64) { drag(tab, lane, position, position) }

pub fn enter(tab: BrowserTab, field: Str, text: Str) {
  tab.type(field, text)
  tab.press("enter")
}

pub fn loop_start(tab: BrowserTab) -> Int? {
  if not tab.is_checked("Repeat forever") { return none }
  (try tab.attribute("Loop start", "aria-valuenow")).to_int()
}

// Switches the loop on if it's off, and drags its marker.
pub fn repeat_from(tab: BrowserTab, start: Int) {
  if loop_start(tab) is none { tab.click("Repeat forever") }
  drag(tab, "Loop start", F64(loop_start(tab) else panic("no loop")) + 0.5, F64(start) + 0.5)
}

// The fields are found on the page, so one that's added later is tried too.
pub fn text_fields(tab: BrowserTab) -> List<Text> {
  selector = ":is(textarea, input:not([type=range], [type=checkbox]))"
  labels = tab.screen().split('<').list()[1..].map(field => Text(field.cut(':').0))
  found = labels.filter(label => tab.count(css("{selector}[aria-label='{label}']")) == 1)
  expect found.size == tab.count(css(selector)) and found.has("Note")
  found
}

// A sketch called "L", with one signal, a.
pub const link_to_l = "/#eyJ0aXRsZSI6ICJMIiwgInRyYWNlIjogeyJsZW5ndGgiOiAzLCAic2lnbmFscyI6IFtbImEiLCAiIyJdXX0sICJyZXF1aXJlbWVudHMiOiBbImEiXX0"

// The link that the tab has copied, as an address that a test can open.
pub fn copied_link(tab: BrowserTab) -> Text {
  "/#{(tab.copied() else "").cut('#').1 else panic("no link")}"
}

pub fn copy_link_of(tab: BrowserTab) -> Text {
  tab.click("Copy link")
  copied_link(tab)
}

pub fn saved_text(tab: BrowserTab) -> Text? { tab.stored(:unsent, "notebook") }

// The page takes this for another tab's save.
pub fn set_saved_text(tab: BrowserTab, text: Str?, is_heard: Bool = true) {
  tab.store(:unsent, "notebook", text, is_heard: is_heard)
}

// Has the tab miss another's save, which changed `from` to `to` in the saved text.
pub fn miss_a_save(tab: BrowserTab, from: Str, to: Str) {
  theirs = (saved_text(tab) else panic("nothing is saved")).replace(from, to)
  set_saved_text(tab, theirs, is_heard: false)
}
