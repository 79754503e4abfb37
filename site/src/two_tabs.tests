// Works the page at random, from two tabs, beside a plain model in which each requirement has a
// serial number. There are few formulas, so that requirements and whole sketches are often alike.
import json
import random
import test_tabs { BrowserTab, css, open_tab }
import ./helpers { enter, set_saved_text }
import ./rules/notebook { Notebook }
import ./rules/samples { blank }
import ./rules/saved { SavedNotebook }
import ./rules/sketch { letter }

with test_tabs

data Row { serial: Int, operator: Text = "eventually" }
data Sheet { serial: Int, rows: List<Row>, signal: Text = "grant" }

data Model {
  sheets: List<Sheet> = [],
  earlier: List<List<Sheet>> = [],
  later: List<List<Sheet>> = [],
  last_serial: Int = 0,
  unfinished: Map<Int, Text> = Map(),
}

// Where someone is in the open sketch. Each formula has two parts, of which the whole is part 0.
data Bookmark {
  sheet: Sheet,
  explained: Int = 0,
  part: Int = 0,
  tick: Int = 0,
  folded: List<Int> = [],
}

type Edit = retype | pick | rename | vary | remove | add_sketch | delete_sketch

fn Sheet.formulas(self) -> List<Text> { @rows.map(row => "{row.operator} {@signal}") }

fn formula_of(sheets: [Sheet], serial: Int) -> Text? {
  sheet = try sheets.first_where(it => it.rows.any(row => row.serial == serial))
  sheet.formulas()[try sheet.rows.find_where(row => row.serial == serial)]
}

fn Model.new_serial(edit self) -> Int {
  @last_serial += 1
  @last_serial
}

fn Model.add_sheet(edit self) {
  row = Row { serial: @new_serial() }
  @sheets.push(Sheet { serial: row.serial, rows: [row] })
}

fn Model.drop_text_of_changed(edit self, before: [Sheet]) {
  now = copy @sheets
  @unfinished.retain((serial, _) => formula_of(now, serial) == formula_of(before, serial))
}

// The places of the neighbors that look just like the one at `removed`, once that has gone.
fn twins_of<T: Equal>(looks: [T], removed: Int) -> List<Int> {
  var twins = List<Int>()
  for at in 0..looks.size - 1 {
    between = looks[min(at, removed)..=max(at + 1, removed)]
    if between.all(look => look == looks[removed]) { twins.push(at) }
  }

  twins
}

fn sketch_tab(index: Int) -> Text { css("[role=tab]:nth-child({index + 1})") }

fn Model.open_in(self, tab: BrowserTab) -> Int {
  for index in 0..@sheets.size {
    if tab.attribute(sketch_tab(index), "aria-selected") == "true" { return index }
  }

  panic("no sketch is open")
}

fn Model.make_edit(edit self, edit rng: random.Rng, tab: BrowserTab, is_other_tab: Bool) {
  (before, open) = (copy @sheets, @open_in(tab))
  sheet = before[open]
  index = rng.below(sheet.rows.size)
  name = letter(index)
  operator = if sheet.rows[index].operator == "next" { "eventually" } else { "next" }
  kinds = Edit.all[..] + [Edit.vary, :vary, :vary, :remove, :remove]
  kind = kinds[rng.below(kinds.size)]
  match kind {
    :retype => {
      enter(tab, "Formula {name}", "{operator} {sheet.signal}")
      @sheets[open].rows[index].operator = operator
    }
    :pick => {
      tab.click(css("[data-part={name}0] .operator"))
      tab.click("Change to {operator}")
      @sheets[open].rows[index].operator = operator
    }
    :rename => {
      @sheets[open].signal = if sheet.signal == "ack" { "grant" } else { "ack" }
      enter(tab, "Name of {sheet.signal}", @sheets[open].signal)
    }
    :vary if sheet.rows.size < 4 => {
      tab.click("Try a variation of {name}")
      added = Row { ..sheet.rows[index], serial: @new_serial() }
      @sheets[open].rows.push(added)
    }
    :remove if sheet.rows.size > 1 => {
      tab.click("Remove requirement {name}")
      _ = @sheets[open].rows.remove(index)

      // What's saved doesn't tell which of two twins has gone, so the one that's left is new.
      for twin in twins_of(sheet.formulas(), index) {
        if is_other_tab { @sheets[open].rows[twin].serial = @new_serial() }
      }
    }
    :add_sketch if before.size < 3 => {
      tab.click("New sketch")
      tab.click("Blank sketch")
      @add_sheet()
    }
    :delete_sketch if before.size > 1 => {
      tab.click("Delete this sketch")
      _ = @sheets.remove(open)
      for twin in twins_of(before.map(it => it.formulas()), open) {
        if is_other_tab { @renumber(twin) }
      }
    }
    else => return
  }

  if is_other_tab or kind != :rename { @drop_text_of_changed(before) }
  if is_other_tab { @earlier.clear() } else { @earlier.push(before) }
  @later.clear()
}

fn Model.renumber(edit self, index: Int) {
  @sheets[index].serial = @new_serial()
  for row in 0..@sheets[index].rows.size { @sheets[index].rows[row].serial = @new_serial() }
}

fn Model.take_step(edit self, edit rng: random.Rng, tab: BrowserTab, other: BrowserTab) {
  before = copy @sheets
  rows = before[@open_in(tab)].rows
  index = rng.below(rows.size)
  (name, serial) = (letter(index), rows[index].serial)
  match rng.below(20) {
    0..=4 => {
      @unfinished[serial] = if rng.below(2) == 0 { " G( {serial} " } else { "unknown{serial}" }
      tab.type("Formula {name}", @unfinished[serial])
    }
    5 => {
      tab.press_in("Formula {name}", "escape")
      _ = @unfinished.swap_remove(serial)
    }
    6 => tab.click(sketch_tab(rng.below(before.size)))
    7..=9 => if @earlier.pop() is some(sheets) {
      tab.click("Undo")
      @later.push(replace(edit @sheets, sheets))
      @drop_text_of_changed(before)
    }
    10..=12 => if @later.pop() is some(sheets) {
      tab.click("Redo")
      @earlier.push(replace(edit @sheets, sheets))
      @drop_text_of_changed(before)
    }
    13..=14 => {
      other.click(sketch_tab(rng.below(before.size)))
      @make_edit(edit rng, other, true)
    }
    else => @make_edit(edit rng, tab, false)
  }
}

fn Model.expect_shown(self, tab: BrowserTab) {
  sheet = @sheets[@open_in(tab)]
  expect tab.count(css(".requirement")) == sheet.rows.size
  for index, formula in sheet.formulas() {
    (name, serial) = (letter(index), sheet.rows[index].serial)
    expect tab.value("Formula {name}") == (@unfinished.get(serial) else formula)
    expect tab.name_of(css("[data-part={name}0] .lane")) == "{name}: {formula}"
  }
}

fn Bookmark.follow(edit self, sheet: Sheet) {
  if sheet.serial != @sheet.serial {
    self = Bookmark { sheet }
    return
  }

  found = sheet.rows.find_where(row => row.serial == @sheet.rows[@explained].serial)
  @explained = found else min(@explained, sheet.rows.size - 1)
  if found is none { @part = 0 }
  @folded.retain(serial => sheet.rows.any(row => row.serial == serial))
  @sheet = sheet
}

// Folds or unfolds a requirement, or asks about one of its parts at the next tick.
fn Bookmark.move(edit self, edit rng: random.Rng, tab: BrowserTab) {
  index = rng.below(@sheet.rows.size)
  (name, serial) = (letter(index), @sheet.rows[index].serial)
  if @folded.has(serial) {
    tab.click("Show the parts of {name}")
    @folded.retain(other => other != serial)
  } else if rng.below(2) == 0 {
    tab.click("Hide the parts of {name}")
    @folded.push(serial)
    if @explained == index { @part = 0 }
  } else {
    tab.press_in(css("[data-part={name}1] .lane"), "right")
    self = Bookmark { ..self, explained: index, part: 1, tick: min(@tick + 1, 23) }
  }
}

fn Bookmark.expect_shown(self, tab: BrowserTab) {
  expect tab.attribute(css(".part.selected"), "data-part") == "{letter(@explained)}{@part}"
  expect tab.texts(css(".ruler .current")) == ["{@tick}"]
  for index, row in @sheet.rows {
    expect tab.is_visible(css("[data-part={letter(index)}1]")) != @folded.has(row.serial)
  }
}

test "whatever two tabs do, each requirement keeps what's its own" {
  set_time_limit(5m)
  var rng = random.new(u64(each(0..3))), model = Model {}
  for _ in 0..2 { model.add_sheet() }
  tab = open_tab("/")
  saved = SavedNotebook.of(Notebook([blank(), blank()]))
  set_saved_text(tab, json.encode(saved))
  tab.reload()
  other = open_tab("/")
  var bookmark = Bookmark { sheet: model.sheets[0] }
  for _ in 0..80 {
    if rng.below(2) == 0 { bookmark.move(edit rng, tab) }
    model.take_step(edit rng, tab, other)
    model.expect_shown(tab)
    bookmark.follow(model.sheets[model.open_in(tab)])
    bookmark.expect_shown(tab)
  }

  tab.reload()
  expect tab.browser_messages().has("Leave site?") == (model.unfinished.size > 0)
  model.unfinished.clear()
  model.expect_shown(tab)
}
