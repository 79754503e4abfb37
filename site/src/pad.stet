// The sketches and their history. Each change is saved in the browser as it's made.
import browser
import json
import router
import storage
import extra/undo
import widgets/toasts
import ./drafts
import ./rules/notebook { Notebook }
import ./rules/samples { samples }
import ./rules/saved { Receipt, SavedNotebook }
import ./rules/sketch { Sketch }

// Earlier versions of the page saved here.
var earlier_text = Storage.get(:local, "notebook")

// What the slot holds while nothing is saved in it.
live starting_point = readable(@earlier_text else "") else SavedNotebook.of(Notebook(samples()))

// Only the :unsent area outlasts a browser that's killed.
live slot = storage.slot(
  "notebook",
  @starting_point,
  from_text: text => readable(text),
  area: :unsent,
  on.outside_change: catch_up(),
)

pub var notebook = stored()
pub var history = undo.History<Notebook>.new(max_steps: 200)

pub live sketch = @notebook.sketches[@notebook.open]
pub live sketch_id = @notebook.open_id()
pub live requirement_ids = @notebook.open_requirements()
pub live receipts = @slot.value.receipts

// After any event, a reload would bring back the sketches as they are.
tested claim @slot.has_failed or @slot.value.read()?.sketches == @notebook.sketches

task report_unreadable {
  is_earlier_unreadable = @earlier_text is some(text) and readable(text) is none
  if @slot.is_unreadable or (@slot.found is none and is_earlier_unreadable) {
    toasts.show(
      "Your saved sketches couldn’t be read. Their text is still in this browser’s storage.",
      kind: :error,
    )
  }
}

// A field only hands over its text when the focus leaves it. A page is hidden as it's closed or
// reloaded, and on a phone that may be the only warning.
task save_typing_when_hidden {
  loop {
    await Window.wait_for(["visibilitychange", "pagehide"])
    if document.query_selector("input:focus, textarea:focus") is some(field) {
      field.blur()
      field.focus(prevent_scroll: true)
    }
  }
}

task guard_unsaved_work {
  run while @slot.has_failed

  await router.ask_before_leaving("Your changes couldn’t be saved. Leave anyway?")
}

// Edits the open sketch, as one step for Undo.
pub fn change(make_change: fn(edit Sketch)) { _ = commit(edited(make_change)) }

// Unlike any other edit, a rename leaves the drafts of the requirements that it changes.
pub fn rename_signal(from: Str, to: Str) {
  typed = copy drafts.texts
  if commit(edited(sketch => sketch.rename_signal(from, to))) { drafts.put_back(typed) }
}

fn edited(make_change: fn(edit Sketch)) -> Notebook {
  var changed = copy @sketch
  make_change(edit changed)
  @notebook.with_edited(changed)
}

pub fn remove_requirement(index: Int) { _ = commit(@notebook.without_requirement(index)) }

pub fn add(added: Sketch) { _ = commit(@notebook.with_added(added)) }

pub fn remove_open() { _ = commit(@notebook.without_open()) }

pub fn open(index: Int) {
  @notebook = @notebook.with_open(index)
  _ = save(@notebook)
}

// A link's sketch is added beside the others, so opening one never replaces anyone's work.
pub fn receive(shared: Sketch, receipt: Receipt) {
  open_or_add(shared)

  // If this tab had missed a save, it gave that change up, and has now caught up.
  if @sketch != shared { open_or_add(shared) }
  @slot.change(saved => saved.receipts.push(receipt))
}

fn open_or_add(wanted: Sketch) {
  if @notebook.sketches.find(wanted) is some(index) { open(index) } else { add(wanted) }
}

pub fn step_back() {
  var restored = copy @notebook
  if @history.undo(edit restored) { restore(restored) }
}

pub fn step_forward() {
  var restored = copy @notebook
  if @history.redo(edit restored) { restore(restored) }
}

fn restore(restored: Notebook) { _ = save(restored.open_at_change_from(@notebook)) }

fn commit(take changed: Notebook) -> Bool {
  if changed == @notebook { return true }
  @history.record(@notebook)
  save(changed)
}

// A tab can miss another's saves. It then gives up its one change, rather than erase all of those,
// and this returns false.
fn save(take changed: Notebook) -> Bool {
  known = [copy @slot.value.sketches, copy @starting_point.sketches]
  wanted = SavedNotebook.of(changed)
  now = Clock.now()
  is_saved = @slot.change(saved => {
    if not known.has(saved.sketches) { return false }
    saved = SavedNotebook { ..wanted, receipts: saved.receipts.filter(it => now < it.expires) }
    true
  })

  if is_saved {
    show(changed)
  } else {
    toasts.show("Another tab had changed the sketches. Check your last edit.", kind: :warning)
  }

  catch_up()
  is_saved
}

fn show(take changed: Notebook) {
  drafts.drop_outdated(@notebook, changed)
  @notebook = changed
}

fn readable(text: Str) -> SavedNotebook? {
  saved = try json.try_decode<SavedNotebook>(text)
  if saved.read() is none { none } else { saved }
}

fn stored() -> Notebook {
  @slot.value.read() else panic("the slot only takes what's readable")
}

// Takes in another tab's edits. The history has to go, or Undo would erase them.
fn catch_up() {
  sketches = stored().sketches
  if sketches == @notebook.sketches { return }
  show(@notebook.with_sketches(sketches))
  @history.clear()
}
