// The sketches and their history. Each change is saved in the browser as it's made.
import extra/undo
import widgets/toasts
import ./drafts
import ./rules/notebook { Notebook }
import ./rules/sketch { Sketch }
import ./saving

pub var notebook = saving.load()
pub var history = undo.History<Notebook>.new(max_steps: 200)

pub live sketch = @notebook.sketches[@notebook.open]
pub live sketch_id = @notebook.open_id()
pub live requirement_ids = @notebook.open_requirements()

// Edits the open sketch, as one step for Undo.
pub fn change(make_change: fn(edit Sketch)) { _ = commit(edited(make_change)) }

// Unlike any other edit, a rename leaves the drafts of the requirements that it changes.
pub fn rename_signal(from: Str, to: Str) {
  typed = copy drafts.texts
  if commit(edited(sketch => sketch.rename_signal(from, to))) { drafts.put_back(typed) }
}

fn edited(make_change: fn(edit Sketch)) -> Notebook {
  var changed = copy @sketch
  make_change(edit changed)
  @notebook.with_edited(changed)
}

pub fn remove_requirement(index: Int) { _ = commit(@notebook.without_requirement(index)) }

pub fn add(added: Sketch) { _ = commit(@notebook.with_added(added)) }

pub fn remove_open() { _ = commit(@notebook.without_open()) }

pub fn open(index: Int) { _ = switch_to(index) }

// A link's sketch is added beside the others, so opening one never replaces anyone's work.
pub fn open_or_add(wanted: Sketch) {
  // A tab that gives up has caught up by then. It tries once more, unless the sketch is open
  // anyway.
  for _ in 0..2 {
    is_saved = match @notebook.sketches.find(wanted) {
      some(index) => switch_to(index)
      none => commit(@notebook.with_added(wanted))
    }

    if is_saved or @sketch == wanted { return }
  }
}

// This isn't a step for Undo, and the sketch stays open even if its save is given up.
fn switch_to(index: Int) -> Bool {
  @notebook = @notebook.with_open(index)
  apply(@notebook)
}

pub fn step_back() {
  var restored = copy @notebook
  if @history.undo(edit restored) { restore(restored) }
}

pub fn step_forward() {
  var restored = copy @notebook
  if @history.redo(edit restored) { restore(restored) }
}

fn restore(restored: Notebook) { _ = apply(restored.open_at_change_from(@notebook)) }

// Applies a change as one step for Undo. Returns false if it was given up.
fn commit(take changed: Notebook) -> Bool {
  if changed == @notebook { return true }
  @history.record(@notebook)
  apply(changed)
}

// A tab can miss another's saves. It then gives up its one change, rather than erase all of those,
// and this returns false. Either way, the page is left showing what's saved.
fn apply(take changed: Notebook) -> Bool {
  is_saved = saving.save(changed)
  if is_saved {
    show(changed)
  } else {
    toasts.show("Another tab had changed the sketches. Check your last edit.", kind: :warning)
  }

  catch_up()
  is_saved
}

// Takes in another tab's edits. The history has to go, or Undo would erase them.
pub fn catch_up() {
  sketches = saving.load().sketches
  if sketches == @notebook.sketches { return }
  show(@notebook.with_sketches(sketches))
  @history.clear()
}

fn show(take changed: Notebook) {
  drafts.drop_outdated(@notebook, changed)
  @notebook = changed
}
