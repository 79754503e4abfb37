// The sketches, and their history.
import extra/undo
import ./rules/notebook { Notebook }
import ./rules/samples { samples }
import ./rules/sketch { Sketch }

pub var notebook = Notebook { sketches: samples() }
pub var history = undo.History<Notebook>.new(max_steps: 200)

pub live sketch = @notebook.sketches[@notebook.open]

// Edits the open sketch, as one step for Undo.
pub fn change(make_change: fn(edit Sketch)) {
  var changed = copy @notebook
  make_change(edit changed.sketches[changed.open])
  commit(changed)
}

pub fn add(added: Sketch) { commit(@notebook.with_added(added)) }

pub fn remove_open() { commit(@notebook.without_open()) }

pub fn open(index: Int) { @notebook.open = index }

pub fn step_back() { @history.undo(edit @notebook) }

pub fn step_forward() { @history.redo(edit @notebook) }

fn commit(take changed: Notebook) {
  if changed == @notebook { return }
  @history.record(replace(edit @notebook, changed))
}
