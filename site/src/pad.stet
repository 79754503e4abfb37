// The sketch that's being worked on, and its history.
import extra/undo
import ./rules/samples { samples }
import ./rules/sketch { Sketch }

pub var sketch = samples()[0]
pub var history = undo.History<Sketch>.new(max_steps: 200)

// Every edit goes through here, and is one step for Undo.
pub fn change(make_change: fn(edit Sketch)) {
  var changed = copy @sketch
  make_change(edit changed)
  if changed != @sketch { @history.record(replace(edit @sketch, changed)) }
}

pub fn step_back() { @history.undo(edit @sketch) }

pub fn step_forward() { @history.redo(edit @sketch) }
