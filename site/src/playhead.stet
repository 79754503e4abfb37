// Which verdict is being explained: that of one part of one requirement, at one tick.
import ./drawing
import ./pad
import ./rules/evidence { Evidence }
import ./rules/parts { parts_of }

var wanted_tick = 0
var wanted_requirement = 0
var wanted_path: List<Int> = []

// The parts of each requirement.
pub live judged = pad.sketch.requirements.map(formula => parts_of(formula, drawing.trace))

// An edit or an undo may take away what was chosen, so these fall back on something that's there.
pub live tick = min(@wanted_tick, drawing.trace.length - 1)
pub live requirement = min(@wanted_requirement, @judged.size - 1)
pub live parts = @judged[@requirement]
pub live row = @parts.find_where(part => part.path == @wanted_path) else 0

pub live evidence = Evidence(@parts, @row, @tick)

live open_sketch = pad.notebook.open

task rewind {
  restart on @open_sketch

  @wanted_tick = 0
  select(0, [])
}

pub fn move_to(target: Int) { @wanted_tick = target.clamp(0, drawing.trace.length - 1) }

pub fn select(index: Int, path: [Int]) {
  @wanted_requirement = index
  @wanted_path = path
}
