// Which verdict is being explained: that of one part of one requirement, at one tick.
import ./drawing
import ./pad
import ./rules/evidence { Evidence }
import ./rules/notebook { RequirementId }
import ./rules/parts { parts_of }
import ./strips { bring_into_sight }

var wanted_tick = 0
var wanted_id: RequirementId = pad.requirement_ids[0]
var wanted_path: List<Int> = []

// Where that requirement is now, and where it was last seen.
live found = pad.requirement_ids.find(@wanted_id)
var last_index = 0

// The parts of each requirement.
pub live judged = pad.sketch.requirements.map(formula => parts_of(formula, drawing.trace))

// An edit or an undo may take away what was chosen, so these fall back on something that's there.
pub live tick = min(@wanted_tick, drawing.trace.length - 1)
pub live requirement: Int = @found else min(@last_index, @judged.size - 1)
pub live parts = @judged[@requirement]
pub live row = @parts.find_where(part => @found is not none and part.path == @wanted_path) else 0

pub live evidence = Evidence(@parts, @row, @tick)

task rewind {
  restart on pad.sketch_id

  @wanted_tick = 0
  select(0, [])
}

// A requirement that takes over from a removed one stays explained, even if the removal is undone.
task follow_requirement {
  restart on pad.requirement_ids

  if @found is none { @wanted_path = [] }
  select(@requirement, @wanted_path)
}

pub fn move_to(target: Int) {
  drag_to(target)
  bring_into_sight(@tick, drawing.trace.length)
}

// The board has to stay still under the pointer.
pub fn drag_to(target: Int) { @wanted_tick = target.clamp(0, drawing.trace.length - 1) }

pub fn select(index: Int, path: [Int]) {
  @wanted_id = pad.requirement_ids[index]
  @last_index = index
  @wanted_path = path
}
