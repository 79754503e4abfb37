// The keyboard's shortcuts.
import widgets/shortcuts { Command }
import ./drawing { Tool }
import ./help
import ./pad
import ./playhead

pub type Shortcut = nudge(Int) | pick(Tool) | abandon | undo | redo | help

pub const commands: List<Command<Shortcut>> = [
  Command { id: :nudge(-1), label: "Move the playhead back", keys: "left" },
  Command { id: :nudge(1), label: "Move the playhead on", keys: "right" },
  Command { id: :pick(:draw), label: "Draw", keys: "d" },
  Command { id: :pick(:erase), label: "Erase", keys: "e" },
  Command { id: :pick(:split), label: "Split", keys: "s" },
  Command { id: :abandon, label: "Abandon a drag", keys: "escape" },
  Command { id: :undo, label: "Undo", keys: "mod+z" },
  Command { id: :redo, label: "Redo", keys: "mod+shift+z" },
  Command { id: :help, label: "Help", keys: "?" },
]

var listener = shortcuts.Listener()

// For a control that needs the arrow keys, which would otherwise move the playhead.
pub fn keep_arrows(event: KeyEvent) {
  if event.key.starts_with("Arrow") { event.stop_propagation() }
}

pub fn press(event: KeyEvent) {
  shortcut = @listener.press(event, commands) else return
  match shortcut {
    :nudge(ticks) => playhead.move_to(playhead.tick + ticks)
    :pick(tool) => drawing.pick(tool)
    :abandon => drawing.abandon()
    :undo | :redo if drawing.is_dragging => drawing.abandon()
    :undo => pad.step_back()
    :redo => pad.step_forward()
    :help => help.open()
  }
}
