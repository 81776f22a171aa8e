import widgets/shortcuts { Command }
import ./game
import ./preview
import ./rules/grid { Direction }

pub type Shortcut = aim(direction: Direction) | wait | grow | undo | redo | start_over | hint

pub const turn_keys: List<Command<Shortcut>> = [
  Command { id: :wait, label: "Wait", keys: "w" },
  Command { id: :grow, label: "Let it grow", keys: "g" },
  Command { id: :undo, label: "Undo", keys: "z" },
  Command { id: :redo, label: "Redo", keys: "y" },
  Command { id: :start_over, label: "Start over", keys: "r" },
  Command { id: :hint, label: "Hint", keys: "h" },
]

// These work too, but are too familiar to list in the help.
const familiar_keys: List<Command<Shortcut>> = [
  Command { id: :undo, label: "Undo", keys: "mod+z" },
  Command { id: :redo, label: "Redo", keys: "mod+shift+z" },
  Command { id: :aim(:up), label: "Aim up", keys: "up" },
  Command { id: :aim(:down), label: "Aim down", keys: "down" },
  Command { id: :aim(:left), label: "Aim left", keys: "left" },
  Command { id: :aim(:right), label: "Aim right", keys: "right" },
]

var listener = shortcuts.Listener()

pub fn press(event: KeyEvent) {
  shortcut = @listener.press(event, turn_keys + familiar_keys) else return
  match shortcut {
    :aim(direction) => {
      preview.nudge_aim(direction)
      Window.focus("board")
    }
    :wait => game.play(:wait)
    :grow => game.let_it_grow()
    :undo => game.undo()
    :redo => game.redo(1)
    :start_over => game.rewind(0)
    :hint => game.ask_for_hint()
  }
}
