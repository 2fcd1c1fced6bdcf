// Playing by keyboard.
import widgets/shortcuts { Command }
import ./game

type Action = turn(Int) | undo | put_back | hint | pencil

const commands: List<Command<Action>> = List.filled_by(9, turning_command) + [
  Command { id: Action.undo, label: "Undo", keys: "backspace" },
  Command { id: Action.undo, label: "Undo", keys: "mod+z" },
  Command { id: Action.put_back, label: "Put it back", keys: "p" },
  Command { id: Action.hint, label: "Hint", keys: "h" },
  Command { id: Action.pencil, label: "Pencil", keys: "a" },
]

fn turning_command(index: Int) -> Command<Action> {
  Command { id: Action.turn(index), label: "Take turning {index + 1}", keys: "{index + 1}" }
}

var listener = shortcuts.Listener()

pub fn press(event: KeyEvent) {
  chosen = @listener.press(event, commands) else return
  match chosen {
    :turn(index) => if not event.repeat and game.choices.get(index) is some(step) {
      game.go(step.to)
    }
    :undo => game.undo()
    :put_back => game.put_back()
    :hint => game.ask_for_hint()
    :pencil => if not event.repeat { game.switch_pencil() }
  }
}
