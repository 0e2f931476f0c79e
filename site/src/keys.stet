// The keyboard's shortcuts.
import widgets/shortcuts { Command, Listener }
import ./carry
import ./handling { all_the_way, nudge }
import ./rules/ways { Way }
import ./session

pub type Action = roll(Way, distance: Int) | turn | tip | unload | deselect | undo | redo

const for_a_case: List<Command<Action>> = [
  Command { id: :roll(:nose, distance: nudge), label: "Roll forward 5 cm", keys: "left" },
  Command { id: :roll(:door, distance: nudge), label: "Roll back 5 cm", keys: "right" },
  Command { id: :roll(:left, distance: nudge), label: "Roll left 5 cm", keys: "down" },
  Command { id: :roll(:right, distance: nudge), label: "Roll right 5 cm", keys: "up" },
  Command {
    id: :roll(:nose, distance: all_the_way),
    label: "Roll forward until it stops",
    keys: "shift+left",
  },
  Command {
    id: :roll(:door, distance: all_the_way),
    label: "Roll back until it stops",
    keys: "shift+right",
  },
  Command {
    id: :roll(:left, distance: all_the_way),
    label: "Roll left until it stops",
    keys: "shift+down",
  },
  Command {
    id: :roll(:right, distance: all_the_way),
    label: "Roll right until it stops",
    keys: "shift+up",
  },
  Command { id: :turn, label: "Turn", keys: "r" },
  Command { id: :tip, label: "Tip", keys: "t" },
  Command { id: :unload, label: "Unload", keys: "delete" },
  Command { id: :unload, label: "Unload", keys: "backspace" },
  Command { id: :deselect, label: "Select nothing", keys: "escape" },
]

const anywhere: List<Command<Action>> = [
  Command { id: :undo, label: "Undo", keys: "mod+z" },
  Command { id: :redo, label: "Redo", keys: "mod+shift+z" },
]

pub const all = for_a_case + anywhere

var listener = Listener()

pub fn press(key: KeyEvent) {
  if carry.hand is not none { return press_while_carrying(key) }
  commands = if session.selected is none { anywhere } else { all }
  chosen = @listener.press(key, commands) else return
  match chosen {
    :undo => session.step_back()
    :redo => session.step_forward()
    :deselect => session.select(none)
    :roll(way, distance) => handling.roll(session.selected_piece else return, way, distance)
    :turn => handling.turn(session.selected_piece else return)
    :tip => handling.tip(session.selected_piece else return)
    :unload => handling.unload(session.selected else return)
  }
}

fn press_while_carrying(key: KeyEvent) {
  chosen = @listener.press(key, for_a_case)
  if chosen == :turn { carry.turn() }
  if chosen == :tip { carry.tip() }
  if chosen == :deselect { carry.cancel() }
}
