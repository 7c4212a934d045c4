// Playing from the keyboard.
import widgets/shortcuts { Command }
import ./rules/palace
import ./session

pub type Key = step(across: Int, down: Int) | wait

pub const commands: List<Command<Key>> = [
  Command { id: :step(0, -1), label: "Walk up", keys: "w" },
  Command { id: :step(-1, 0), label: "Walk left", keys: "a" },
  Command { id: :step(0, 1), label: "Walk down", keys: "s" },
  Command { id: :step(1, 0), label: "Walk right", keys: "d" },
  Command { id: :wait, label: "Wait", keys: "x" },
]

var listener = shortcuts.Listener()

pub fn press(event: KeyEvent) {
  match @listener.press(event, commands) else return {
    :wait => session.play(:wait)
    :step(across, down) => {
      here = session.hour.room
      for room in palace.exits(here) {
        if (room.column - here.column, room.row - here.row) == (across, down) {
          session.play(:walk(room))
        }
      }
    }
  }
}
