// Playing from the keyboard.
import widgets/shortcuts { Command }
import ./rules/palace
import ./session

pub type Key = step(across: Int, down: Int) | wait | take_back

const take_back_key = "z"

pub const commands: List<Command<Key>> = [
  Command { id: :step(0, -1), label: "Walk up", keys: "w" },
  Command { id: :step(-1, 0), label: "Walk left", keys: "a" },
  Command { id: :step(0, 1), label: "Walk down", keys: "s" },
  Command { id: :step(1, 0), label: "Walk right", keys: "d" },
  Command { id: :wait, label: "Wait", keys: "x" },
  Command { id: :take_back, label: "Take back", keys: take_back_key },
]

var listener = shortcuts.Listener()

pub fn press(event: KeyEvent) {
  match @listener.press(event, commands) else return {
    :wait => session.play(:wait)
    :take_back => session.take_back()
    :step(across, down) => {
      here = session.hour.room
      for room in palace.exits(here) {
        if (room.column - here.column, room.row - here.row) == (across, down) {
          session.play(:walk(room))
        }
      }
    }
  }
}

// A list keeps the letters for itself, so `press` doesn't hear them. An errand's has the focus for
// as long as you're choosing, and no room starts with Z.
pub fn press_in_room_list(event: KeyEvent) {
  if shortcuts.keys_of(event) == take_back_key { session.take_back() }
}
