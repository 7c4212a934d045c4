// A servant who has been sent somewhere, and where that takes them for the rest of the hour.
import ./clock { Turn, noon }
import ./court { Courtier }
import ./palace { Room }

pub const servants: List<Courtier> = [:maid, :page]

// How long they stay after arriving.
pub const stay_turns = 2

pub data Errand { servant: Courtier, to: Room, sent: Turn }

// This may be after noon.
pub fn Errand.arrival(self) -> Int {
  @sent + palace.doors_between(@servant.usual_room_at(@sent), @to)
}

// The whole way there, from the room in which they're sent, even if noon would cut it short.
pub fn Errand.way(self) -> List<Room> {
  var room = @servant.usual_room_at(@sent), rooms: List<Room> = [room]
  while room != @to {
    room = palace.step_toward(room, @to)
    rooms.push(room)
  }

  rooms
}

// Where the servant is making for at a turn after being sent.
fn Errand.aim(self, turn: Turn) -> Room {
  if turn <= @arrival() + stay_turns { @to } else { @servant.usual_room_at(turn) }
}

pub fn Errand.room_at(self, turn: Turn) -> Room {
  claim if turn <= @sent { result == @servant.usual_room_at(turn) }

  if turn <= @sent { return @servant.usual_room_at(turn) }
  palace.step_toward(@room_at(turn - 1), @aim(turn))
}

// Whether the servant has set off, and has yet to get back on their round.
pub fn Errand.is_under_way(self, turn: Turn) -> Bool {
  turn > @sent
    and (turn <= @arrival() + stay_turns or @room_at(turn) != @servant.usual_room_at(turn))
}
