// Where things are on the floor plan, in the units of its viewBox.
import ../rules/palace { Room }

pub const room_width = 166
pub const room_height = 126
const wall = 24
const margin = 18

pub const plan_width = 5 * room_width + 4 * wall + 2 * margin

// The strip along the bottom is for the tunnel.
pub const plan_height = 4 * room_height + 3 * wall + 2 * margin + 16

pub data Point { x: Int, y: Int }

pub fn Point.as_transform(self) -> Text { "translate({@x} {@y})" }

pub fn corner(room: Room) -> Point {
  Point {
    x: margin + room.column * (room_width + wall),
    y: margin + room.row * (room_height + wall),
  }
}

pub fn center(room: Room) -> Point {
  Point { x: corner(room).x + room_width / 2, y: corner(room).y + room_height / 2 }
}

// People stand in a row across the middle of a room, and close up when it's crowded.
pub fn standing_place(room: Room, index: Int, count: Int) -> Point {
  spacing = min(46, 116 / max(1, count - 1))
  Point { x: center(room).x + (2 * index - (count - 1)) * spacing / 2, y: center(room).y + 8 }
}

expect center(:courtyard) == Point { x: plan_width / 2, y: 531 }
expect standing_place(:courtyard, 0, 2).x + standing_place(:courtyard, 1, 2).x == plan_width
