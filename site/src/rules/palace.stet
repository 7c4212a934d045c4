// The rooms of the palace, and the doors that anyone may walk through.
import json { Json }

pub table Room | title: Str        | short_title: Str | column: Int | row: Int {
  tower        | "Clock Tower"     | "Tower"          | 0           | 0
  library      | "Library"         | "Library"        | 1           | 0
  study        | "Duke’s Study"    | "Study"          | 2           | 0
  throne_room  | "Throne Room"     | "Throne"         | 3           | 0
  chapel       | "Chapel"          | "Chapel"         | 4           | 0
  music_room   | "Music Room"      | "Music"          | 0           | 1
  gallery      | "Long Gallery"    | "Gallery"        | 1           | 1
  antechamber  | "Antechamber"     | "Ante."          | 2           | 1
  mirror_hall  | "Hall of Mirrors" | "Mirrors"        | 3           | 1
  cloister     | "Cloister"        | "Cloister"       | 4           | 1
  laundry      | "Laundry"         | "Laundry"        | 0           | 2
  back_stairs  | "Back Stairs"     | "Stairs"         | 1           | 2
  great_hall   | "Great Hall"      | "Great Hall"     | 2           | 2
  orangery     | "Orangery"        | "Orangery"       | 3           | 2
  hedge_maze   | "Hedge Maze"      | "Maze"           | 4           | 2
  cellar       | "Wine Cellar"     | "Cellar"         | 0           | 3
  kitchen      | "Kitchen"         | "Kitchen"        | 1           | 3
  courtyard    | "Courtyard"       | "Courtyard"      | 2           | 3
  guardroom    | "Guardroom"       | "Guardroom"      | 3           | 3
  stables      | "Stables"         | "Stables"        | 4           | 3
}

pub Room is Json

pub const open_doors: List<(Room, Room)> = [
  (:tower, :music_room),
  (:library, :gallery),
  (:study, :throne_room),
  (:chapel, :cloister),
  (:music_room, :gallery),
  (:gallery, :antechamber),
  (:gallery, :back_stairs),
  (:antechamber, :mirror_hall),
  (:mirror_hall, :orangery),
  (:cloister, :hedge_maze),
  (:laundry, :back_stairs),
  (:back_stairs, :kitchen),
  (:great_hall, :orangery),
  (:great_hall, :courtyard),
  (:orangery, :hedge_maze),
  (:hedge_maze, :stables),
  (:cellar, :kitchen),
  (:kitchen, :courtyard),
  (:courtyard, :guardroom),
]

pub fn has_open_door(a: Room, b: Room) -> Bool { open_doors.has((a, b)) or open_doors.has((b, a)) }

// The Duke's door is guarded on one side only, so anyone may leave by it.
pub fn can_walk(from: Room, to: Room) -> Bool {
  has_open_door(from, to) or (from == :study and to == :antechamber)
}

pub fn exits(from: Room) -> List<Room> { Room.all.filter(to => can_walk(from, to)) }

// Courtiers may pass the Duke's door either way, but know of no hidden way.
pub fn has_door(a: Room, b: Room) -> Bool { can_walk(a, b) or can_walk(b, a) }

// The fewest doors from each room to `to`.
fn distances_to(to: Room) -> List<u8> {
  var found = Map<Room, u8>(), frontier = Deque<(Room, u8)>()
  frontier.push_back((to, 0))
  while frontier.pop_front() is some((room, doors)) {
    if found.has(room) { continue }
    found[room] = doors
    for next in Room.all {
      if has_door(room, next) { frontier.push_back((next, doors + 1)) }
    }
  }

  Room.all.map(room => found.get(room) else panic("a courtier can get to every room"))
}

const distances: List<List<u8>> = Room.all.map(to => distances_to(to))

pub fn doors_between(from: Room, to: Room) -> Int { distances[Int(to)][Int(from)] }

const alphabetical: List<Room> = Room.all.sorted_by(room => room.title)

// The next room on a courtier's shortest way. Of two, it's the first in the alphabet.
pub fn step_toward(from: Room, to: Room) -> Room {
  claim if from == to { result == from } else { has_door(from, result) }

  if from == to { return from }
  alphabetical.first_where(next => {
    doors_between(next, to) < doors_between(from, to) and has_door(from, next)
  }) else panic("some door leads nearer")
}

// The shortest walk, leaving out the room that it starts from. It passes only through `known`
// rooms, though it may end in a new one.
pub fn route(from: Room, to: Room, known: Set<Room>) -> List<Room>? {
  var reached = Set.of([from]), frontier = Deque<(Room, List<Room>)>()
  frontier.push_back((from, []))
  while frontier.pop_front() is some((room, steps)) {
    if room == to { return steps }
    if not known.has(room) { continue }
    for next in exits(room) {
      if reached.has(next) { continue }
      reached.add(next)
      frontier.push_back((next, steps + [next]))
    }
  }

  none
}
