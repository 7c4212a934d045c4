fn whole_palace() -> Set<Room> { Set.of(Room.all) }

test "a door joins rooms that are side by side" {
  for (a, b) in open_doors {
    expect (a.column - b.column).abs() + (a.row - b.row).abs() == 1
  }
}

test "the Duke's door is the only way that can't be walked back" {
  one_way = Room.all.flat_map(
    from => exits(from).filter(to => not can_walk(to, from)).map(to => (from, to))
  )
  expect one_way == [(Room.study, Room.antechamber)]
}

test "only the Duke's two rooms can't be reached on foot" {
  closed = Room.all.filter(room => route(:courtyard, room, whole_palace()) is none)
  expect closed == [Room.study, Room.throne_room]
}

test "a route takes the shorter way round" {
  expect route(:kitchen, :antechamber, whole_palace()) == [Room.back_stairs, :gallery, :antechamber]
  expect route(:throne_room, :antechamber, whole_palace()) == [Room.study, :antechamber]
  expect route(:kitchen, :kitchen, whole_palace()) == List<Room>()
}

test "a route may end in an unknown room, but can't cross one" {
  known = Set.of([Room.courtyard, :kitchen])
  expect route(:courtyard, :cellar, known) == [Room.kitchen, :cellar]
  expect route(:courtyard, :laundry, known) is none
}

test "the maze has these open doors, and no others" {
  var lines = List<Text>()
  for rooms in Room.all.chunks(5) {
    var across = "", down = ""
    for room in rooms {
      doors = Room.all.filter(other => has_open_door(room, other))
      across += if doors.any(other => other.column > room.column) { "o-" } else { "o " }
      down += if doors.any(other => other.row > room.row) { "| " } else { "  " }
    }

    lines.extend([across, down])
  }

  expect lines == [
    "o o o-o o ",
    "| |     | ",
    "o-o-o-o o ",
    "  |   | | ",
    "o-o o-o-o ",
    "  | |   | ",
    "o-o-o-o o ",
    "          ",
  ]
}

test "a courtier's way takes the Duke's door, but no hidden way" {
  expect step_toward(:antechamber, :throne_room) == :study
  expect step_toward(:throne_room, :gallery) == :study
  expect (doors_between(:library, :study), doors_between(:cellar, :stables)) == (3, 6)
}

test "of two ways that are as short, a courtier goes by the next room's full name" {
  expect step_toward(:courtyard, :antechamber) == :great_hall
  expect step_toward(:antechamber, :courtyard) == :mirror_hall
  expect step_toward(:back_stairs, :orangery) == :kitchen
  expect step_toward(:orangery, :back_stairs) == :great_hall
}
