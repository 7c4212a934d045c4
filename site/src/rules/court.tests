import ./clock { noon }

test "courtiers go by the doors, a room at a time" {
  for courtier in Courtier.all {
    for turn in 0..noon {
      (from, to) = (courtier.room_at(turn), courtier.room_at(turn + 1))
      expect from == to or palace.can_walk(from, to) or (from, to) == (Room.antechamber, Room.study)
    }
  }
}

test "a room holds whoever's routine has brought them there" {
  expect present(:kitchen, 2) == [Courtier.maid, :cook]
  expect present(:kitchen, 3) == [Courtier.maid, :cook, :count]
  expect present(:kitchen, 5) == [Courtier.cook]
  expect present(:throne_room, noon) == [Courtier.duke, :page, :dowager, :count]
  expect present(:chapel, 6).is_empty()
}
