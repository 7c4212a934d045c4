import ./clock { noon }

fn rooms(errand: Errand, from: Turn, to: Turn) -> List<Room> {
  var found = List<Room>()
  for turn in from..=to { found.push(errand.room_at(turn)) }
  found
}

test "Pia goes to the Laundry, stays four minutes, and catches up in the Throne Room" {
  errand = Errand { servant: :maid, to: :laundry, sent: 2 }
  expect errand.arrival() == 4
  expect rooms(errand, 2, 12) == [
    Room.kitchen, :back_stairs, :laundry, :laundry, :laundry, :back_stairs, :gallery, :antechamber,
    :study, :throne_room, :study,
  ]
  expect [2, 3, 10, 11].map(turn => errand.is_under_way(turn)) == [false, true, true, false]
}

test "Tam goes to the Antechamber by the Great Hall, and catches up in the Orangery" {
  errand = Errand { servant: :page, to: :antechamber, sent: 0 }
  expect errand.way() == [Room.courtyard, :great_hall, :orangery, :mirror_hall, :antechamber]
  expect rooms(errand, 4, 8)
    == [Room.antechamber, :antechamber, :antechamber, :mirror_hall, :orangery]
}

test "noon can come before a servant gets there" {
  errand = Errand { servant: :maid, to: :stables, sent: 28 }
  expect rooms(errand, 28, noon) == [Room.laundry, :back_stairs, :kitchen]
  expect errand.arrival() == 35 and errand.way().size == 8
}

test "every errand keeps to its way and its stay, and once it's over they keep to their round" {
  set_time_limit(120s)
  servant = servants[each(0, 1)]
  for sent in 0..noon {
    for to in Room.all {
      if to == servant.usual_room_at(sent) { continue }
      errand = Errand { servant, to, sent }
      expected = errand.way() + [to, to]
      expect errand.way().size == errand.arrival() - sent + 1

      var is_back = false
      for turn in sent + 1..=noon {
        room = errand.room_at(turn)
        if expected.get(turn - sent) is some(due) { expect room == due }
        if not errand.is_under_way(turn) { is_back = true }
        if is_back {
          expect room == servant.usual_room_at(turn) and turn - sent >= expected.size
        }
      }
    }
  }
}
