import ./clock { noon }

test "a room holds whoever's routine has brought them there" {
  expect present(:kitchen, 2, none) == [Courtier.maid, :cook]
  expect present(:kitchen, 3, none) == [Courtier.maid, :cook, :count]
  expect present(:kitchen, 5, none) == [Courtier.cook]
  expect present(:throne_room, noon, none) == [Courtier.duke, :page, :dowager, :count]
  expect present(:chapel, 6, none).is_empty()
}

// These follow what each says when you ask their plans, in words/setting.stet.
test "everyone stops in the rooms that they say they will" {
  for courtier in Courtier.all {
    var stops = List<Room>()
    for turn in 0..noon {
      room = courtier.usual_room_at(turn)
      if room == courtier.usual_room_at(turn + 1) and stops.last() != room { stops.push(room) }
    }

    expected: List<Room> = match courtier {
      :duke => [:study, :throne_room]
      :captain => [:antechamber]
      :maid => [:kitchen, :throne_room, :study, :laundry]
      :page => [:stables, :orangery, :guardroom, :cellar, :throne_room]
      :cook => [:kitchen]
      :dowager => [:orangery, :mirror_hall, :throne_room]
      :chaplain => [:chapel, :cloister, :library]
      :count => [:cellar, :laundry, :tower, :study, :throne_room]
    }

    expect stops == expected
  }
}
