// Walks a shortest way, as someone would who knew the whole palace.
fn Hour.go(edit self, to: Room) {
  for room in palace.route(@room, to, Set.of(Room.all)) else panic("there's no way there") {
    if @can_act() { @walk(room) }
  }
}

fn Hour.idle_until(edit self, turn: Turn) {
  while @can_act() and @turn < turn { @wait() }
}

fn Hour.read(edit self, pretext: Pretext) {
  if @can_act() { @consult(pretext) }
}

fn Hour.attempt(edit self, fact: Fact) {
  if @can_act() { @use(fact) }
}

// Reads the menu in front of the maid and the cook, and gets to the Captain a turn before the maid.
fn ahead_of_the_maid() -> Hour {
  var hour = Hour()
  hour.go(:kitchen)
  hour.read(:menu)
  hour.go(:antechamber)
  hour.idle_until(6)
  hour
}

test "the Captain challenges the watchword until the maid has told him about the menu" {
  var early = ahead_of_the_maid()
  early.attempt(:watchword)
  deed = Deed { fact: :watchword, room: :antechamber, turn: 6 }
  expect early.standing == :questioned(Challenge { courtier: :captain, deed })
  expect early.room == :antechamber and early.miracles.is_empty()

  var patient = ahead_of_the_maid()
  patient.idle_until(7)
  patient.attempt(:watchword)
  expect patient.standing == :free
  expect (patient.room, patient.turn) == (Room.study, 8)
  expect patient.miracles[0].explanations.map(story => story.holder) == [Courtier.maid, :captain]
}

test "what nobody sees needs no explanation" {
  var hour = Hour()
  hour.go(:cellar)
  hour.idle_until(3)
  hour.attempt(:tunnel)
  expect hour.room == :stables and hour.miracles[0].explanations.is_empty()
}

test "someone at the far end of the tunnel can challenge you" {
  var hour = Hour()
  hour.go(:cellar)
  hour.idle_until(4)
  hour.attempt(:tunnel)
  expect hour.standing is :questioned(Challenge { courtier: :page, .. })
}

fn standing_after(plea: Plea, turn: Turn = 6) -> Standing {
  var hour = ahead_of_the_maid()
  hour.idle_until(turn)
  hour.attempt(:watchword)
  if hour.standing is :questioned(_) { hour.plead(plea) }
  hour.standing
}

test "a witness's note gets you through the door, ten minutes later" {
  var hour = ahead_of_the_maid()
  hour.attempt(:watchword)
  if hour.standing is :questioned(_) { hour.plead(:cite(:menu, witness: :cook)) }
  expect (hour.standing, hour.room, hour.turn) == (Standing.free, Room.study, 11)

  [story] = hour.miracles[0].explanations else panic("only the Captain was watching")
  expect story.retellings
    == [cover.Retelling { teller: :cook, listener: :captain, turn: 6, channel: :signed_note }]
}

test "each poor answer ends in arrest, for its own reason" {
  expect standing_after(:lucky_guess) is :arrested(_, _, :no_story)
  expect standing_after(:the_truth) is :arrested(_, _, :no_story)
  expect standing_after(:cite(:mouse, witness: :cook)) is :arrested(_, _, :beside_the_point)
  expect standing_after(:cite(:orders, witness: :cook)) is :arrested(_, _, :denied)
  expect standing_after(:cite(:menu, witness: :page)) is :arrested(_, _, :denied)

  // The Count did hear about the menu, as he passed through the kitchen.
  expect standing_after(:cite(:menu, witness: :count)) is :arrested(_, _, :sealed_lips)
}

test "a witness can be sent for at ten to twelve, and no later" {
  turn = each(25, 26)
  var hour = Hour()
  hour.go(:kitchen)
  hour.read(:menu)
  hour.go(:antechamber)
  hour.idle_until(7)
  hour.attempt(:watchword)
  hour.go(:kitchen)
  hour.read(:mouse)
  hour.go(:antechamber)
  hour.attempt(:watchword)
  hour.go(:throne_room)
  hour.idle_until(turn)
  hour.attempt(:poison)
  expect hour.standing is :questioned(_)
  if hour.standing is :questioned(_) { hour.plead(:cite(:mouse, witness: :cook)) }
  if turn == 25 {
    expect hour.turn == noon and hour.doom() == :chandelier
  } else {
    expect hour.standing is :arrested(_, _, :no_time) and hour.doom() == :poison
  }
}
