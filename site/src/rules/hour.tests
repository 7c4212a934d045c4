// Walks a shortest way, as someone would who knew the whole palace.
fn Hour.go(edit self, to: Room) {
  for room in palace.route(@room, to, Set.of(Room.all)) else panic("there's no way there") {
    if @can_act() { @walk(room) }
  }
}

fn Hour.idle_until(edit self, turn: Turn) {
  while @can_act() and @turn < turn { @wait() }
}

fn Hour.read(edit self, pretext: Pretext) {
  if @can_act() { @consult(pretext) }
}

fn Hour.attempt(edit self, fact: Fact) {
  if @can_act() { @use(fact) }
}

// Reads the menu in front of the maid and the cook, and gets to the Captain a turn before the maid.
fn ahead_of_the_maid() -> Hour {
  var hour = Hour()
  hour.go(:kitchen)
  hour.read(:menu)
  hour.go(:antechamber)
  hour.idle_until(6)
  hour
}

test "the Captain challenges the watchword until the maid has told him about the menu" {
  var early = ahead_of_the_maid()
  early.attempt(:watchword)
  deed = Deed { fact: :watchword, room: :antechamber, turn: 6 }
  expect early.standing == :questioned(Challenge { courtier: :captain, deed })
  expect early.room == :antechamber and early.miracles.is_empty()

  var patient = ahead_of_the_maid()
  patient.idle_until(7)
  patient.attempt(:watchword)
  expect patient.standing == :free
  expect (patient.room, patient.turn) == (Room.study, 8)
  expect patient.miracles[0].explanations.map(story => story.holder) == [Courtier.maid, :captain]
}

test "nobody challenges what nobody sees" {
  var hour = Hour()
  hour.go(:cellar)
  hour.idle_until(3)
  hour.attempt(:tunnel)
  expect hour.room == :stables and hour.miracles[0].explanations.is_empty()
  expect hour.unexplained() == [Deed { fact: :tunnel, room: :cellar, turn: 3 }]
}

test "someone at the far end of the tunnel can challenge you" {
  var hour = Hour()
  hour.go(:cellar)
  hour.idle_until(4)
  hour.attempt(:tunnel)
  expect hour.standing is :questioned(Challenge { courtier: :page, .. })
}

fn standing_after(plea: Plea, turn: Turn = 6) -> Standing {
  var hour = ahead_of_the_maid()
  hour.idle_until(turn)
  hour.attempt(:watchword)
  if hour.standing is :questioned(_) { hour.plead(plea) }
  hour.standing
}

test "a witness's note gets you through the door, ten minutes later" {
  var hour = ahead_of_the_maid()
  hour.attempt(:watchword)
  if hour.standing is :questioned(_) { hour.plead(:cite(:menu, witness: :cook)) }
  expect (hour.standing, hour.room, hour.turn) == (Standing.free, Room.study, 11)

  // The maid got there while the footman was out.
  [story] = hour.miracles[0].explanations else panic("only the Captain was watching")
  expect story.retellings
    == [cover.Retelling { teller: :maid, listener: :captain, turn: 7, channel: :gossip }]
}

// Reads the menu in front of the cook alone, and has her vouch for it after a slip at `turn`.
fn vouched_for(turn: Turn) -> Hour {
  var hour = Hour()
  hour.go(:kitchen)
  hour.idle_until(5)
  hour.read(:menu)
  hour.go(:antechamber)
  hour.idle_until(turn)
  hour.attempt(:watchword)
  if hour.standing is :questioned(_) { hour.plead(:cite(:menu, witness: :cook)) }
  hour
}

test "a note is read on arrival wherever its readers have got to, and passed on a turn later" {
  // The chaplain sees the slip at 11:24, and is in the Library by the time that the note comes.
  miracle = vouched_for(12).miracles[0]
  expect (miracle.deed.turn, miracle.cleared) == (12, 17)
  expect miracle.explanations.map(story => story.retellings)
    == [Courtier.captain, :chaplain].map(listener => {
      List.filled(1, cover.Retelling { teller: :cook, listener, turn: 17, channel: :signed_note })
    })

  // The maid is with the Captain only at 11:28, and the Count only at 11:38.
  expect not vouched_for(9).cover.holds(:maid, :menu)
  expect not vouched_for(14).cover.holds(:count, :menu)
  var hour = vouched_for(13)
  hour.idle_until(19)
  expect hour.cover.account(:count, :menu)?.since == 19
}

test "each poor answer ends in arrest, for its own reason" {
  expect standing_after(:lucky_guess) is :arrested(_, _, :no_story)
  expect standing_after(:the_truth) is :arrested(_, _, :no_story)
  expect standing_after(:cite(:mouse, witness: :cook)) is :arrested(_, _, :beside_the_point)
  expect standing_after(:cite(:orders, witness: :cook)) is :arrested(_, _, :denied)
  expect standing_after(:cite(:menu, witness: :page)) is :arrested(_, _, :denied)

  // The Count did hear about the menu, as he passed through the kitchen.
  expect standing_after(:cite(:menu, witness: :count)) is :arrested(_, _, :sealed_lips)
}

test "a witness can be sent for at ten to twelve, and no later" {
  turn = each(25, 26)
  var hour = Hour()
  hour.go(:kitchen)
  hour.read(:menu)
  hour.go(:antechamber)
  hour.idle_until(7)
  hour.attempt(:watchword)
  hour.go(:kitchen)
  hour.read(:mouse)
  hour.go(:antechamber)
  hour.attempt(:watchword)
  hour.go(:throne_room)
  hour.idle_until(turn)
  hour.attempt(:poison)
  expect hour.standing is :questioned(_)
  if hour.standing is :questioned(_) { hour.plead(:cite(:mouse, witness: :cook)) }
  if turn == 25 {
    expect hour.turn == noon and hour.doom() == :chandelier
  } else {
    expect hour.standing is :arrested(_, _, :no_time) and hour.doom() == :poison
  }
}
