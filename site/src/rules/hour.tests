// Walks a shortest way, as someone would who knew the whole palace.
fn Hour.go(edit self, to: Room) {
  for room in palace.route(@room, to, Set.of(Room.all)) else panic("there's no way there") {
    if @can_act() { @walk(room) }
  }
}

fn Hour.idle_until(edit self, turn: Turn) {
  while @can_act() and @turn < turn { @wait() }
}

fn Hour.read(edit self, pretext: Pretext) {
  if @can_act() { @consult(pretext) }
}

fn Hour.attempt(edit self, fact: Fact) {
  if @can_act() { @use(fact) }
}

// Reads the menu in front of the maid and the cook, and gets to the Captain a turn before the maid.
fn ahead_of_the_maid() -> Hour {
  var hour = Hour()
  hour.go(:kitchen)
  hour.read(:menu)
  hour.go(:antechamber)
  hour.idle_until(6)
  hour
}

test "the Captain challenges the watchword until the maid has told him about the menu" {
  var early = ahead_of_the_maid()
  early.attempt(:watchword)
  deed = Deed { fact: :watchword, room: :antechamber, turn: 6 }
  expect early.standing == :questioned(Challenge { courtier: :captain, deed })
  expect early.room == :antechamber and early.miracles.is_empty()

  var patient = ahead_of_the_maid()
  patient.idle_until(7)
  patient.attempt(:watchword)
  expect patient.standing == :free
  expect (patient.room, patient.turn) == (Room.study, 8)
  expect patient.miracles[0].explanations.map(story => story.holder) == [Courtier.maid, :captain]
}

test "what nobody sees needs no explanation" {
  var hour = Hour()
  hour.go(:cellar)
  hour.idle_until(3)
  hour.attempt(:tunnel)
  expect hour.room == :stables and hour.miracles[0].explanations.is_empty()
}

test "someone at the far end of the tunnel can challenge you" {
  var hour = Hour()
  hour.go(:cellar)
  hour.idle_until(4)
  hour.attempt(:tunnel)
  expect hour.standing is :questioned(Challenge { courtier: :page, .. })
}
