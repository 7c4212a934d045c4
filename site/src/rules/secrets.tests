import ./clock

test "every fact can be found out, and has two pretexts" {
  for fact in Fact.all {
    expect dangers.has(fact) != Room.all.any(room => hidden_in(room) == fact)
    expect Pretext.all.count(pretext => pretext.fact == fact) == 2
  }
}

test "the maid has nothing to say of the throne until she has dusted it" {
  expect not Pretext.dusting.is_at(:study, 8, none)
  expect Pretext.dusting.is_at(:throne_room, 9, none)
  expect not Pretext.dusting.is_at(:study, 9, none)
}

test "a hidden way is seen from both ends, and the watchword is heard on one side" {
  expect sees_use(:duke, :bookcase, :library, 14, none)
    and sees_use(:chaplain, :bookcase, :library, 14, none)
  expect not sees_use(:duke, :bookcase, :library, 22, none)
  expect sees_use(:captain, :watchword, :antechamber, 14, none)
  expect not sees_use(:duke, :watchword, :antechamber, 14, none)
}

test "the Captain is sure to see the watchword used, the Duke a warning, and nobody a hidden way" {
  expect sure_to_see(:watchword) == Courtier.captain
  for danger in dangers { expect sure_to_see(danger) == Courtier.duke }
  expect sure_to_see(:tunnel) is none and sure_to_see(:bookcase) is none
}

test "an errand can bring the maid to the throne early, or never" {
  early = Errand { servant: :maid, to: :throne_room, sent: 2 }
  expect not Pretext.dusting.is_at(:study, 6, early)
    and Pretext.dusting.is_at(:throne_room, 7, early)

  astray = Errand { servant: :maid, to: :stables, sent: 2 }
  for turn in 0..=clock.noon {
    expect not Room.all.any(room => Pretext.dusting.is_at(room, turn, astray))
  }
}
