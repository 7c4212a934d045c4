fn holders(cover: Cover, fact: Fact) -> List<Courtier> {
  Courtier.all.filter(courtier => cover.explains(courtier, fact))
}

fn spread(occasion: Occasion, until: Turn) -> Cover {
  var cover = Cover()
  cover.witness(occasion, none)
  for turn in occasion.turn + 1..=until { cover.gossip(turn, none) }
  cover
}

test "the maid carries a story from the kitchen to the Captain, and then to the Duke" {
  occasion = Occasion { pretext: :mouse, room: :kitchen, turn: 4 }
  expect holders(spread(occasion, 6), :poison) == [Courtier.maid, :cook]
  expect holders(spread(occasion, 7), :poison) == [Courtier.captain, :maid, :cook]

  story = spread(occasion, 8).explanation(:duke, :poison) else panic("the Duke wasn't told")
  expect story.witness == :maid
  expect story.retellings
    == [Retelling { teller: :maid, listener: :duke, turn: 8, channel: :gossip }]
}

test "a story covers only its own fact" {
  cover = spread(Occasion { pretext: :mouse, room: :kitchen, turn: 1 }, 30)
  expect holders(cover, :watchword).is_empty()
}

test "a notice that's read in an empty room leaves no story" {
  expect spread(Occasion { pretext: :slate, room: :stables, turn: 7 }, 30).stories.is_empty()
}

test "the chaplain keeps what he sees to himself, though he meets half the court" {
  cover = spread(Occasion { pretext: :draught, room: :chapel, turn: 5 }, 30)
  expect holders(cover, :bookcase) == [Courtier.chaplain]
}
