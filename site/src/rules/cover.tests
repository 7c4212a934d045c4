fn holders(cover: Cover, fact: Fact) -> List<Courtier> {
  Courtier.all.filter(courtier => cover.explains(courtier, fact))
}

fn spread(scene: Scene, until: Turn) -> Cover {
  var cover = Cover()
  cover.witness(scene, none)
  for turn in scene.turn + 1..=until { cover.gossip(turn, none) }
  cover
}

test "the maid carries a scene from the kitchen to the Captain, and then to the Duke" {
  scene = Scene { pretext: :mouse, room: :kitchen, turn: 4 }
  expect holders(spread(scene, 6), :poison) == [Courtier.maid, :cook]
  expect holders(spread(scene, 7), :poison) == [Courtier.captain, :maid, :cook]

  story = spread(scene, 8).explanation(:duke, :poison) else panic("the Duke wasn't told")
  expect story.witness == :maid
  expect story.retellings
    == [Retelling { teller: :maid, listener: :duke, turn: 8, channel: :gossip }]
}

test "a scene covers only its own fact" {
  cover = spread(Scene { pretext: :mouse, room: :kitchen, turn: 1 }, 30)
  expect holders(cover, :watchword).is_empty()
}

test "a notice that's read in an empty room leaves no story" {
  expect spread(Scene { pretext: :slate, room: :stables, turn: 7 }, 30).stories.is_empty()
}

test "the chaplain keeps what he sees to himself, though he meets half the court" {
  cover = spread(Scene { pretext: :draught, room: :chapel, turn: 5 }, 30)
  expect holders(cover, :bookcase) == [Courtier.chaplain]
}
