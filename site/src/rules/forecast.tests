import ./cover { Cover, Occasion }

fn with_routines(courtiers: [Courtier]) -> Notebook {
  var notebook = Notebook {}
  for courtier in courtiers { notebook.note_routine(courtier) }
  notebook
}

// When each courtier really hears of an occasion, leaving out those who saw it.
fn really_heard(room: Room, from: Turn, errand: Errand? = none) -> Map<Courtier, Turn> {
  var cover = Cover()
  cover.witness(Occasion { pretext: :menu, room, turn: from }, errand)
  for turn in from + 1..noon { cover.gossip(turn, errand) }
  Map.of(cover.stories.filter(story => story.since > from), story => (story.holder, story.since))
}

test "with every routine, the forecast is exactly what happens" {
  notebook = with_routines(Courtier.all)
  for room in Room.all {
    for from in 0..noon {
      expected = spread(notebook, known_in(notebook, room, from, none), from, none)
      expect Map.of(expected, step => (step.listener, step.turn)) == really_heard(room, from)
    }
  }
}

test "the forecast follows an errand, from before it or after" (
  is_maid: Bool,
  to: Room,
  sent: Turn,
  from: Turn,
) {
  notebook = with_routines(Courtier.all)
  errand = Errand { servant: if is_maid { :maid } else { :page }, to, sent }
  for witness in Courtier.all {
    room = witness.room_at(from, errand)
    expected = spread(notebook, known_in(notebook, room, from, errand), from, errand)
    expect Map.of(expected, step => (step.listener, step.turn)) == really_heard(room, from, errand)
  }
}

test "with gaps in the notebook, word is never later than forecast" (
  known: List<Courtier>,
  gaps: List<(Courtier, Turn)>,
  witness: Courtier,
  from: Turn,
) {
  var notebook = with_routines(known)
  for gap in gaps { _ = notebook.sightings.swap_remove(gap) }
  room = witness.usual_room_at(from)
  for step in spread(notebook, known_in(notebook, room, from, none), from, none) {
    expect step.listener.usual_room_at(from) == room
      or (really_heard(room, from).get(step.listener) else 99) <= step.turn
  }
}

test "a gap in the sightings splits a stay" {
  notebook = Notebook {
    sightings: Set.of([(Courtier.maid, 0), (:maid, 1), (:maid, 4), (:maid, 5)]),
  }

  expect stays(notebook, :maid, none) == [
    Stay { room: :kitchen, from: 0, until: 2 },
    Stay { room: :kitchen, from: 4, until: 5 },
    Stay { room: :back_stairs, from: 5, until: 6 },
  ]
}

test "a servant's meetings are those in the notebook, from setting off until they're back" {
  everyone = with_routines(Courtier.all)
  tam = Errand { servant: :page, to: :antechamber, sent: 0 }
  expect meetings(everyone, tam) == [Courtier.dowager, :captain]
  expect meetings(with_routines([:page, :captain]), tam) == [Courtier.captain]

  // Pia leaves the cook behind, and passes the Captain and the Duke only on her way back.
  pia = Errand { servant: :maid, to: :laundry, sent: 2 }
  expect meetings(everyone, pia) == [Courtier.count, :captain, :duke]

  // Tam is back on his round at 11:16, which is when he next sees Lady Vesper.
  expect meetings(everyone, Errand { servant: :page, to: :hedge_maze, sent: 4 }).is_empty()
}
