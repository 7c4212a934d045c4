// Works out from the notebook alone how a story will spread.
import ./clock { Turn, noon }
import ./court { Courtier }
import ./cover { Retelling, word_reaches }
import ./errand { Errand }
import ./notebook { Notebook }
import ./palace { Room }

// Who is known to be in a room at a turn.
pub fn known_in(notebook: Notebook, room: Room, turn: Turn, errand: Errand?) -> List<Courtier> {
  claim every courtier: Courtier {
    result.has(courtier)
      == (notebook.sightings.has((courtier, turn)) and courtier.room_at(turn, errand) == room)
  }

  Courtier.all.filter(courtier => notebook.whereabouts(courtier, turn, errand) == room)
}

spec fn will_hear(
  holders: [Courtier],
  from: Turn,
  listener: Courtier,
  turn: Turn,
  errand: Errand?,
) -> Bool {
  any holder in holders { word_reaches(holder, from, listener, turn, errand) }
}

proof fn hears_from(
  holders: [Courtier],
  from: Turn,
  teller: Courtier,
  listener: Courtier,
  turn: Turn,
  errand: Errand?,
) {
  require from < turn and will_hear(holders, from, teller, turn - 1, errand)
  require not teller.is_discreet and teller.room_at(turn, errand) == listener.room_at(turn, errand)
  claim will_hear(holders, from, listener, turn, errand)
}

// The retellings to expect before noon, if `holders` have a story at `from`. A meeting that isn't
// in the notebook is left out, so word may travel faster than this says. It can be slower only if
// you then send a servant on an errand, or take a move back.
pub fn spread(
  notebook: Notebook,
  holders: [Courtier],
  from: Turn,
  errand: Errand?,
) -> List<Retelling> {
  claim every step in result { will_hear(holders, from, step.listener, step.turn, errand) }

  // Each is told by someone who talks, who had heard already, and who is in the same room.
  claim every step in result {
    not step.teller.is_discreet
      and step.turn > from
      and will_hear(holders, from, step.teller, step.turn - 1, errand)
      and step.teller.room_at(step.turn, errand) == step.listener.room_at(step.turn, errand)
  }

  var told = Set.of(holders), retellings = List<Retelling>()
  for turn in from + 1..noon {
    // Whoever is counted as told had really heard by the turn before, and so can pass it on now.
    invariant every courtier in told { will_hear(holders, from, courtier, turn - 1, errand) }

    tellers = Courtier.all.filter(courtier => told.has(courtier) and not courtier.is_discreet)
    prove every teller in tellers {
      will_hear(holders, from, teller, turn - 1, errand) and not teller.is_discreet
    }

    for teller in tellers {
      invariant every courtier in told { will_hear(holders, from, courtier, turn, errand) }

      room = notebook.whereabouts(teller, turn, errand) else continue
      for listener in known_in(notebook, room, turn, errand) {
        if told.has(listener) { continue }
        proof hears_from(holders, from, teller, listener, turn, errand)
        told.add(listener)
        retellings.push(Retelling { teller, listener, turn, channel: :gossip })
      }
    }
  }

  retellings
}

// Whose plans could show a story reaching `listener`: their own, and those of the talkers who have
// it, wherever the notebook has a gap in the turns that are still to come.
pub fn plans_to_ask(
  notebook: Notebook,
  holders: [Courtier],
  listener: Courtier,
  from: Turn,
) -> List<Courtier> {
  Courtier.all.filter(courtier => {
    (courtier == listener or (holders.has(courtier) and not courtier.is_discreet))
      and not notebook.has_routine(courtier, from: from + 1)
  })
}

// Whom the notebook says that a servant would meet before they're back on their round, in the order
// of meeting.
pub fn meetings(notebook: Notebook, errand: Errand) -> List<Courtier> {
  var met = List<Courtier>()
  for turn in 0..noon {
    if not errand.is_under_way(turn) { continue }
    for courtier in known_in(notebook, errand.room_at(turn), turn, errand) {
      if courtier != errand.servant and not met.has(courtier) { met.push(courtier) }
    }
  }

  met
}

// A run of turns that someone is known to spend in one room. `until` is the turn after its last.
pub data Stay { room: Room, from: Turn, until: Turn }

pub fn stays(notebook: Notebook, courtier: Courtier, errand: Errand?) -> List<Stay> {
  var found = List<Stay>()
  for turn in 0..noon {
    room = notebook.whereabouts(courtier, turn, errand) else continue
    if found.last() is some(last) and last.room == room and last.until == turn {
      found[found.size - 1].until = turn + 1
    } else {
      found.push(Stay { room, from: turn, until: turn + 1 })
    }
  }

  found
}
