// Works out from the notebook alone how a story will spread.
import ./clock { Turn, noon }
import ./court { Courtier }
import ./cover { Retelling }
import ./notebook { Notebook }
import ./palace { Room }

// Who is known to be in a room at a turn.
pub fn known_in(notebook: Notebook, room: Room, turn: Turn) -> List<Courtier> {
  Courtier.all.filter(courtier => notebook.whereabouts(courtier, turn) == room)
}

// The retellings to expect before noon, if `holders` have a story at `from`. A meeting that isn't
// in the notebook is left out, so word may travel faster than this says, but never more slowly.
pub fn spread(notebook: Notebook, holders: [Courtier], from: Turn) -> List<Retelling> {
  var told = Set.of(holders), retellings = List<Retelling>()
  for turn in from + 1..noon {
    tellers = Courtier.all.filter(courtier => told.has(courtier) and not courtier.is_discreet)
    for teller in tellers {
      room = notebook.whereabouts(teller, turn) else continue
      for listener in known_in(notebook, room, turn) {
        if told.has(listener) { continue }
        told.add(listener)
        retellings.push(Retelling { teller, listener, turn, channel: :gossip })
      }
    }
  }

  retellings
}

// A run of turns that someone is known to spend in one room. `until` is the turn after its last.
pub data Stay { room: Room, from: Turn, until: Turn }

pub fn stays(notebook: Notebook, courtier: Courtier) -> List<Stay> {
  var found = List<Stay>()
  for turn in 0..noon {
    room = notebook.whereabouts(courtier, turn) else continue
    if found.last() is some(last) and last.room == room and last.until == turn {
      found[found.size - 1].until = turn + 1
    } else {
      found.push(Stay { room, from: turn, until: turn + 1 })
    }
  }

  found
}
