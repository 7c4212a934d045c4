// The notebook, which is the one thing that survives the bell. Nothing here ever erases a line.
import json { Json }
import ./clock { Turn, noon }
import ./court { Courtier }
import ./errand { Errand }
import ./palace { Room }
import ./secrets { Fact, Pretext }

pub data Notebook {
  facts: Set<Fact> = Set(),
  // The pretexts that you've tried, or been told of.
  leads: Set<Pretext> = Set(),
  rooms: Set<Room> = Set(),
  // The turns at which you know where someone is. It holds no rooms, so no errand can spoil it.
  sightings: Set<(Courtier, Turn)> = Set(),
  // Your earliest win above suspicion.
  best_time: Turn? = none,
}

pub Notebook is Json

pub spec fn Notebook.includes(self, other: Notebook) -> Bool {
  (every fact in other.facts { @facts.has(fact) })
    and (every lead in other.leads { @leads.has(lead) })
    and (every room in other.rooms { @rooms.has(room) })
    and (every sighting in other.sightings { @sightings.has(sighting) })
    and (if other.best_time is some(before) { @best_time is some(best) and best <= before })
}

// From a room, you can see into it and through its open doors.
pub fn is_in_sight(place: Room, from: Room) -> Bool {
  place == from or palace.has_open_door(from, place)
}

pub fn Notebook.look_around(edit self, room: Room, turn: Turn, errand: Errand?) {
  claim @includes(old self)
  claim identical(self, Notebook { ..old self, rooms: @rooms, sightings: @sightings })
  claim every other: Room {
    @rooms.has(other) == ((old @rooms).has(other) or other == room)
  }

  claim every courtier: Courtier {
    every when: Turn {
      is_seen = when == turn and is_in_sight(courtier.room_at(turn, errand), room)
      @sightings.has((courtier, when)) == ((old @sightings).has((courtier, when)) or is_seen)
    }
  }

  @rooms.add(room)
  for courtier in Courtier.all {
    if is_in_sight(courtier.room_at(turn, errand), room) { @sightings.add((courtier, turn)) }
  }
}

pub fn Notebook.note_routine(edit self, courtier: Courtier) {
  claim @includes(old self)
  claim identical(self, Notebook { ..old self, sightings: @sightings })
  claim every other: Courtier {
    every when: Turn {
      @sightings.has((other, when)) == ((old @sightings).has((other, when)) or other == courtier)
    }
  }

  for turn in 0..=noon { @sightings.add((courtier, turn)) }
}

pub fn Notebook.note_leads(edit self, fact: Fact) {
  claim @includes(old self)
  claim identical(self, Notebook { ..old self, leads: @leads })
  claim every lead: Pretext {
    @leads.has(lead) == ((old @leads).has(lead) or lead.fact == fact)
  }

  for pretext in Pretext.all {
    if pretext.fact == fact { @leads.add(pretext) }
  }
}

pub fn Notebook.note_win(edit self, turn: Turn) {
  claim @includes(old self)
  claim identical(self, Notebook {
    ..old self,
    best_time: some(min(turn, old @best_time else noon)),
  })

  @best_time = min(turn, @best_time else noon)
}

pub fn Notebook.whereabouts(self, courtier: Courtier, turn: Turn, errand: Errand?) -> Room? {
  if @sightings.has((courtier, turn)) { some(courtier.room_at(turn, errand)) } else { none }
}

pub fn Notebook.has_met(self, courtier: Courtier) -> Bool {
  claim result == any turn: Turn { @whereabouts(courtier, turn, none) is not none }

  @sightings.any(((seen, _)) => seen == courtier)
}

pub fn Notebook.has_routine(self, courtier: Courtier, from: Size = 0) -> Bool {
  claim result == every turn in from..noon { @sightings.has((courtier, turn)) }

  for turn in from..noon {
    if not @sightings.has((courtier, turn)) { return false }
  }

  true
}
