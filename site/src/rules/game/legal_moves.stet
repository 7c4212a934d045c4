// Which moves can be made. `is_possible` states the rules a second time, to check `allows` by.
part of game

// What you can do while you're at liberty.
spec fn Game.is_possible(self, move: Move) -> Bool {
  (room, turn) = (@hour.room, @hour.turn)
  match move {
    :walk(to) => palace.can_walk(room, to)
    :wait => true
    :consult(pretext) => match pretext.origin {
      :notice(place) => room == place
      :chat(speaker, _) => speaker.room_at(turn, @hour.errand) == room
        and (pretext != :dusting
          or any when in 0..=turn { Courtier.maid.room_at(when, @hour.errand) == :throne_room })
    }
    :pry => room is :guardroom | :chapel | :tower
      and every courtier: Courtier { courtier.room_at(turn, @hour.errand) != room }
    :ask(courtier) => courtier.room_at(turn, @hour.errand) == room
    :use(fact) => @notebook.facts.has(fact) and match fact {
      :watchword => room == :antechamber
      :tunnel => room is :cellar | :stables
      :bookcase => room is :library | :study
      :poison | :chandelier | :traitor =>
        Courtier.duke.room_at(turn, @hour.errand) == room and not @has_warned_of(fact)
    }
    :plead(_) => false
    :send(servant, to) => servant is :maid | :page
      and servant.usual_room_at(turn) == room
      and (every when in 0..noon { @notebook.sightings.has((servant, when)) })
      and to != room
      and @notebook.rooms.has(to)
      and every entry in @diary { entry.move is not :send(_, _) }
  }
}

// Whether you told the Duke to his face in this hour, and got away with it.
spec fn Game.has_warned_of(self, danger: Fact) -> Bool {
  any entry in @diary {
    entry.move == :use(danger)
      and Courtier.duke.room_at(entry.turn, @hour.errand) == entry.room
      and @hour.charge() != Deed { fact: danger, room: entry.room, turn: entry.turn }
  }
}

pub fn Game.allows(self, move: Move) -> Bool {
  // An interrogation takes any answer and nothing else, and an hour that's over takes nothing.
  claim if @hour.standing is :questioned(_) { result == (move is :plead(_)) }
  claim if @is_over() { not result }
  claim if @hour.standing is :free and not @is_over() { result == @is_possible(move) }

  if move is :plead(_) { return @hour.standing is :questioned(_) }
  (room, turn) = (@hour.room, @hour.turn)
  @hour.can_act() and match move {
    :walk(to) => palace.can_walk(room, to)
    :wait | :plead(_) => true
    :consult(pretext) => pretext.is_at(room, turn, @hour.errand)
    :pry => secrets.hidden_in(room) is not none and @hour.company().is_empty()
    :ask(courtier) => courtier.room_at(turn, @hour.errand) == room
    :use(fact) => @notebook.facts.has(fact) and @hour.has_use_for(fact)
    :send(servant, to) => @hour.errand is none
      and servants.has(servant)
      and servant.usual_room_at(turn) == room
      and @notebook.has_routine(servant)
      and to != room
      and @notebook.rooms.has(to)
  }
}

pub fn Game.destinations(self, servant: Courtier) -> List<Room> {
  Room.all.filter(room => @allows(:send(servant, room)))
}

pub fn Game.is_over(self) -> Bool {
  claim result
    == (@hour.standing is :arrested(_, _, _)
      or (@hour.standing is :free and (@hour.turn == noon or @hour.is_won())))

  not @hour.can_act() and @hour.standing is not :questioned(_)
}
