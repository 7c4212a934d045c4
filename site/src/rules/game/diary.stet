// The diary of this hour's moves, and what follows from it alone: where you were, and who has heard
// of what. The claims on a Game check the cover stories against that.
part of game

// A move, with when and where it was made.
pub data Entry { turn: Turn, room: Room, move: Move }

spec fn entry_for(deed: Deed) -> Entry {
  Entry { turn: deed.turn, room: deed.room, move: :use(deed.fact) }
}

// Whether a move gave a courtier a story at first hand, by what they saw or by a witness's note.
spec fn Entry.shows(self, courtier: Courtier, pretext: Pretext, errand: Errand?) -> Bool {
  match @move {
    :consult(seen) => seen == pretext and courtier.room_at(@turn, errand) == @room
    :plead(:cite(cited, _)) =>
      cited == pretext and secrets.sees_use(courtier, cited.fact, @room, @turn, errand)
    else => false
  }
}

// When what a move shows gets to them. A note has to be fetched first.
spec fn Entry.arrival(self) -> Int {
  if @move is :plead(_) { @turn + note_turns } else { @turn }
}

// Whether a move gave `source` a story, and word of it has gone from them to `listener` by `turn`.
spec fn Entry.informs(
  self,
  source: Courtier,
  listener: Courtier,
  pretext: Pretext,
  turn: Turn,
  errand: Errand?,
) -> Bool {
  @turn < turn
    and @arrival() <= turn
    and @shows(source, pretext, errand)
    and word_reaches(source, @arrival(), listener, turn, errand)
}

// Whether a courtier has seen or been told of a pretext by `turn`, going by your moves alone.
spec fn has_heard(
  diary: [Entry],
  courtier: Courtier,
  pretext: Pretext,
  turn: Turn,
  errand: Errand?,
) -> Bool {
  any entry in diary {
    any source: Courtier { entry.informs(source, courtier, pretext, turn, errand) }
  }
}

// Whether any courtier at all had a story for a fact at `turn`.
spec fn had_story(diary: [Entry], fact: Fact, turn: Turn, errand: Errand?) -> Bool {
  any courtier: Courtier {
    any pretext: Pretext {
      pretext.fact == fact and has_heard(diary, courtier, pretext, turn, errand)
    }
  }
}

spec fn is_what_was_heard(stories: Cover, diary: [Entry], turn: Turn, errand: Errand?) -> Bool {
  every courtier: Courtier {
    every pretext: Pretext {
      stories.holds(courtier, pretext) == has_heard(diary, courtier, pretext, turn, errand)
    }
  }
}

spec fn is_in_order(diary: [Entry]) -> Bool {
  every later in 0..diary.size {
    every earlier in 0..later { diary[earlier].turn <= diary[later].turn }
  }
}

spec fn Game.could_explain(self, courtier: Courtier, fact: Fact) -> Bool {
  any pretext: Pretext {
    pretext.fact == fact and has_heard(@diary, courtier, pretext, @hour.turn, @hour.errand)
  }
}

pub fn Game.moves(self) -> List<Move> { @diary.map(entry => entry.move) }

// Where you were at a time in this hour. For a time that's still to come, it's where you are.
pub fn Game.room_at(self, turn: Turn) -> Room {
  if turn >= @hour.turn { return @hour.room }
  @diary.last_where(entry => entry.turn <= turn)?.room else never
}

// A move keeps you where you made it until it's over, and doesn't change where you were before.
pub proof fn leaves_a_trail(game: Game, move: Move, turn: Turn) {
  claim if game.after(move) is some(next) {
    room = next.room_at(turn)
    if turn < game.hour.turn {
      room == game.room_at(turn)
    } else {
      room == if turn < next.hour.turn { game.hour.room } else { next.hour.room }
    }
  }
}
