// Lemmas that tie the cover stories to the diary.
part of game

proof fn explains_what_was_heard(game: Game) {
  claim every courtier: Courtier {
    every fact: Fact {
      game.hour.cover.explains(courtier, fact) == game.could_explain(courtier, fact)
    }
  }
}

// What's been heard after one more move comes from those who had heard before it, or who saw it.
proof fn word_goes_on(
  diary: [Entry],
  entry: Entry,
  turn: Turn,
  listener: Courtier,
  pretext: Pretext,
) {
  require entry.turn <= turn
  require every earlier in diary { earlier.turn < entry.turn or earlier.move is :use(_) }
  claim has_heard(diary + [entry], listener, pretext, turn) == any source: Courtier {
    (has_heard(diary, source, pretext, entry.turn)
        or (entry.turn < turn and entry.shows(source, pretext)))
      and word_reaches(source, entry.turn, listener, turn)
  }

  prove every earlier in diary {
    every source: Courtier {
      if earlier.turn < entry.turn {
        word_reaches(source, earlier.turn, listener, turn) == any relay: Courtier {
          word_reaches(source, earlier.turn, relay, entry.turn)
            and word_reaches(relay, entry.turn, listener, turn)
        }
      }
    }
  } by {
    cover.word_is_relayed(earlier.turn, entry.turn, turn)
  }
}

proof fn keeps_up_with_diary(
  diary: [Entry],
  entry: Entry,
  before: Cover,
  after: Cover,
  turn: Turn,
) {
  require entry.turn <= turn and is_what_was_heard(before, diary, entry.turn)
  require every earlier in diary { earlier.turn < entry.turn or earlier.move is :use(_) }
  require every listener: Courtier {
    every pretext: Pretext {
      after.holds(listener, pretext) == any source: Courtier {
        (before.holds(source, pretext) or (entry.turn < turn and entry.shows(source, pretext)))
          and word_reaches(source, entry.turn, listener, turn)
      }
    }
  }

  claim is_what_was_heard(after, diary + [entry], turn)

  prove every listener: Courtier {
    every pretext: Pretext {
      after.holds(listener, pretext) == has_heard(diary + [entry], listener, pretext, turn)
    }
  } by {
    word_goes_on(diary, entry, turn, listener, pretext)
  }
}

proof fn needs_every_move(start: Game, moves: [Move], count: Int) {
  require 0 <= count <= moves.size
  claim if start.after_each(moves) is not none { start.after_each(moves[..count]) is not none }

  if count < moves.size { needs_every_move(start, moves[..moves.size - 1], count) }
}
