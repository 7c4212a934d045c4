// Lemmas that tie the cover stories to the diary, for `Game.play`.
part of game

proof fn explains_what_was_heard(game: Game) {
  claim every courtier: Courtier {
    every fact: Fact {
      game.hour.cover.explains(courtier, fact) == game.could_explain(courtier, fact)
    }
  }

  claim every fact: Fact {
    game.hour.cover.has_story_for(fact)
      == had_story(game.diary, fact, game.hour.turn, game.hour.errand)
  }
}

// A move makes no difference to who had a story before it was made.
proof fn leaves_the_past_alone(diary: [Entry], entry: Entry, errand: Errand?) {
  claim every fact: Fact {
    every turn: Turn {
      if turn <= entry.turn {
        had_story(diary + [entry], fact, turn, errand) == had_story(diary, fact, turn, errand)
      }
    }
  }
}

// Nor does an errand, up to when it's sent.
proof fn heard_as_usual(diary: [Entry], errand: Errand) {
  claim every courtier: Courtier {
    every pretext: Pretext {
      every turn: Turn {
        if turn <= errand.sent {
          has_heard(diary, courtier, pretext, turn, errand)
            == has_heard(diary, courtier, pretext, turn, none)
        }
      }
    }
  }

  claim every fact: Fact {
    every turn: Turn {
      if turn <= errand.sent {
        had_story(diary, fact, turn, errand) == had_story(diary, fact, turn, none)
      }
    }
  }

  prove every entry in diary {
    every turn: Turn {
      every source: Courtier {
        every listener: Courtier {
          if entry.arrival() <= turn <= errand.sent {
            word_reaches(source, entry.arrival(), listener, turn, errand)
              == word_reaches(source, entry.arrival(), listener, turn, none)
          }
        }
      }
    }
  } by {
    cover.word_went_as_usual(errand, entry.arrival(), turn)
  }
}

// What's been heard after one more move comes from those who had heard before it, or who saw it.
proof fn word_goes_on(
  diary: [Entry],
  entry: Entry,
  turn: Turn,
  listener: Courtier,
  pretext: Pretext,
  errand: Errand?,
) {
  require entry.turn <= turn
  require every earlier in diary {
    (earlier.turn < entry.turn and earlier.arrival() <= entry.turn) or earlier.move is :use(_)
  }

  claim has_heard(diary + [entry], listener, pretext, turn, errand) == any source: Courtier {
    (has_heard(diary, source, pretext, entry.turn, errand)
        and word_reaches(source, entry.turn, listener, turn, errand))
      or entry.informs(source, listener, pretext, turn, errand)
  }

  prove every earlier in diary {
    every source: Courtier {
      if earlier.arrival() <= entry.turn {
        word_reaches(source, earlier.arrival(), listener, turn, errand) == any relay: Courtier {
          word_reaches(source, earlier.arrival(), relay, entry.turn, errand)
            and word_reaches(relay, entry.turn, listener, turn, errand)
        }
      }
    }
  } by {
    cover.word_is_relayed(earlier.arrival(), entry.turn, turn, errand)
  }
}

// If the stories matched the diary before a move, and spread as gossip does, they still match it.
proof fn keeps_up_with_diary(
  diary: [Entry],
  entry: Entry,
  before: Cover,
  after: Cover,
  turn: Turn,
  errand: Errand?,
) {
  require entry.turn <= turn and is_what_was_heard(before, diary, entry.turn, errand)
  require every earlier in diary {
    (earlier.turn < entry.turn and earlier.arrival() <= entry.turn) or earlier.move is :use(_)
  }

  require every listener: Courtier {
    every pretext: Pretext {
      after.holds(listener, pretext) == any source: Courtier {
        (before.holds(source, pretext) and word_reaches(source, entry.turn, listener, turn, errand))
          or entry.informs(source, listener, pretext, turn, errand)
      }
    }
  }

  claim is_what_was_heard(after, diary + [entry], turn, errand)

  prove every listener: Courtier {
    every pretext: Pretext {
      after.holds(listener, pretext) == has_heard(diary + [entry], listener, pretext, turn, errand)
    }
  } by {
    word_goes_on(diary, entry, turn, listener, pretext, errand)
  }
}

// What the hour's own claims say that a move does to the cover stories.
spec fn has_spread_by(move: Move, before: Hour, after: Hour) -> Bool {
  (since, turn, errand) = (before.turn, after.turn, after.errand)
  if move is :consult(pretext) {
    after.cover.has_spread_with(before.cover, pretext, before.company(), since, since, turn, errand)
  } else if after.standing is :free
      and move is :plead(:cite(pretext, _))
      and before.charge() is some(deed) {
    after.cover.has_spread_with(
      before.cover,
      pretext,
      deed.audience(errand),
      turn,
      since,
      turn,
      errand,
    )
  } else {
    after.cover.has_spread(before.cover, since, turn, errand)
  }
}

// After a move, the stories still match the diary, and who had one earlier is as it was.
proof fn stories_follow_the_move(game: Game, move: Move, after: Hour) {
  spec before = game.hour
  spec entry = Entry { turn: before.turn, room: before.room, move }

  require game.allows(move) and has_spread_by(move, before, after)
  require after.errand
    == if move is :send(servant, to) {
      some(Errand { servant, to, sent: before.turn })
    } else {
      before.errand
    }

  require after.turn
    == if after.standing is :free { max(entry.arrival(), before.turn + 1) } else { before.turn }
  require if after.standing is not :free { move is :use(_) | :plead(_) }
  require if after.standing is :free and move is :plead(plea) {
    plea is :cite(pretext, _) and before.charge()?.fact == pretext.fact
  }

  claim is_what_was_heard(after.cover, game.diary + [entry], after.turn, after.errand)
  claim every fact: Fact {
    every turn: Turn {
      if turn <= before.turn {
        had_story(game.diary + [entry], fact, turn, after.errand)
          == had_story(game.diary, fact, turn, before.errand)
      }
    }
  }

  if move is :send(servant, to) {
    heard_as_usual(game.diary, Errand { servant, to, sent: entry.turn })
  }

  // A note's readers are those whom the diary says that it reached.
  prove if after.standing is :free
      and move is :plead(:cite(pretext, _))
      and before.charge() is some(deed) {
    every source: Courtier {
      entry.shows(source, pretext, after.errand) == deed.audience(after.errand).has(source)
        and entry.arrival() == after.turn
    }
  }

  prove if move is :consult(pretext) {
    every source: Courtier {
      entry.shows(source, pretext, after.errand) == before.company().has(source)
    }
  }

  keeps_up_with_diary(game.diary, entry, before.cover, after.cover, after.turn, after.errand)
  leaves_the_past_alone(game.diary, entry, after.errand)
}
