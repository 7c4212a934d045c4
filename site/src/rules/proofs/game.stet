// Lemmas that tie the cover stories to the diary, and then show that an hour can be retraced.
part of game

proof fn explains_what_was_heard(game: Game) {
  claim every courtier: Courtier {
    every fact: Fact {
      game.hour.cover.explains(courtier, fact) == game.could_explain(courtier, fact)
    }
  }

  claim every fact: Fact {
    game.hour.cover.has_story_for(fact)
      == had_story(game.diary, fact, game.hour.turn, game.hour.errand)
  }
}

// A move makes no difference to who had a story before it was made.
proof fn leaves_the_past_alone(diary: [Entry], entry: Entry, errand: Errand?) {
  claim every fact: Fact {
    every turn: Turn {
      if turn <= entry.turn {
        had_story(diary + [entry], fact, turn, errand) == had_story(diary, fact, turn, errand)
      }
    }
  }
}

// Nor does an errand, up to when it's sent.
proof fn heard_as_usual(diary: [Entry], errand: Errand) {
  claim every courtier: Courtier {
    every pretext: Pretext {
      every turn: Turn {
        if turn <= errand.sent {
          has_heard(diary, courtier, pretext, turn, errand)
            == has_heard(diary, courtier, pretext, turn, none)
        }
      }
    }
  }

  claim every fact: Fact {
    every turn: Turn {
      if turn <= errand.sent {
        had_story(diary, fact, turn, errand) == had_story(diary, fact, turn, none)
      }
    }
  }

  prove every entry in diary {
    every turn: Turn {
      every source: Courtier {
        every listener: Courtier {
          if entry.arrival() <= turn <= errand.sent {
            word_reaches(source, entry.arrival(), listener, turn, errand)
              == word_reaches(source, entry.arrival(), listener, turn, none)
          }
        }
      }
    }
  } by {
    cover.word_went_as_usual(errand, entry.arrival(), turn)
  }
}

// What's been heard after one more move comes from those who had heard before it, or who saw it.
proof fn word_goes_on(
  diary: [Entry],
  entry: Entry,
  turn: Turn,
  listener: Courtier,
  pretext: Pretext,
  errand: Errand?,
) {
  require entry.turn <= turn
  require every earlier in diary {
    (earlier.turn < entry.turn and earlier.arrival() <= entry.turn) or earlier.move is :use(_)
  }

  claim has_heard(diary + [entry], listener, pretext, turn, errand) == any source: Courtier {
    (has_heard(diary, source, pretext, entry.turn, errand)
        and word_reaches(source, entry.turn, listener, turn, errand))
      or entry.informs(source, listener, pretext, turn, errand)
  }

  prove every earlier in diary {
    every source: Courtier {
      if earlier.arrival() <= entry.turn {
        word_reaches(source, earlier.arrival(), listener, turn, errand) == any relay: Courtier {
          word_reaches(source, earlier.arrival(), relay, entry.turn, errand)
            and word_reaches(relay, entry.turn, listener, turn, errand)
        }
      }
    }
  } by {
    cover.word_is_relayed(earlier.arrival(), entry.turn, turn, errand)
  }
}

// If the stories matched the diary before a move, and spread as gossip does, they still match it.
proof fn keeps_up_with_diary(
  diary: [Entry],
  entry: Entry,
  before: Cover,
  after: Cover,
  turn: Turn,
  errand: Errand?,
) {
  require entry.turn <= turn and is_what_was_heard(before, diary, entry.turn, errand)
  require every earlier in diary {
    (earlier.turn < entry.turn and earlier.arrival() <= entry.turn) or earlier.move is :use(_)
  }

  require every listener: Courtier {
    every pretext: Pretext {
      after.holds(listener, pretext) == any source: Courtier {
        (before.holds(source, pretext) and word_reaches(source, entry.turn, listener, turn, errand))
          or entry.informs(source, listener, pretext, turn, errand)
      }
    }
  }

  claim is_what_was_heard(after, diary + [entry], turn, errand)

  prove every listener: Courtier {
    every pretext: Pretext {
      after.holds(listener, pretext) == has_heard(diary + [entry], listener, pretext, turn, errand)
    }
  } by {
    word_goes_on(diary, entry, turn, listener, pretext, errand)
  }
}

// If some moves can all be made, so can the first few.
proof fn needs_every_move(start: Game, moves: [Move], count: Int) {
  require 0 <= count <= moves.size
  claim if start.after_each(moves) is not none { start.after_each(moves[..count]) is not none }

  if count < moves.size { needs_every_move(start, moves[..moves.size - 1], count) }
}

proof fn earlier_entries_come_first(diary: [Entry], turn: Turn) {
  require is_in_order(diary)

  spec earlier = diary.filter(entry => entry.turn < turn)
  claim earlier.size <= diary.size and earlier == diary[..earlier.size]

  if diary.size > 0 { earlier_entries_come_first(diary[..diary.size - 1], turn) }
}

// Two games are at the same point of the same hour, and you know no less in the second.
spec fn is_in_step(first: Game, second: Game) -> Bool {
  identical(first.hour, second.hour)
    and first.diary == second.diary
    and (every fact in first.notebook.facts { second.notebook.facts.has(fact) })
    and (every room: Room {
      if first.notebook.rooms.has(room) { second.notebook.rooms.has(room) }
    })
    and every courtier: Courtier {
      every turn: Turn {
        if first.notebook.sightings.has((courtier, turn)) {
          second.notebook.sightings.has((courtier, turn))
        }
      }
    }
}

proof fn takes_a_step(first: Game, second: Game, move: Move) {
  require is_in_step(first, second)
  claim if first.after(move) is some(one) and second.after(move) is some(other) {
    is_in_step(one, other)
  }
}

proof fn allows_no_less(first: Game, second: Game, move: Move) {
  require is_in_step(first, second) and first.allows(move)
  claim second.allows(move)
}

proof fn stays_in_step(first: Game, second: Game, moves: [Move]) {
  require is_in_step(first, second)
  claim if first.after_each(moves) is some(one) and second.after_each(moves) is some(other) {
    is_in_step(one, other)
  }

  if moves.last() is some(last) {
    earlier = moves[..moves.size - 1]
    stays_in_step(first, second, earlier)
    if first.after_each(earlier) is some(one) and second.after_each(earlier) is some(other) {
      takes_a_step(one, other, last)
    }
  }
}

proof fn diary_only_grows(start: Game, moves: [Move], count: Int) {
  require 0 <= count <= moves.size and start.diary.is_empty()
  claim if start.after_each(moves) is some(end) {
    end.diary.size == moves.size
      and start.after_each(moves[..count]) is some(midway)
      and midway.diary == end.diary[..count]
  }

  if moves.size > 0 {
    diary_only_grows(start, moves[..moves.size - 1], min(count, moves.size - 1))
  }
}

// Knowing more never rules a move out, so none of last hour's moves is refused in this one.
proof fn retraces_in_full(
  start: Game,
  end: Game,
  woken: Game,
  retraced: Game,
  moves: [Move],
  count: Int,
) {
  require 0 <= count <= moves.size and start.diary.is_empty() and is_in_step(start, woken)
  require identical(start.after_each(moves), some(end))
    and retraced.is_retraced(woken, moves[..count])
  claim count <= end.diary.size and retraced.diary == end.diary[..count]

  made = retraced.diary.size
  diary_only_grows(start, moves, made)
  stays_in_step(start, woken, moves[..made])
  if made < count {
    needs_every_move(start, moves, made + 1)
    if start.after_each(moves[..made]) is some(midway) {
      allows_no_less(midway, retraced, moves[made])
    }
  }
}

proof fn repeats_the_diary(ended: Game, turn: Turn, woken: Game, retraced: Game) {
  spec repeated = ended.diary.filter(entry => entry.turn < turn)

  require woken.diary.is_empty()
    and identical(woken.hour, Hour())
    and woken.notebook.includes(ended.notebook)
  require retraced.is_retraced(woken, repeated.map(entry => entry.move))

  claim if ended.is_replayable() { retraced.diary == repeated }

  earlier_entries_come_first(ended.diary, turn)
  if ended.is_replayable() and ended.at_eleven() is some(start) {
    retraces_in_full(start, ended, woken, retraced, ended.moves(), repeated.size)
  }
}

// Whatever you pry into again, you had found already.
proof fn finds_nothing_new(ended: Game, retraced: Game) {
  claim if every entry in retraced.diary { ended.diary.has(entry) } {
    every fact: Fact {
      if retraced.notebook.facts.has(fact) {
        retraced.remembered.facts.has(fact) or ended.notebook.facts.has(fact)
      }
    }
  }
}

// `known.includes(notebook)`, put in the same terms as `is_written_up`.
spec fn is_within(notebook: Notebook, known: Notebook) -> Bool {
  (every fact: Fact {
    if notebook.facts.has(fact) { known.facts.has(fact) }
  })
    and (every lead: Pretext {
      if notebook.leads.has(lead) { known.leads.has(lead) }
    })
    and (every room: Room {
      if notebook.rooms.has(room) { known.rooms.has(room) }
    })
    and (every courtier: Courtier {
      every turn: Turn {
        if notebook.sightings.has((courtier, turn)) { known.sightings.has((courtier, turn)) }
      }
    })
    and (if notebook.best_time is some(best) { known.best_time is some(other) and other <= best })
}

proof fn is_within_if_included(notebook: Notebook, known: Notebook) {
  claim is_within(notebook, known) == known.includes(notebook)
}

// Short of a win, a move teaches the same in both games.
proof fn teaches_no_more(first: Game, second: Game, move: Move, known: Notebook) {
  require is_in_step(first, second) and is_within(second.notebook, known)
  claim if first.after(move) is some(one) and second.after(move) is some(other) {
    if is_within(one.notebook, known) and not one.hour.is_won() { is_within(other.notebook, known) }
  }

  takes_a_step(first, second, move)
}

proof fn learns_no_more(first: Game, second: Game, moves: [Move], known: Notebook) {
  require is_in_step(first, second) and is_within(second.notebook, known)
  claim if first.after_each(moves) is some(one) and second.after_each(moves) is some(other) {
    if known.includes(one.notebook) and not one.hour.is_won() { is_within(other.notebook, known) }
  }

  if moves.last() is some(last) {
    earlier = moves[..moves.size - 1]
    learns_no_more(first, second, earlier, known)
    stays_in_step(first, second, earlier)
    if first.after_each(earlier) is some(one)
        and second.after_each(earlier) is some(other)
        and one.after(last) is some(end)
        and known.includes(end.notebook) {
      is_within_if_included(end.notebook, known)
      prove known.includes(one.notebook) and not one.hour.is_won()
      teaches_no_more(one, other, last, known)
    }
  }
}

proof fn stops_one_move_short(game: Game, woken: Game, earlier: Game) {
  require game.can_take_back() and woken.diary.is_empty() and identical(woken.hour, Hour())
  require woken.notebook.includes(game.notebook)
  require identical(woken.remembered, game.notebook)
    and is_written_up(woken.notebook, game.notebook, :wait, woken.hour)
  require earlier.is_retraced(woken, game.moves()[..game.diary.size - 1])
  claim if game.is_replayable() {
    game.before_last_move() is some(before)
      and is_in_step(before, earlier)
      and earlier.diary == game.diary[..game.diary.size - 1]
      and before.hour.can_act()
      and before.hour.turn == game.hour.turn - 1
      and game.notebook.includes(earlier.notebook)
  }

  if game.is_replayable() and game.at_eleven() is some(start) {
    kept = game.moves()[..game.diary.size - 1]
    prove game.notebook.includes(start.notebook)
    prove is_in_step(start, woken)
    retraces_in_full(start, game, woken, earlier, game.moves(), kept.size)
    stays_in_step(start, woken, kept)
    is_within_if_included(start.notebook, game.notebook)
    prove is_written_up(start.notebook, game.remembered, :wait, woken.hour)
    prove is_within(woken.notebook, game.notebook)
    learns_no_more(start, woken, kept, game.notebook)
    is_within_if_included(earlier.notebook, game.notebook)
  }
}
