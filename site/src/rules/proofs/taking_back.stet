// Lemmas that taking back undoes the last move and teaches nothing, for `Game.taken_back`.
part of game

// `known.includes(notebook)`, put in the same terms as `is_written_up`.
spec fn is_within(notebook: Notebook, known: Notebook) -> Bool {
  (every fact: Fact {
    if notebook.facts.has(fact) { known.facts.has(fact) }
  })
    and (every lead: Pretext {
      if notebook.leads.has(lead) { known.leads.has(lead) }
    })
    and (every room: Room {
      if notebook.rooms.has(room) { known.rooms.has(room) }
    })
    and (every courtier: Courtier {
      every turn: Turn {
        if notebook.sightings.has((courtier, turn)) { known.sightings.has((courtier, turn)) }
      }
    })
    and (if notebook.best_time is some(best) { known.best_time is some(other) and other <= best })
}

proof fn is_within_if_included(notebook: Notebook, known: Notebook) {
  claim is_within(notebook, known) == known.includes(notebook)
}

// Short of a win, repeating a move in `second` adds nothing to `known`, if that has all that the
// move taught in `first`.
proof fn repeated_move_teaches_nothing_new(first: Game, second: Game, move: Move, known: Notebook) {
  require is_in_step(first, second) and is_within(second.notebook, known)
  claim if first.after(move) is some(one) and second.after(move) is some(other) {
    if is_within(one.notebook, known) and not one.hour.is_won() { is_within(other.notebook, known) }
  }

  takes_a_step(first, second, move)
}

// The same for a list of moves, which is why taking back adds nothing to the notebook.
proof fn replay_teaches_nothing_new(first: Game, second: Game, moves: [Move], known: Notebook) {
  require is_in_step(first, second) and is_within(second.notebook, known)
  claim if first.after_each(moves) is some(one) and second.after_each(moves) is some(other) {
    if known.includes(one.notebook) and not one.hour.is_won() { is_within(other.notebook, known) }
  }

  if moves.last() is some(last) {
    earlier = moves[..moves.size - 1]
    replay_teaches_nothing_new(first, second, earlier, known)
    stays_in_step(first, second, earlier)
    if first.after_each(earlier) is some(one)
        and second.after_each(earlier) is some(other)
        and one.after(last) is some(end)
        and known.includes(end.notebook) {
      is_within_if_included(end.notebook, known)
      prove known.includes(one.notebook) and not one.hour.is_won()
      repeated_move_teaches_nothing_new(one, other, last, known)
    }
  }
}

// Playing all but the last move again, from `woken` with the notebook as it is now, gives an
// `earlier` game that has the hour as it was before that move, and no new line in its notebook.
proof fn replay_undoes_only_the_last_move(game: Game, woken: Game, earlier: Game) {
  require game.can_take_back() and woken.diary.is_empty() and identical(woken.hour, Hour())
  require woken.notebook.includes(game.notebook)
  require identical(woken.remembered, game.notebook)
    and is_written_up(woken.notebook, game.notebook, :wait, woken.hour)
  require earlier.is_retraced(woken, game.moves()[..game.diary.size - 1])
  claim if game.is_replayable() {
    game.before_last_move() is some(before)
      and is_in_step(before, earlier)
      and earlier.diary == game.diary[..game.diary.size - 1]
      and before.hour.can_act()
      and before.hour.turn == game.hour.turn - 1
      and game.notebook.includes(earlier.notebook)
  }

  if game.is_replayable() and game.replay_start() is some(start) {
    kept = game.moves()[..game.diary.size - 1]
    prove game.notebook.includes(start.notebook)
    prove is_in_step(start, woken)
    retraces_in_full(start, game, woken, earlier, game.moves(), kept.size)
    stays_in_step(start, woken, kept)
    is_within_if_included(start.notebook, game.notebook)
    prove is_written_up(start.notebook, game.remembered, :wait, woken.hour)
    prove is_within(woken.notebook, game.notebook)
    replay_teaches_nothing_new(start, woken, kept, game.notebook)
    is_within_if_included(earlier.notebook, game.notebook)
  }
}
