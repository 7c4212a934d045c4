// Making a list of moves again. Loading a save, retracing after a bell and taking back all do that.
part of game

// `play`, in a form that a claim can call.
fn Game.after(self, move: Move) -> Game? {
  var next = copy self
  if next.play(move) { some(next) } else { none }
}

// Where some moves lead, or none if one of them can't be made.
pub spec fn Game.after_each(self, moves: [Move]) -> Game? {
  claim if result is some(end) { end.notebook.includes(@notebook) }

  last = moves.last() else return some(self)
  (try @after_each(moves[..moves.size - 1])).after(last)
}

// Eleven o'clock, with the notebook that you woke with, or the one that you had when you last took
// a move back. It's optional so that a proof can tell that the call returned.
fn Game.replay_start(self) -> Game? { some(Game(remembered: @remembered, bells: @bells)) }

// Whether the moves in the diary, made again from `replay_start`, lead to just this game.
pub spec fn Game.is_replayable(self) -> Bool {
  @replay_start() is some(start) and identical(start.after_each(@moves()), some(self))
}

// Whether this is `start` after as many of the moves as could be made, in order.
pub spec fn Game.is_retraced(self, start: Game, moves: [Move]) -> Bool {
  made = @diary.size - start.diary.size
  0 <= made <= moves.size
    and identical(start.after_each(moves[..made]), some(self))
    and (made == moves.size or not @allows(moves[made]))
}

// Makes moves in order, and stops at the first that can't be made.
pub fn Game.retrace(edit self, moves: [Move]) {
  claim @notebook.includes(old @notebook)
  claim identical(@remembered, old @remembered) and @bells == old @bells
  claim @is_retraced(old self, moves)
  claim if (old self).after_each(moves) is some(end) { identical(self, end) }
  claim if (old self).is_replayable() { @is_replayable() }

  for at, move in moves {
    invariant @diary.size == old @diary.size + at
    invariant if (old self).is_replayable() { @is_replayable() }
    invariant identical((old self).after_each(moves[..at]), some(self))

    proof needs_every_move(old self, moves, at + 1)
    if not @play(move) { return }
  }
}
