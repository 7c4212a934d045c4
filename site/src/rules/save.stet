// A game as it's kept in the browser. The hour is saved as its moves and is played again from
// them, so no saved text, however it was edited, can hold a cover story that wasn't earned.
import json { Json }
import ./clock { Turn }
import ./game { Game, Move }
import ./notebook { Notebook }

// The fields are private, so the page can change a save only by the methods here.
pub type Save { bells: u32 = 0, remembered: Notebook = Notebook {}, moves: List<Move> = [] }
  // Whatever is done to a save, the game that the page shows keeps all of its notebook.
  claim every method {
    if @restore() returns restored { restored.notebook.includes((old self).restore().notebook) }
  }

pub Save is Json

pub fn Save.new() -> Save { Save {} }

fn Save.of(game: Game) -> Save {
  claim if game.is_replayable() and result.restore() returns restored { identical(restored, game) }

  Save { bells: game.bells, remembered: game.remembered, moves: game.moves() }
}

pub fn Save.restore(self) -> Game {
  claim result.notebook.includes(@remembered)
  claim result.is_replayable()
  claim if Game(remembered: @remembered, bells: @bells).after_each(@moves) is some(end) {
    identical(result, end)
  }

  var game = Game(remembered: @remembered, bells: @bells)
  game.retrace(@moves)
  game
}

// Whether `restore` leaves out any of the saved moves.
pub fn Save.is_cut_short(self) -> Bool { @restore().moves() != @moves }

// Makes moves in the saved game, and stops at the first that can't be made.
pub fn Save.play(edit self, moves: [Move]) {
  claim if @restore() returns restored { restored.is_retraced((old self).restore(), moves) }

  // Saved moves that can't be repeated are given up only for a move that's really made.
  claim identical(self, old self)
    or (moves.first() is some(move) and (old self).restore().allows(move))

  claim if @restore() returns restored { identical(self, old self) or restored.moves() == @moves }

  var game = @restore()
  if moves.first() is some(move) and game.allows(move) {
    game.retrace(moves)
    self = Save.of(game)
  }
}

// Undoes the last move of the saved game, if it can be undone.
pub fn Save.take_back(edit self) {
  spec before = (old self).restore()
  claim if not before.can_take_back() { identical(self, old self) }
  claim if before.can_take_back() { identical(@restore(), before.taken_back()) }

  // It's no way out of a challenge, whether you've answered it or not.
  claim if before.hour.standing is not :free { identical(self, old self) }
  claim if @restore() returns restored {
    restored.challenges_answered() == before.challenges_answered()
  }

  // The move is gone from this save too. If the browser then fails to keep it, a reload or another
  // tab still has the move.
  claim if before.can_take_back() { @moves == before.moves()[..before.diary.size - 1] }

  game = @restore()
  if game.can_take_back() { self = Save.of(game.taken_back()) }
}

// Starts the next hour, and repeats what you did in this one before `retraced_to`.
pub fn Save.ring_bell(edit self, retraced_to: Turn) {
  spec ended = (old self).restore()

  // The bell is no way out of an hour that's still going, or out of an interrogation.
  claim if not ended.is_over() { identical(self, old self) }
  claim if ended.is_over() { identical(@restore(), ended.relived_to(retraced_to)) }

  last = @restore()
  if last.is_over() { self = Save.of(last.relived_to(retraced_to)) }
}

// The browser keeps a save as JSON.
pub proof fn reads_back(save: Save) { claim json.decode<Save>(json.encode(save)) == save }
