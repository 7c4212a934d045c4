// A game as it's kept in the browser. The hour is saved as its moves and is played again from
// them, so no saved text, however it was edited, can hold a cover story that wasn't earned.
import json { Json }
import ./game { Game, Move }
import ./notebook { Notebook }

pub data Save { bells: u32 = 0, remembered: Notebook = Notebook {}, moves: List<Move> = [] }
pub Save is Json

pub fn Save.of(game: Game) -> Save {
  Save { bells: game.bells, remembered: game.remembered, moves: game.moves() }
}

pub fn Save.restore(self) -> Game {
  claim result.notebook.includes(@remembered)

  var game = Game(remembered: @remembered, bells: @bells)
  game.retrace(@moves)
  game
}
