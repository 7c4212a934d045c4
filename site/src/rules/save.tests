import ./solutions { played, veteran }

// A game as the page would keep it.
pub fn text_of(game: Game) -> Text { json.encode(Save.of(game)) }

// The same, with more moves on the end, whether or not they could be made.
pub fn text_with(game: Game, more: List<Move>) -> Text {
  json.encode(Save { ..Save.of(game), moves: game.moves() + more })
}

test "a game comes back as it was, at any point of an hour" {
  moves = solutions.by_a_witness()
  for count in 0..=moves.size {
    game = played(veteran(), moves[..count])
    expect json.decode<Save>(text_of(game)).restore() == game
  }
}

test "saved moves that couldn't have been made are dropped" {
  game = Save { moves: [:walk(:kitchen), :walk(:study), :wait] }.restore()
  expect game.moves() == [Move.walk(:kitchen)]
}

test "a move that's refused leaves a save that's cut short as it was" {
  var save = Save { moves: [:walk(:kitchen), :walk(:study), :wait] }
  save.play(each(List<Move>(), [Move.pry, :wait]))
  expect save.is_cut_short() and save.moves.size == 3
  save.play([:wait])
  expect not save.is_cut_short() and save.moves == [Move.walk(:kitchen), :wait]
}

test "the bell does nothing until the hour is over" {
  moves = each(solutions.first_warning, solutions.first_warning + [Move.use(:traitor)])
  save = Save.of(played(veteran(), moves))
  var rung = copy save
  rung.ring_bell(0)
  expect rung == save
}

test "taking back drops the moves that couldn't be repeated, unless there's nothing to take back" {
  var save = Save { moves: [:walk(:kitchen), :wait, :walk(:study), :wait] }
  save.take_back()
  expect save.moves == [Move.walk(:kitchen)]

  save = Save { moves: [:walk(:study), :wait] }
  save.take_back()
  expect save == Save { moves: [:walk(:study), :wait] }
}
