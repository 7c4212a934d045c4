import ./solutions { played, veteran }

test "a game comes back as it was, at any point of an hour" {
  moves = solutions.by_a_witness()
  for count in 0..=moves.size {
    game = played(veteran(), moves[..count])
    expect json.decode<Save>(json.encode(Save.of(game))).restore() == game
  }
}

test "saved moves that couldn't have been made are dropped" {
  game = Save { moves: [:walk(:kitchen), :walk(:study), :wait] }.restore()
  expect game.moves() == [Move.walk(:kitchen)]
}
