// Ways to play an hour, for the other tests to share.
import ./court { Courtier }
import ./game { Game, Move }
import ./notebook { Notebook }
import ./palace { Room }
import ./secrets { Fact }

// Someone who has found every secret and every room.
pub fn veteran() -> Game {
  Game(remembered: Notebook { facts: Set.of(Fact.all), rooms: Set.of(Room.all) }, bells: 3)
}

// Someone who has asked everyone's plans as well.
pub fn insider() -> Game {
  var notebook = veteran().remembered
  for courtier in Courtier.all { notebook.note_routine(courtier) }
  Game(remembered: notebook, bells: 3)
}

// Someone with all six secrets in their notebook, and nothing else.
pub fn knowing_all() -> Game { Game(remembered: Notebook { facts: Set.of(Fact.all) }) }

pub fn played(take game: Game, moves: [Move]) -> Game {
  for move in moves {
    if not game.play(move) { panic("a move was refused at turn {game.hour.turn}") }
  }

  game
}

pub fn waits(count: Size) -> List<Move> { List.filled(count, Move.wait) }

// The maid carries both stories upstairs, and the Duke hears of the poison at 11:16.
pub const first_warning: List<Move> = [
  :walk(:kitchen), :consult(:menu), :consult(:mouse), :walk(:back_stairs), :walk(:gallery),
  :walk(:antechamber), :wait, :use(:watchword), :use(:poison),
]

// The tunnel gets you from the maid in the kitchen to the page in the stables.
pub fn by_the_tunnel() -> List<Move> {
  start: List<Move> = [
    :consult(:boots), :walk(:kitchen), :consult(:menu), :consult(:mouse), :walk(:cellar),
    :use(:tunnel), :consult(:slate), :walk(:hedge_maze), :walk(:orangery), :walk(:mirror_hall),
    :walk(:antechamber), :use(:watchword), :consult(:dusting), :use(:poison), :use(:chandelier),
  ]
  start + waits(6) + [Move.use(:traitor)]
}

// With no cover for the watchword, the chaplain lets you through the bookcase.
pub fn by_the_bookcase() -> List<Move> {
  [
    :walk(:great_hall), :walk(:orangery), :walk(:hedge_maze), :walk(:stables), :consult(:slate),
    :walk(:hedge_maze), :walk(:orangery), :wait, :wait, :wait, :consult(:draught),
    :walk(:mirror_hall), :walk(:antechamber), :wait, :consult(:dusting), :walk(:gallery),
    :walk(:back_stairs), :walk(:kitchen), :consult(:mouse), :walk(:back_stairs), :walk(:gallery),
    :walk(:library), :wait, :use(:bookcase), :walk(:throne_room), :use(:chandelier), :use(:traitor),
    :wait, :use(:poison),
  ]
}

// The maid sees you read the laundry list, but only a footman can get that to the Duke.
pub fn by_a_witness() -> List<Move> {
  rest: List<Move> = [
    :walk(:throne_room),
    :consult(:dusting),
    :walk(:study),
    :use(:chandelier),
    :walk(:antechamber),
    :walk(:gallery),
    :walk(:back_stairs),
    :walk(:laundry),
    :consult(:laundry_list),
    :walk(:back_stairs),
    :walk(:gallery),
    :walk(:antechamber),
    :use(:watchword),
    :walk(:throne_room),
    :use(:traitor),
    :plead(:cite(:laundry_list, witness: :maid)),
  ]
  first_warning + rest
}

// The maid sees you read the laundry list, and is in the Study when you come through the bookcase.
pub const by_an_errand: List<Move> = [
  :walk(:kitchen), :consult(:mouse), :send(:maid, :laundry), :walk(:back_stairs), :walk(:laundry),
  :consult(:laundry_list), :walk(:back_stairs), :walk(:gallery), :consult(:bill), :walk(:library),
  :use(:bookcase), :use(:poison), :consult(:dusting), :use(:chandelier), :use(:traitor),
]
