// Ways to play an hour, for the other tests to share.
import ./court { Courtier }
import ./game { Game, Move }
import ./notebook { Notebook }
import ./palace { Room }
import ./secrets { Fact }

// Someone with all six secrets in their notebook, and nothing else.
pub fn knowing_only_secrets() -> Game { Game(remembered: Notebook { facts: Set.of(Fact.all) }) }

// Someone who has been in every room as well.
pub fn veteran() -> Game {
  Game(remembered: Notebook { facts: Set.of(Fact.all), rooms: Set.of(Room.all) }, bells: 3)
}

// Someone who has asked everyone's plans as well.
pub fn insider() -> Game {
  var notebook = veteran().remembered
  for courtier in Courtier.all { notebook.note_routine(courtier) }
  Game(remembered: notebook, bells: 3)
}

pub fn played(take game: Game, moves: [Move]) -> Game {
  for move in moves {
    if not game.play(move) { panic("a move was refused at turn {game.hour.turn}") }
  }

  game
}

pub fn waits(count: Size) -> List<Move> { List.filled(count, Move.wait) }

// The moves that come before the first `stop`.
pub fn stop_before(moves: [Move], stop: Move) -> List<Move> {
  moves[..moves.find(stop) else panic("that move is never made")].list()
}

pub const to_cellar: List<Move> = [:walk(:kitchen), :walk(:cellar)]

// The Count is still in the Wine Cellar at 11:04, and challenges you.
pub const tunnel_slip: List<Move> = to_cellar + [Move.use(:tunnel)]

// At 11:06 the Count has left the Wine Cellar, and Tam hasn't reached the Stables.
pub const tunnel_unseen: List<Move> = to_cellar + [Move.wait, :use(:tunnel)]

// In the Kitchen at 11:04, where the maid and the cook have a story for the watchword.
pub const read_the_menu: List<Move> = [:walk(:kitchen), :consult(:menu)]

pub const kitchen_to_door: List<Move> = [:walk(:back_stairs), :walk(:gallery), :walk(:antechamber)]

// From the Kitchen at 11:06 to the Study at 11:16, by waiting at the door for the maid.
pub const kitchen_to_study: List<Move> = kitchen_to_door + [Move.wait, :use(:watchword)]

// At the Duke's door at 11:12. The maid comes up a turn later, with the menu and the mouse.
pub const early_at_the_door: List<Move> = read_the_menu + [Move.consult(:mouse)] + kitchen_to_door

// The Captain challenges you.
pub const watchword_slip: List<Move> = early_at_the_door + [Move.use(:watchword)]

// The cook's note gets you into the Study at 11:22.
pub const slip_vouched_for: List<Move> = watchword_slip + [Move.plead(:cite(:menu, witness: :cook))]

// The maid carries both stories upstairs, and the Duke hears of the poison at 11:16.
pub const first_warning: List<Move> =
  early_at_the_door + [Move.wait, :use(:watchword), :use(:poison)]

// The maid has dusted the throne, and the Duke hears of the chandelier at 11:24.
pub const second_warning: List<Move> =
  first_warning + [Move.walk(:throne_room), :consult(:dusting), :walk(:study), :use(:chandelier)]

// The tunnel gets you from the maid in the kitchen to the page in the stables.
pub fn by_the_tunnel() -> List<Move> {
  start: List<Move> = [
    :consult(:boots), :walk(:kitchen), :consult(:menu), :consult(:mouse), :walk(:cellar),
    :use(:tunnel), :consult(:slate), :walk(:hedge_maze), :walk(:orangery), :walk(:mirror_hall),
    :walk(:antechamber), :use(:watchword), :consult(:dusting), :use(:poison), :use(:chandelier),
  ]
  start + waits(6) + [Move.use(:traitor)]
}

// In the Study at 11:42, with more choices and people than fit in the room's panel.
pub fn to_a_crowded_study() -> List<Move> { stop_before(by_the_tunnel(), :use(:poison)) + waits(8) }

// A win from the Stables at 11:08, in which the chaplain lets you through the bookcase.
const stables_to_bookcase: List<Move> = [
  :consult(:slate), :walk(:hedge_maze), :walk(:orangery), :wait, :wait, :wait, :consult(:draught),
  :walk(:mirror_hall), :walk(:antechamber), :wait, :consult(:dusting), :walk(:gallery),
  :walk(:back_stairs), :walk(:kitchen), :consult(:mouse), :walk(:back_stairs), :walk(:gallery),
  :walk(:library), :wait, :use(:bookcase), :walk(:throne_room), :use(:chandelier), :use(:traitor),
  :wait, :use(:poison),
]

pub const to_stables: List<Move> = [
  :walk(:great_hall), :walk(:orangery), :walk(:hedge_maze), :walk(:stables),
]

// This needs no cover for the watchword.
pub fn by_the_bookcase() -> List<Move> { to_stables + stables_to_bookcase }

// The same, but nobody can explain how you got to the Stables.
pub fn with_the_file_open() -> List<Move> { tunnel_unseen + stables_to_bookcase }

// The maid sees you read the laundry list, but only a footman can get that to the Duke.
pub fn by_a_witness() -> List<Move> {
  rest: List<Move> = [
    :walk(:antechamber),
    :walk(:gallery),
    :walk(:back_stairs),
    :walk(:laundry),
    :consult(:laundry_list),
    :walk(:back_stairs),
    :walk(:gallery),
    :walk(:antechamber),
    :use(:watchword),
    :walk(:throne_room),
    :use(:traitor),
    :plead(:cite(:laundry_list, witness: :maid)),
  ]
  second_warning + rest
}

// The maid sees you read the laundry list, and is in the Study when you come through the bookcase.
pub const by_an_errand: List<Move> = [
  :walk(:kitchen), :consult(:mouse), :send(:maid, :laundry), :walk(:back_stairs), :walk(:laundry),
  :consult(:laundry_list), :walk(:back_stairs), :walk(:gallery), :consult(:bill), :walk(:library),
  :use(:bookcase), :use(:poison), :consult(:dusting), :use(:chandelier), :use(:traitor),
]
