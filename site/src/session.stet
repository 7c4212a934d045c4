// The game that's being played, and the only code that changes it.
import ./rules/clock { Turn }
import ./rules/game { Game, Move }
import ./rules/palace { Room }

const stride = 260ms

pub var game = Game()

pub live hour = @game.hour
pub live notebook = @game.notebook

// The plan can show another time than the present, from the notebook, until the next move.
var other_turn: Turn? = none
pub live shown_turn = @other_turn else @hour.turn

pub fn look_at(turn: Turn) { @other_turn = turn }

fn make(move: Move) -> ignorable Bool {
  @other_turn = none
  @game.play(move)
}

// Doing anything else cuts a long walk short.
pub fn play(move: Move) {
  travel.stop()
  make(move)
}

pub fn route_to(room: Room) -> List<Room>? {
  if not @hour.can_act() or room == @hour.room { return none }
  palace.route(@hour.room, room, @notebook.rooms)
}

pub action travel(to: Room) {
  restart if running

  for i, room in route_to(to) else return {
    if i > 0 { await sleep(stride) }
    if not make(:walk(room)) { return }
  }
}

pub fn wait_until(turn: Turn) {
  while @hour.can_act() and @hour.turn < turn { play(:wait) }
}

// Starts the next hour, and repeats what you did in this one before `retraced_to`.
pub fn ring_bell(retraced_to: Turn = 0) {
  if not @game.is_over() { return }
  travel.stop()
  moves = @game.diary.filter(entry => entry.turn < retraced_to).map(entry => entry.move)
  @game = @game.after_bell()
  @game.retrace(moves)
}
