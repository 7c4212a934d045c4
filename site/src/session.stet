// The game that's being played, and each choice that the player can make in it. saving.stet keeps
// it in the browser.
import ./rules/clock { Turn }
import ./rules/court { Courtier }
import ./rules/errand { Errand }
import ./rules/game { Move }
import ./rules/palace { Room }
import ./saving

const stride = 260ms

pub live game = saving.game
pub live hour = @game.hour
pub live errand = @hour.errand
pub live notebook = @game.notebook

// The plan can show another time than the present, from the notebook, until the next move.
var other_turn: Turn? = none
pub live shown_turn = @other_turn else @hour.turn

pub fn look_at(turn: Turn) { @other_turn = turn }

// Whom you're thinking of sending, and where. Nothing is saved until you confirm it.
pub var chosen_servant: Courtier? = none
pub var chosen_room: Room? = none

pub live proposal: Errand? = if @chosen_servant is some(servant) and @chosen_room is some(to) {
  Errand { servant, to, sent: @hour.turn }
} else {
  none
}

pub fn choose_servant(servant: Courtier) {
  interrupt()
  @chosen_servant = servant
}

pub fn choose_room(room: Room?) { @chosen_room = room }

pub fn drop_proposal() {
  @chosen_servant = none
  @chosen_room = none
}

// Doing anything else, in any tab, cuts a long walk short and drops an unsent errand.
pub fn interrupt() {
  travel.stop()
  @other_turn = none
  drop_proposal()
}

fn make(moves: [Move]) { saving.change_shown_game(save => save.play(moves)) }

pub fn play(move: Move) {
  interrupt()
  make([move])
}

pub fn wait_until(turn: Turn) {
  interrupt()
  make(List.filled(max(0, turn - @hour.turn), Move.wait))
}

// With nothing to take back, a stray key doesn't even interrupt you.
pub fn take_back() {
  if not @game.can_take_back() { return }
  interrupt()
  saving.change_shown_game(save => save.take_back())
}

pub fn route_to(room: Room) -> List<Room>? {
  if not @hour.can_act() or room == @hour.room { return none }
  palace.route(@hour.room, room, @notebook.rooms)
}

pub action travel(to: Room) {
  restart if running

  for i, room in route_to(to) else return {
    if i > 0 { await sleep(stride) }
    @other_turn = none
    make([:walk(room)])
  }
}

// Starts the next hour, and repeats what you did in this one before `retraced_to`.
pub fn ring_bell(retraced_to: Turn = 0) {
  interrupt()
  saving.change_shown_game(save => save.ring_bell(retraced_to))
}

pub fn start_over() {
  interrupt()
  saving.erase()
}
