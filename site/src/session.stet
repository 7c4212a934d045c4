// The game that's being played, and the only code that changes it.
import json
import storage
import ./rules/clock { Turn }
import ./rules/court { Courtier }
import ./rules/errand { Errand }
import ./rules/game { Move }
import ./rules/palace { Room }
import ./rules/save { Save }

const stride = 260ms
const save_key = "how-did-you-know-that"

live saved = storage.slot(save_key, Save(), on.outside_change: interrupt())

// What the browser held when this tab last tried to save. If that failed and it now holds another
// game, another tab has saved since.
var last_stored: Save? = none

// Whether the last choice gave up this tab's unsaved moves for another tab's game.
pub var has_dropped_moves = false

pub live is_save_unreadable = @saved.is_unreadable
pub live is_cut_short = @saved.value.is_cut_short()
pub live game = @saved.value.restore()
pub live hour = @game.hour
pub live errand = @hour.errand
pub live notebook = @game.notebook

// The plan can show another time than the present, from the notebook, until the next move.
var other_turn: Turn? = none
pub live shown_turn = @other_turn else @hour.turn

pub fn look_at(turn: Turn) { @other_turn = turn }

// Whom you're thinking of sending, and where. Nothing is saved until you confirm it.
pub var chosen_servant: Courtier? = none
pub var chosen_room: Room? = none

pub live proposal: Errand? = if @chosen_servant is some(servant) and @chosen_room is some(to) {
  Errand { servant, to, sent: @hour.turn }
} else {
  none
}

pub fn choose_servant(servant: Courtier) {
  interrupt()
  @chosen_servant = servant
}

pub fn choose_room(room: Room?) { @chosen_room = room }

pub fn drop_proposal() {
  @chosen_servant = none
  @chosen_room = none
}

// Doing anything else cuts a long walk short, and drops an errand that you haven't sent.
fn interrupt() {
  travel.stop()
  @other_turn = none
  drop_proposal()
}

fn stored_save() -> Save? { json.try_decode<Save>(try Storage.get(:local, save_key)) }

// A choice is about the game that's on the screen. If this tab has missed what another did, the
// choice is dropped, and the page catches up.
fn change_shown_game(step: pure fn(edit Save)) {
  shown = @saved.value
  stored = stored_save()
  is_overtaken = stored != replace(edit @last_stored, stored)
  @has_dropped_moves = false

  // Once a save has failed, the slot hears no other tab, and only `set` is sure to end that.
  if not @saved.has_failed {
    @saved.change(save => if save == shown { step(edit save) })
  } else if is_overtaken and stored is some(newer) {
    @saved.set(newer)
    @has_dropped_moves = true
    interrupt()
  } else {
    var save = copy shown
    step(edit save)
    @saved.set(save)
  }
}

fn make(moves: [Move]) { change_shown_game(save => save.play(moves)) }

pub fn play(move: Move) {
  interrupt()
  make([move])
}

pub fn wait_until(turn: Turn) {
  interrupt()
  make(List.filled(max(0, turn - @hour.turn), Move.wait))
}

// With nothing to take back, a stray key doesn't even interrupt you.
pub fn take_back() {
  if not @game.can_take_back() { return }
  interrupt()
  change_shown_game(save => save.take_back())
}

pub fn route_to(room: Room) -> List<Room>? {
  if not @hour.can_act() or room == @hour.room { return none }
  palace.route(@hour.room, room, @notebook.rooms)
}

pub action travel(to: Room) {
  restart if running

  for i, room in route_to(to) else return {
    if i > 0 { await sleep(stride) }
    @other_turn = none
    make([:walk(room)])
  }
}

// Starts the next hour, and repeats what you did in this one before `retraced_to`.
pub fn ring_bell(retraced_to: Turn = 0) {
  interrupt()
  change_shown_game(save => save.ring_bell(retraced_to))
}

pub fn start_over() {
  interrupt()
  @last_stored = stored_save()
  @has_dropped_moves = false
  @saved.set(Save())
}
