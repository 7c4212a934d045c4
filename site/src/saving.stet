// How a tab keeps the game in the browser, and what it does when it can't, or has fallen behind
// another tab. views/save_notices.stet tells the player.
import json
import storage
import ./rules/save { Save }
import ./session

const save_key = "how-did-you-know-that"

// The slot follows what other tabs save. If a save of its own fails, it says so in Stet's notice,
// and holds on to the unsaved game.
live slot = storage.slot(save_key, Save(), on.outside_change: session.interrupt())

pub live game = @slot.value.restore()
pub live is_unreadable = @slot.is_unreadable
pub live is_cut_short = @slot.value.is_cut_short()

// Whether the last choice gave up this tab's unsaved moves for another tab's game.
pub var has_dropped_moves = false

// What the browser held when this tab last tried to save.
var last_stored: Save? = none

fn stored_save() -> Save? { json.try_decode<Save>(try Storage.get(:local, save_key)) }

// Every try at saving begins here. It gives the game that the browser holds, if that has changed
// since the last try. Storage that's been cleared, or can't be read, holds no game.
fn begin_saving() -> Save? {
  stored = stored_save()
  has_changed = stored != @last_stored
  @last_stored = stored
  @has_dropped_moves = false
  if has_changed { stored } else { none }
}

// A choice is about the game that's on the screen. If this tab has missed what another did, the
// choice is dropped, and the page catches up.
pub fn change_shown_game(step: pure fn(edit Save)) {
  shown = @slot.value
  newer = begin_saving()
  if @slot.has_failed {
    recover(shown, newer, step)
  } else {
    @slot.change(save => if save == shown { step(edit save) })
  }
}

// Once a save has failed, the slot hears no other tab, and only `set` is sure to end that. The
// failed try changed nothing in the browser, so a `newer` game there is another tab's, and wins.
fn recover(take unsaved: Save, newer: Save?, step: pure fn(edit Save)) {
  if newer is none { step(edit unsaved) }
  @slot.set(newer else unsaved)
  if newer is not none {
    @has_dropped_moves = true
    session.interrupt()
  }
}

// This replaces whatever any tab has saved.
pub fn erase() {
  _ = begin_saving()
  @slot.set(Save())
}
