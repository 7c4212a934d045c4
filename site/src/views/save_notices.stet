// Owns up to whatever was lost from the save. Stet's own notice says when a save fails.
import ../rules/clock { time_of }
import ../saving
import ../session

// For the room's panel.
pub view SaveNotices() {
  if saving.is_unreadable {
    <p class="trouble unreadable">
      "Your saved game couldn’t be read, so this is a new one. Your first move will replace it."
    </p>
  }
  <LostMoves/>
}

// Each dialog that stops the hour draws these too, since it covers the page.
pub view LostMoves() {
  if saving.has_dropped_moves {
    <p class="trouble">
      "Another tab has changed the game, so this tab’s unsaved moves were dropped."
    </p>
  }
  if saving.is_cut_short {
    <p class="trouble">
      "Some of your saved moves couldn’t be repeated, so the hour has gone back to {time_of(session.hour.turn)}."
    </p>
  }
}
