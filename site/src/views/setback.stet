// Owns up to moves that were lost. Each dialog that stops the hour draws this too, since it covers
// the page.
import ../rules/clock { time_of }
import ../session

pub view Setback() {
  if session.has_dropped_moves {
    <p class="trouble">
      "Another tab has changed the game, so this tab’s unsaved moves were dropped."
    </p>
  }
  if session.is_cut_short {
    <p class="trouble">
      "Some of your saved moves couldn’t be repeated, so the hour has gone back to {time_of(session.hour.turn)}."
    </p>
  }
}
