// Owns up to a saved hour that couldn't all be repeated. Each dialog that stops the hour draws this
// too, since it covers the page.
import ../rules/clock { time_of }
import ../session

pub view Setback() {
  if session.is_cut_short {
    <p class="trouble">
      "Some of your saved moves couldn’t be repeated, so the hour has gone back to {time_of(session.hour.turn)}."
    </p>
  }
}
