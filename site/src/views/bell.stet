// Noon strikes on a dead Duke, and the hour starts over.
import widgets/dialog
import ../rules/clock { time_of }
import ../rules/secrets { Fact }
import ../session
import ../sound
import ../words/clues
import ../words/endings
import ./save_notices { LostMoves }

pub view Bell(doom: Fact) {
  task ring { sound.toll() }

  <dialog.AlertDialog class="card-dialog light" aria-label="The bell" on.close={}>
    <header>
      <SwingingBell/>
      <h2 tabindex="-1" autofocus>{endings.headline(doom)}</h2>
    </header>
    <LostMoves/>
    <p>{endings.death(doom)}</p>
    if not session.notebook.facts.has(doom) {
      <p class="learned"><small>"New in your notebook"</small>{clues.statement(doom)}</p>
    }
    <p>{endings.reset}</p>
    <footer>
      <button class="primary" on.click={session.ring_bell()}>"Wake at eleven"</button>
    </footer>
    <Retrace/>
  </dialog.AlertDialog>
}

// The palace always behaves the same way, so the good part of an hour needn't be clicked through
// again. The slider starts just before the last thing that you did. If you only waited, there's
// nothing to repeat.
view Retrace() {
  live stops = session.game.diary.filter(entry => entry.move is not :plead(_))
  var moves = @stops.find_last_where(entry => entry.move is not :wait) else 0

  if @stops.any(entry => entry.move is not :wait) and @stops.get(@moves) is some(stop) {
    <div class="retrace">
      <label>
        "Or repeat part of this hour"
        <input
          type="range"
          aria-label="Moves to repeat"
          aria-valuetext="{time_of(stop.turn)}, {stop.room.title}"
          max={@stops.size - 1}
          value={edit @moves}
        />
      </label>
      <button on.click={session.ring_bell(retraced_to: stop.turn)}>
        "Retrace to {time_of(stop.turn)}, {stop.room.title}"
      </button>
    </div>
  }
}

view SwingingBell() {
  <svg viewBox="-50 -8 100 88" aria-hidden="true">
    <g class="bell">
      <circle cy="66" r="7" fill="#4a3a2c"/>
      <path
        d="M-5 8V0H5V8Q23 12 23 38Q23 52 34 60V64H-34V60Q-23 52 -23 38Q-23 12 -5 8Z"
        fill="#d8b158"
        stroke="#4a3a2c"
        stroke-width="2"
      />
      <path d="M-26 52H26M-14 38Q-14 22 -6 17" fill="none" stroke="#f5ecd7" stroke-width="2"/>
    </g>
  </svg>
}
