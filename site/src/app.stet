import icons { Icon }
import widgets/dialog
import widgets/tooltips
import ./keys
import ./saving
import ./session
import ./sound
import ./views/dispatch
import ./views/guide { Help }
import ./views/interruption { Interruption }
import ./views/journal { Journal }
import ./views/masthead { Masthead }
import ./views/plan { Plan }
import ./views/scene { Scene }
import ./views/timetable { Timetable }

with sound.Speaker = sound.WebAudio {}

// The saved game changes only by a move, by taking one back, by the bell, or by starting over once
// you've agreed to.
claim never uses Storage.set except [
  session.make,
  session.take_back,
  session.ring_bell,
  session.start_over,
  sound.toggle,
]

// Moves, taking back and bells have no way round the check that the save is the game on the screen.
claim never uses Storage.set except [saving.change_shown_game, session.start_over, sound.toggle]

claim before session.start_over() { dialog.confirm returned true }

view Page() {
  var shows_help = false

  <div class="page dark" on.keydown={keys.press(event)} on.keydown.escape={dispatch.cancel()}>
    <Masthead>
      <button
        class="ghost icon"
        aria-label={if sound.is_muted { "Unmute the bell" } else { "Mute the bell" }}
        on.click={sound.toggle()}
      >
        <Icon name={if sound.is_muted { icons.volume_x } else { icons.volume_2 }}/>
      </button>
      <button class="ghost" aria-label="How to play" on.click={@shows_help = true}>
        <Icon name={icons.book_open}/><span class="wide-only">"How to play"</span>
      </button>
    </Masthead>
    <main>
      <Scene/>
      <div class="board"><Plan/><Timetable/></div>
      <Journal/>
    </main>
    // The key keeps what was chosen in one game's dialog out of the next one's.
    <Interruption key={session.game.diary}/>
    if @shows_help { <Help on.close={@shows_help = false}/> }
    <dialog.ConfirmDialog/>
    // A tip keeps the words that it opened with, so the key closes it when the game moves on.
    <tooltips.Tooltips key={session.game.diary} popup_class="tip"/>
  </div>
}
