// Help for the player: the next goal with its hints, and the rules.
import widgets/dialog
import widgets/shortcuts
import ../keys
import ../rules/clock { minutes_per_turn }
import ../rules/court { Courtier }
import ../rules/errand { stay_turns }
import ../rules/plea { note_turns }
import ../session
import ../words/guidance { Goal }
import ./portrait { Portrait }

pub view NextGoal() {
  live goal = guidance.goal_of(session.game)

  <Hints key={@goal} goal={@goal}/>
}

view Hints(goal: Goal) {
  var shown = 0

  live hints = guidance.hints(goal, session.notebook)

  <div class="goal" tabindex="-1">
    <p class="aim">{guidance.aim(goal)}</p>
    <div aria-live="polite">
      for hint in @hints[..min(@shown, @hints.size)] { <p class="hint">{hint}</p> }
    </div>
    if @shown < @hints.size {
      <button class="link" on.click={@shown += 1}>
        if @shown == 0 {
          "Give me a hint"
        } else if @shown + 1 < @hints.size {
          "Another hint"
        } else {
          "Spell it out"
        }
      </button>
    }
  </div>
}

pub view Rules() {
  <dl class="rules">
    <dt>"You remember."</dt>
    <dd>
      "At noon the bell resets the palace. Your notebook survives, and your cover stories don’t."
    </dd>
    <dt>"They notice."</dt>
    <dd>
      "Use a secret in front of someone who can’t explain how you know it, and you’ll be challenged."
    </dd>
    <dt>"So be seen finding out."</dt>
    <dd>
      "Read the right notice in company, or chat with the right person. That’s a cover story."
    </dd>
    <dt>"Word gets around."</dt>
    <dd>
      "Courtiers who share a room pass on all that they know of you. Two of them only listen."
    </dd>
  </dl>
}

pub view Help(on.close) {
  fn start_over() {
    detail = "You’ll forget every secret, room and timetable, and your best time, and go back to the first loop."
    if await dialog.confirm(
      "Burn your notebook?",
      detail: detail,
      accept: "Burn it",
      is_destructive: true,
    ) {
      session.start_over()
      await on.close()
    }
  }

  <dialog.Dialog class="card-dialog light" aria-label="How to play" on.close={on.close()}>
    <div class="cast">
      for courtier in Courtier.all { <Portrait courtier={courtier}/> }
    </div>
    <h2 tabindex="-1" autofocus>"How to play"</h2>
    <Rules/>
    <p>
      "If you’re challenged, you can name a witness. Sending for one takes {note_turns * minutes_per_turn} minutes, and any other answer gets you arrested."
    </p>
    <p>
      "Nobody challenges a deed that nobody sees, but if you save the Duke, an inquiry will ask about it. Unless some courtier had a story for that secret when you used it, the file stays open."
    </p>
    <p>
      "Once in an hour, you can send Pia or Tam on an errand, from your room to any other that you’ve been in, if their whole hour is in your timetable. They go by the fewest doors, stay {stay_turns * minutes_per_turn} minutes, and then catch up with their round, watching and gossiping all the way. Pink marks them while they’re away from it."
    </p>
    <p>
      "The clock moves only when you do. Pick a room on the plan to walk there. Faded faces are from your notebook, a gold dot marks someone with a story about you, a pinned paper marks a notice, and a keyhole marks somewhere to pry."
    </p>
    <p>
      "“Take back”, or Z, undoes your last move, and you can go on as far as 11:00. The courtiers keep nothing from it, and your notebook keeps what you learned. But a slip stands: you can’t take back a challenge, go back to before a witness’s note, or undo an hour that’s over."
    </p>
    <shortcuts.Sheet class="keys" commands={keys.commands}/>
    <footer>
      <button class="burn" on.click={await start_over()}>"Start over"</button>
      <button class="primary" on.click={on.close()}>"Back to the palace"</button>
    </footer>
  </dialog.Dialog>
}
