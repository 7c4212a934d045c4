// The Duke is saved, and the court goes through your miracles one by one.
import widgets/dialog
import ../rules/clock { time_of }
import ../rules/court { Courtier }
import ../rules/cover { Story }
import ../rules/game { Verdict }
import ../rules/hour { Deed, Miracle }
import ../session
import ../words/clues
import ../words/endings
import ../words/errands
import ../words/narration
import ../words/questioning
import ./portrait { Portrait }
import ./save_notices { LostMoves }

pub view Finale(verdict: Verdict) {
  <dialog.AlertDialog class="card-dialog light" aria-label="The inquiry" on.close={}>
    <header>
      <Portrait courtier={:duke} width="96"/>
      <h2 tabindex="-1" autofocus>"The Duke lives"</h2>
    </header>
    <LostMoves/>
    <p>
      "The Count is led away, the bell strikes twelve, and for the first time it’s a minute past. "
      "Naturally there’s an inquiry into how a junior clerk knew so much."
    </p>
    <p class="verdict">
      match verdict {
        :above_suspicion => {
          <strong>"Above suspicion"</strong>
          "It took you {(Int(session.game.bells) + 1).with_noun("loop", "loops")}, and in the last nobody so much as raised an eyebrow. "
          "You’re commended for being observant."
        }
        :note_on_file => {
          <strong>"Cleared, with a note on file"</strong>
          "Every miracle has its explanation, but you were questioned {times(session.game.challenges_answered())}. "
          "It can be done without a single challenge."
        }
        :file_stays_open => {
          <strong>"The file stays open"</strong>
          "Nobody can explain how you knew about {unexplained_deeds(session.hour.unexplained())}. "
          "It can be done better, with a story ready for every miracle."
        }
      }
    </p>
    if session.notebook.best_time is some(best) {
      <p class="best">
        if session.game.has_set_best_time() {
          <strong>{endings.new_best_time(best)}</strong>
        } else {
          {endings.best_time(best)}
        }
      </p>
    }
    if session.errand is some(errand) { <p class="errand">{errands.finding(errand)}</p> }
    <ol>
      for miracle in session.hour.miracles key miracle.deed.turn { <Finding miracle={miracle}/> }
    </ol>
    <footer>
      <button class="primary" on.click={session.ring_bell()}>"Live it once more"</button>
    </footer>
  </dialog.AlertDialog>
}

fn times(count: Int) -> Text {
  if count == 1 { "once" } else { "{count} times" }
}

fn unexplained_deeds(deeds: [Deed]) -> Text {
  narration.listed(
    deeds.map(deed => "{deed.fact.title} at {time_of(deed.turn)} in the {deed.room.title}"),
    joiner: "or",
  )
}

view Finding(miracle: Miracle) {
  live deed = miracle.deed
  live stories = Courtier.all.filter_map(
    courtier => miracle.explanations.first_where(story => story.holder == courtier)
  )

  <li>
    <h3>"{time_of(@deed.turn)}, {@deed.room.title}: you {clues.deed(@deed.fact)}"</h3>
    if @stories.first() is some(story) {
      <p class="excuse">{questioning.excuse(story.occasion.pretext)}</p>
      <div class="account">
        <Chain story={story}/>
        <p class="provenance">{narration.provenance(story)}</p>
      </div>
      if @stories.size > 1 {
        <details>
          <summary>
            "Also satisfied: {narration.names(@stories[1..].map(other => other.holder))}"
          </summary>
          for other in @stories[1..] key other.holder { <p>{narration.provenance(other)}</p> }
        </details>
      }
    } else {
      <p class="provenance">"Nobody saw it, and nobody had a story for it at the time."</p>
    }
  </li>
}

view Chain(story: Story) {
  <div class="chain" aria-hidden="true">
    <Portrait courtier={story.witness} width="38"/>
    for i, step in story.retellings key i {
      <span>{time_of(step.turn)}</span>
      <Portrait courtier={step.listener} width="38"/>
    }
  </div>
}
