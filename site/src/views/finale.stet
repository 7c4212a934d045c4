// The Duke is saved, and the court goes through your miracles one by one.
import widgets/dialog
import ../rules/clock { time_of }
import ../rules/court { Courtier }
import ../rules/cover { Story }
import ../rules/game { Verdict }
import ../rules/hour { Miracle }
import ../session
import ../words/endings
import ../words/errands
import ../words/inquiry
import ../words/narration
import ../words/questioning
import ./portrait { Portrait }
import ./save_notices { LostMoves }

pub view Finale(verdict: Verdict) {
  <dialog.AlertDialog class="card-dialog light" aria-label="The inquiry" on.close={}>
    <header>
      <Portrait courtier={:duke} width="96"/>
      <h2 tabindex="-1" autofocus>"The Duke lives"</h2>
    </header>
    <LostMoves/>
    <p>{inquiry.opening}</p>
    <p class="verdict">
      <strong>{inquiry.headline(verdict)}</strong>
      {inquiry.reasons(verdict, session.game)}
    </p>
    if session.notebook.best_time is some(best) {
      <p class="best">
        if session.game.has_set_best_time() {
          <strong>{endings.new_best_time(best)}</strong>
        } else {
          {endings.best_time(best)}
        }
      </p>
    }
    if session.errand is some(errand) { <p class="errand">{errands.finding(errand)}</p> }
    <ol>
      for miracle in session.hour.miracles key miracle.deed.turn { <Finding miracle={miracle}/> }
    </ol>
    <footer>
      <button class="primary" on.click={session.ring_bell()}>"Live it once more"</button>
    </footer>
  </dialog.AlertDialog>
}

view Finding(miracle: Miracle) {
  live stories = Courtier.all.filter_map(
    courtier => miracle.explanations.first_where(story => story.holder == courtier)
  )

  <li>
    <h3>{inquiry.heading(miracle.deed)}</h3>
    if @stories.first() is some(story) {
      <p class="excuse">{questioning.excuse(story.occasion.pretext)}</p>
      <div class="account">
        <Chain story={story}/>
        <p class="provenance">{narration.provenance(story)}</p>
      </div>
      if @stories.size > 1 {
        <details>
          <summary>{inquiry.also_satisfied(@stories[1..].map(other => other.holder))}</summary>
          for other in @stories[1..] key other.holder { <p>{narration.provenance(other)}</p> }
        </details>
      }
    } else {
      <p class="provenance">{inquiry.nothing_to_quote}</p>
    }
  </li>
}

view Chain(story: Story) {
  <div class="chain" aria-hidden="true">
    <Portrait courtier={story.witness} width="38"/>
    for i, step in story.retellings key i {
      <span>{time_of(step.turn)}</span>
      <Portrait courtier={step.listener} width="38"/>
    }
  </div>
}
