// A courtier asks how you knew, and you give a pretext and a witness, or else you're arrested.
import widgets/dialog
import ../rules/clock { minutes_per_turn, noon, time_of }
import ../rules/court { Courtier }
import ../rules/game { Move }
import ../rules/hour { Challenge }
import ../rules/plea { Flaw, Plea, note_turns }
import ../rules/secrets { Pretext }
import ../session
import ../words/clues
import ../words/narration { activity }
import ../words/questioning
import ./portrait { Portrait }
import ./save_notices { LostMoves }

pub view Interrogation(challenge: Challenge) {
  var chosen_pretext: Pretext? = none

  <dialog.AlertDialog
    class="card-dialog light"
    aria-label="Interrogation"
    on.close={@chosen_pretext = none}
  >
    <Accuser challenge={challenge} heading="How did you know that?"/>
    if @chosen_pretext is some(pretext) {
      <Witnesses challenge={challenge} pretext={pretext} on.retract={@chosen_pretext = none}/>
    } else {
      <Answers challenge={challenge} on.choose={@chosen_pretext = value}/>
    }
  </dialog.AlertDialog>
}

// The heading takes the focus, so that a key that's still held can't choose an answer.
view Accuser(challenge: Challenge, heading: Str) {
  <header class="accuser">
    <Portrait courtier={challenge.courtier} mood={:suspicious}/>
    <div>
      <small>{challenge.courtier.title}</small>
      <h2 tabindex="-1" autofocus>{heading}</h2>
    </div>
  </header>
  <LostMoves/>
  <p class="charge">{questioning.charge(challenge)}</p>
}

view Answers(challenge: Challenge, on.choose: Pretext) {
  <p class="speech">{questioning.opening(challenge.courtier)}</p>
  <div class="answers">
    for pretext in Pretext.all {
      done = session.game.diary.first_where(entry => entry.move == Move.consult(pretext))
      might_fit = pretext.fact == challenge.deed.fact and session.notebook.leads.has(pretext)
      if done is none and not might_fit { continue }
      <button aria-label="I was {activity(pretext)}" on.click={on.choose(pretext)}>
        "“I was {activity(pretext)}.”"
        <small>
          if done is some(entry) { "True, at {time_of(entry.turn)}" } else { "Not in this hour" }
        </small>
      </button>
    }
    <button aria-label="A lucky guess" on.click={session.play(:plead(:lucky_guess))}>
      "“A lucky guess.”"
    </button>
    <button aria-label="I have lived this hour before" on.click={session.play(:plead(:the_truth))}>
      "“I have lived this hour before.”" <small>"True, unfortunately"</small>
    </button>
  </div>
}

view Witnesses(challenge: Challenge, pretext: Pretext, on.retract) {
  <p class="speech" tabindex="-1" autofocus>{questioning.demand_for_witness(pretext)}</p>
  <div class="witnesses">
    for witness in Courtier.all {
      if witness == challenge.courtier or not session.notebook.has_met(witness) { continue }
      <button
        aria-label="Send for {witness.short_title}"
        on.click={session.play(:plead(:cite(pretext, witness)))}
      >
        <Portrait courtier={witness} width="48"/>
        {witness.short_title}
      </button>
    }
  </div>
  <footer>
    <small>
      if challenge.deed.turn + note_turns > noon {
        "There isn’t time to send for a witness before noon."
      } else {
        "A footman takes {note_turns * minutes_per_turn} minutes to fetch a signed note."
      }
    </small>
    <button class="ghost" on.click={on.retract()}>"Change your story"</button>
  </footer>
}

pub view Arrest(challenge: Challenge, plea: Plea, flaw: Flaw, on.done) {
  <dialog.AlertDialog class="card-dialog light" aria-label="Arrest" on.close={on.done()}>
    <Accuser challenge={challenge} heading="Arrested for knowing too much"/>
    <p class="speech">{questioning.retort(plea, flaw)}</p>
    <div class="lesson">
      <p>{questioning.lesson}</p>
      <ul>
        for pretext in Pretext.all {
          if pretext.fact != challenge.deed.fact { continue }
          <li>"{clues.invitation(pretext)}, {questioning.directions(pretext)}."</li>
        }
      </ul>
      <p>{questioning.parting_advice}</p>
    </div>
    <footer><button class="primary" on.click={on.done()}>"Sit out the hour"</button></footer>
  </dialog.AlertDialog>
}
