// The room that you're in, and all that you can do there.
import icons { Icon }
import ../rules/clock
import ../rules/court { Courtier }
import ../rules/errand { servants }
import ../rules/game { Game, Move }
import ../rules/palace { Room }
import ../rules/secrets { Fact, Pretext }
import ../session
import ../words/clues
import ../words/endings
import ../words/errands
import ../words/forecasts
import ../words/narration { audience }
import ../words/setting
import ./dispatch { Dispatch }
import ./portrait { Portrait }
import ./save_notices { SaveNotices }
import ./time_bar { TimeBar }

// Starting over may leave the loop's number as it was, but then it shortens the notebook.
fn has_new_hour_begun(before: Game, now: Game) -> Bool {
  now.bells != before.bells
    or now.notebook.rooms.size < before.notebook.rooms.size
    or now.notebook.sightings.size < before.notebook.sightings.size
}

pub view Scene() {
  var last_game = session.game

  live room = session.hour.room

  // The focus may still be on the button that ended the last hour, where a stray Enter would press
  // it again.
  task take_focus_in_new_hour {
    restart on session.game

    if has_new_hour_begun(@last_game, session.game) { Window.focus("scene") }
    @last_game = session.game
  }

  <section id="scene" class="scene" aria-label="This room" tabindex="-1">
    if session.chosen_servant is some(servant) { <Dispatch key={servant} servant={servant}/> }
    <header>
      <h2>{@room.title}</h2>
      <p>{setting.description(@room)}</p>
    </header>
    <News/>
    <Choices/>
    <ul class="company">
      for courtier in session.hour.company() { <Companion courtier={courtier}/> }
    </ul>
    <Exits/>
  </section>
}

view News() {
  // A plea finishes the deed that was made just before it.
  live latest = session.game.diary.last_where(entry => entry.move is not :plead(_))

  <div class="news" role="status">
    <SaveNotices/>
    if session.game.diary.is_empty() {
      <blockquote><p>{endings.waking(session.game.bells)}</p></blockquote>
    }
    if @latest is some(entry) and narration.report(entry, session.game) is some(report) {
      <blockquote key={entry.turn}>
        <p>{report.text}</p><small class.warning={report.is_warning}>{report.remark}</small>
      </blockquote>
    }
    for line in narration.overheard(session.game) {
      <p class="gossip"><Icon name={icons.ear}/>{line}</p>
    }
  </div>
}

view Companion(courtier: Courtier) {
  live can_be_sent = not session.game.destinations(courtier).is_empty()

  <li>
    <Portrait courtier={courtier} width="46"/>
    <div><strong>{courtier.title}</strong><small>{setting.character(courtier)}</small></div>
    if not session.notebook.has_routine(courtier) {
      <button
        class="small"
        aria-label="Ask {courtier.short_title}’s plans"
        data-tip="Adds their whole hour to your timetable"
        on.click={session.play(:ask(courtier))}
      >
        "Ask plans"
      </button>
    }
    if @can_be_sent {
      <button
        id="send-{courtier.name}"
        class="small"
        aria-label="Send {courtier.short_title} on an errand"
        on.click={session.choose_servant(courtier)}
      >
        "Send…"
      </button>
    } else if servants.has(courtier) and session.hour.can_act() {
      <small class="obstacle">{errands.obstacle(courtier, session.game)}</small>
    }
  </li>
}

view Choices() {
  live hour = session.hour
  live company = @hour.company()

  <div class="choices">
    for fact in Fact.all {
      if not session.game.allows(:use(fact)) { continue }
      detail = forecasts.deed_audience(fact, @hour.room, @company)
      <Choice move={:use(fact)} label={clues.command(fact)} detail={detail}>
        <Icon name={icons.sparkles}/>
      </Choice>
    }
    for pretext in Pretext.all {
      if not pretext.is_at(@hour.room, @hour.turn, @hour.errand) { continue }
      <Choice
        move={:consult(pretext)}
        label={clues.invitation(pretext)}
        detail={audience(@company)}
      >
        <Icon
          name={if pretext.origin is :notice(_) { icons.scroll_text } else { icons.message_circle }}
        />
      </Choice>
    }
    if secrets.hidden_in(@hour.room) is some(fact) and not session.notebook.facts.has(fact) {
      detail = forecasts.prying_audience(@company)
      <Choice move={:pry} label={clues.prying(fact)} detail={detail}>
        <Icon name={icons.key_round}/>
      </Choice>
    }
  </div>
}

view Choice(move: Move, label: Str, detail: Str, children: view()) {
  <button
    class="choice"
    class.miracle={move is :use(_)}
    aria-label={label}
    aria-description={detail}
    disabled={not session.game.allows(move)}
    on.click={session.play(move)}
  >
    children()
    <span><strong>{label}</strong><small>{detail}</small></span>
  </button>
}

fn arrow(from: Room, to: Room) -> Str {
  if to.row != from.row {
    return if to.row < from.row { "↑" } else { "↓" }
  }

  if to.column < from.column { "←" } else { "→" }
}

view Exits() {
  <footer>
    <div class="row">
      for room in palace.exits(session.hour.room) {
        <button class="small" aria-label={room.title} on.click={session.play(:walk(room))}>
          "{arrow(session.hour.room, room)} {room.title}"
        </button>
      }
    </div>
    <div class="row timing">
      <TimeBar>
        <button
          class="small"
          disabled={not session.game.can_take_back()}
          on.click={session.take_back()}
        >
          <Icon name={icons.undo_2}/>"Take back"
        </button>
        <button class="small" on.click={session.play(:wait)}>
          <Icon name={icons.hourglass}/>"Wait"
        </button>
      </TimeBar>
      <button class="small" on.click={session.wait_until(clock.noon)}>
        <Icon name={icons.bell}/>"Wait for the bell"
      </button>
    </div>
    <small>"Each step, word or wait takes two minutes."</small>
  </footer>
}
