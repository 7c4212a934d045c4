// Your notebook. What's in ink survives the bell, and the cover stories, in pencil, don't.
import widgets/tabs
import ../rules/clock { time_of }
import ../rules/court { Courtier }
import ../rules/secrets { Fact, Pretext }
import ../session
import ../words/clues
import ../words/endings
import ../words/forecasts
import ../words/narration { capitalized }
import ../words/questioning { directions }
import ./guide { NextGoal, Rules }
import ./portrait { Portrait }

table Leaf | title: Str {
  secrets  | "Secrets"
  diary    | "This hour"
}

pub view Journal() {
  var leaf = Leaf.secrets

  <aside class="journal light" aria-label="Notebook">
    <h2>"Notebook"</h2>
    if session.notebook.best_time is some(best) { <p class="best">{endings.best_time(best)}</p> }
    <NextGoal/>
    <tabs.Tabs
      id="leaves"
      aria-label="Notebook pages"
      items={Leaf.all}
      selected={@leaf}
      on.select={@leaf = value}
    >
      view label(each) { {each.title} }
    </tabs.Tabs>
    <tabs.Panel id="leaves">
      match @leaf {
        :secrets => <Secrets/>
        :diary => <Diary/>
      }
    </tabs.Panel>
  </aside>
}

view Secrets() {
  live notebook = session.notebook
  live unused_leads =
    Pretext.all.filter(lead => @notebook.leads.has(lead) and not @notebook.facts.has(lead.fact))

  <p class="tally">"You know {@notebook.facts.size} of the palace’s {Fact.all.size} secrets."</p>
  for fact in Fact.all {
    if @notebook.facts.has(fact) { <Secret fact={fact}/> }
  }
  if @notebook.facts.is_empty() { <Rules/> }
  if not @unused_leads.is_empty() {
    <section class="loose-ends">
      <h3>"Odds and ends"</h3>
      for lead in @unused_leads {
        <p>
          {clues.wording(lead)} <small>
            "{capitalized(clues.subject(lead))}, {directions(lead)}"
          </small>
        </p>
      }
    </section>
  }
}

view Secret(fact: Fact) {
  live leads = Pretext.all.filter(lead => lead.fact == fact and session.notebook.leads.has(lead))

  <section class="secret" id="secret-{fact.name}">
    <h3>
      {capitalized(fact.title)}
      if secrets.dangers.has(fact) and session.hour.has_used(fact) {
        <span class="stamp">"Warned"</span>
      }
    </h3>
    <p>{clues.statement(fact)}</p>
    <ul class="leads">
      for lead in @leads { <li>"{clues.invitation(lead)}, {directions(lead)}"</li> }
      if @leads.is_empty() {
        <li class="wanting">"You’ve found no innocent way to know this."</li>
      }
    </ul>
    <CoverStories fact={fact}/>
  </section>
}

view CoverStories(fact: Fact) {
  live stories = Courtier.all.filter_map(courtier => session.hour.cover.explanation(courtier, fact))
  live holders = @stories.map(story => story.holder)

  <div class="pencil">
    if @stories.is_empty() {
      <p>{narration.who_can_explain(@holders)}</p>
    } else {
      <details>
        <summary><span class="holders">{narration.who_can_explain(@holders)}</span></summary>
        for story in @stories key story.holder {
          <p class="provenance">
            <Portrait courtier={story.holder} width="28"/>{narration.provenance(story)}
          </p>
        }
      </details>
      if secrets.sure_to_see(fact) is some(listener) and not @holders.has(listener) {
        <p class="outlook">{forecasts.outlook(session.game, @holders, listener)}</p>
      }
    }
  </div>
}

view Diary() {
  <ol class="diary">
    for i, entry in session.game.diary key i {
      line = narration.summary(entry, session.errand) else continue
      <li><time>{time_of(entry.turn)}</time><span>{line}</span></li>
    }
  </ol>
  if session.game.diary.all(entry => entry.move == :wait) {
    <p class="tally">"You’ve done nothing worth noting yet."</p>
  }
}
