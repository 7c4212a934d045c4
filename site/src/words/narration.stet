// Sentences about what has happened in the hour.
import ../rules/clock { time_of }
import ../rules/court { Courtier }
import ../rules/cover { Story }
import ../rules/errand { Errand }
import ../rules/game { Entry, Game }
import ../rules/hour { Deed }
import ../rules/secrets { Pretext }
import ./clues
import ./errands
import ./setting

pub fn capitalized(text: Str) -> Text { text[..1].upper_ascii() + text[1..] }

pub fn listed(items: [Text], joiner: Str = "and") -> Text {
  if items.size < 2 { return items.join("") }
  "{items[..items.size - 1].join(", ")} {joiner} {items[items.size - 1]}"
}

pub fn names(courtiers: [Courtier]) -> Text {
  listed(courtiers.map(courtier => "{courtier.title}"))
}

pub fn short_names(courtiers: [Courtier]) -> Text {
  listed(courtiers.map(courtier => "{courtier.short_title}"))
}

pub fn audience(courtiers: [Courtier]) -> Text {
  if courtiers.is_empty() { "Nobody is watching" } else { "In front of {names(courtiers)}" }
}

// This follows "saw you".
pub fn activity(pretext: Pretext) -> Text {
  verb = if pretext.origin is :notice(_) { "reading" } else { "chatting about" }
  "{verb} {clues.subject(pretext)}"
}

// What came of a move, and a remark on what that means.
pub data Report { text: Text, remark: Text = "", is_warning: Bool = false }

// There's nothing to say of walking and waiting.
pub fn report(entry: Entry, game: Game) -> Report? {
  match entry.move {
    :walk(_) | :wait | :plead(_) => none
    :consult(pretext) =>
      report_pretext(pretext, court.present(entry.room, entry.turn, game.hour.errand), game)
    :pry => Report {
      text: clues.discovery(try secrets.hidden_in(entry.room)),
      remark: "It goes in your notebook. You could hardly tell anyone how you found out.",
    }
    :ask(courtier) => Report {
      text: setting.account_of_morning(courtier),
      remark: "{courtier.short_title}’s whole hour goes in your timetable.",
    }
    :send(servant, to) => Report {
      text: "{servant.short_title} sets off for the {to.title}.",
      remark: errands.arrival(Errand { servant, to, sent: entry.turn }),
    }
    :use(fact) => report_deed(Deed { fact, room: entry.room, turn: entry.turn }, game)
  }
}

fn report_pretext(pretext: Pretext, witnesses: [Courtier], game: Game) -> Report {
  seen = if witnesses.is_empty() { "Nobody saw you." } else { "Seen by {names(witnesses)}." }
  use = if game.notebook.facts.has(pretext.fact) {
    "This could explain your knowing about {pretext.fact.title}."
  } else {
    "You don’t yet know anything that this would explain."
  }

  Report { text: clues.wording(pretext), remark: "{seen} {use}" }
}

// A deed that was challenged has no report unless a witness bore you out.
fn report_deed(deed: Deed, game: Game) -> Report? {
  miracle = try game.hour.miracles.first_where(miracle => miracle.deed == deed)
  watchers = deed.audience(game.hour.errand)
  remark = if game.diary.last()?.move is some(:plead(:cite(_, witness))) {
    "{witness.title} bears you out, but you’re kept waiting until {time_of(game.hour.turn)}."
  } else if not miracle.is_explained() {
    "Nobody saw you, but nobody could explain it to an inquiry."
  } else if watchers.is_empty() {
    "Nobody saw you."
  } else {
    "{names(watchers)} can explain it."
  }

  Report { text: clues.success(deed.fact), remark, is_warning: not miracle.is_explained() }
}

// The gossip that has just been passed on in your room, a sentence for each teller and subject.
pub fn overheard(game: Game) -> List<Text> {
  var listeners = Map<(Courtier, Pretext), List<Courtier>>()
  for story in game.hour.cover.stories {
    retelling = story.retellings.last() else continue
    if retelling.channel == :gossip
        and story.since == game.hour.turn
        and game.hour.company().has(story.holder) {
      listeners.get_or_insert((retelling.teller, story.occasion.pretext), []).push(story.holder)
    }
  }

  listeners.map(((teller, pretext), heard) => {
    "{teller.short_title} tells {short_names(heard)} that you were {activity(pretext)}."
  })
}

pub fn who_can_explain(holders: [Courtier]) -> Text {
  if holders.is_empty() { return "Nobody can explain it in this hour." }
  "{short_names(holders)} can explain it."
}

// How a story reached its holder, from the beginning.
pub fn provenance(story: Story) -> Text {
  occasion = story.occasion
  var text =
    "{story.witness.short_title} saw you {activity(occasion.pretext)} at {time_of(occasion.turn)}."
  for step in story.retellings {
    verb = if step.channel == :gossip { "told" } else { "sent a note to" }
    text += " {step.teller.short_title} {verb} {step.listener.short_title} at {time_of(step.turn)}."
  }

  text
}

// A line of the diary. Waiting doesn't get one.
pub fn summary(entry: Entry, errand: Errand?) -> Text? {
  match entry.move {
    :wait => none
    :walk(to) => "Set off for the {to.title}."
    :consult(pretext) =>
      "{capitalized(activity(pretext))}. {audience(court.present(entry.room, entry.turn, errand))}."
    :pry => "Pried about in the {entry.room.title}."
    :ask(courtier) => "Asked {courtier.title} about the morning."
    :use(fact) => "{capitalized(clues.deed(fact))}."
    :plead(:cite(_, witness)) => "Was challenged, and named {witness.title} as a witness."
    :plead(_) => "Was challenged, and had no witness."
    :send(servant, to) => "Sent {servant.title} on an errand to the {to.title}."
  }
}
