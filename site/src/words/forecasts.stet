// Sentences about what would come of a move, or of letting word spread.
import ../rules/clock { Turn, noon, time_of }
import ../rules/court { Courtier }
import ../rules/cover { Retelling }
import ../rules/forecast
import ../rules/game { Game }
import ../rules/palace { Room }
import ../rules/secrets { Fact }
import ./narration { audience, listed, names, short_names }

// Who would see you use a fact. Who is at the far end of a hidden way is for your timetable to say.
pub fn deed_audience(fact: Fact, room: Room, company: [Courtier]) -> Text {
  far_end = secrets.far_end(fact, room) else return audience(company)
  watchers = company.map(courtier => "{courtier.title}") + ["anyone in the {far_end.title}"]
  "In front of {listed(watchers)}"
}

pub fn prying_audience(company: [Courtier]) -> Text {
  if company.is_empty() { audience(company) } else { "Not in front of {names(company)}" }
}

// When a walk would end. That may be after noon.
pub fn walk(arrival: Int) -> Text {
  if arrival >= noon { "The bell will ring first" } else { "Arrive at {time_of(arrival)}" }
}

// Whether a story is on its way from its holders to `listener`.
pub fn outlook(game: Game, holders: [Courtier], listener: Courtier) -> Text {
  retellings = forecast.spread(game.notebook, holders, game.hour.turn, game.hour.errand)
  if retellings.first_where(step => step.listener == listener) is some(step) {
    return "{listener.title} will have heard by {time_of(step.turn)}."
  }

  to_ask = forecast.plans_to_ask(game.notebook, holders, listener, game.hour.turn)
    .map(courtier => "{courtier.short_title}’s")
  advice = if to_ask.is_empty() { "" } else { " It may yet: ask {listed(to_ask)} plans." }
  "Your timetable doesn’t show it reaching {listener.title}.{advice}"
}

// What would come of being seen in a room.
pub fn prediction(watchers: [Courtier], room: Room, turn: Turn, retellings: [Retelling]) -> Text {
  heard_by = listed(retellings.map(step => "{step.listener.short_title} by {time_of(step.turn)}"))
  outcome = if retellings.is_empty() {
    "As far as you know, it would go no further."
  } else {
    "Word would reach {heard_by}."
  }

  "In the {room.title} at {time_of(turn)}, you’d be seen by {short_names(watchers)}. {outcome}"
}

pub fn unknown_whereabouts(courtier: Courtier, turn: Turn) -> Text {
  "You don’t know where {courtier.short_title} is at {time_of(turn)}."
}
