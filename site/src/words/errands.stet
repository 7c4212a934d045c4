// What the page says about sending a servant.
import ../rules/clock { noon, time_of }
import ../rules/court { Courtier }
import ../rules/errand { Errand }
import ../rules/game { Game }
import ./narration { short_names }

data Pronouns { he: Str, him: Str, his: Str }

fn pronouns(servant: Courtier) -> Pronouns {
  if servant == :maid { return Pronouns { he: "she", him: "her", his: "her" } }
  Pronouns { he: "he", him: "him", his: "his" }
}

// Why a servant in your room can't be sent anywhere.
pub fn obstacle(servant: Courtier, game: Game) -> Text {
  words = pronouns(servant)
  if game.hour.errand is not none { return "You’ve already sent this hour’s errand." }
  if not game.notebook.has_routine(servant) {
    return "To send {words.him} on an errand, ask {words.his} plans first."
  }

  "You can send {words.him} only to another room that you’ve been in."
}

pub fn way(errand: Errand) -> Text { errand.way()[1..].map(room => "{room.title}").join(" → ") }

pub fn arrival(errand: Errand) -> Text {
  name = errand.servant.short_title
  turn = errand.arrival()
  if turn > noon {
    "The bell rings before {name} arrives."
  } else {
    "{name} arrives at {time_of(turn)}."
  }
}

pub fn meetings(servant: Courtier, met: [Courtier]) -> Text {
  words = pronouns(servant)
  names = if met.is_empty() { "nobody" } else { short_names(met) }
  "Your notebook says that {words.he}’d meet {names} before {words.he}’s back on {words.his} round."
}

// What the inquiry makes of it.
pub fn finding(errand: Errand) -> Text {
  "At {time_of(errand.sent)} you sent {errand.servant.title} on an errand to the {errand.to.title}. Nobody thinks anything of it."
}
