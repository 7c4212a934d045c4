// What the inquiry says of a winning hour.
import ../rules/clock { time_of }
import ../rules/court { Courtier }
import ../rules/game { Game, Verdict }
import ../rules/hour { Deed }
import ./clues
import ./narration { listed, names }

pub const opening =
  "The Count is led away, the bell strikes twelve, and for the first time it’s a minute past. "
    + "Naturally there’s an inquiry into how a junior clerk knew so much."

pub table headline(verdict: Verdict) -> Str {
  :above_suspicion => "Above suspicion"
  :note_on_file    => "Cleared, with a note on file"
  :file_stays_open => "The file stays open"
}

pub fn reasons(verdict: Verdict, game: Game) -> Text {
  match verdict {
    :above_suspicion => {
      loops = (Int(game.bells) + 1).with_noun("loop", "loops")
      "It took you {loops}, and in the last nobody so much as raised an eyebrow. "
        + "You’re commended for being observant."
    }
    :note_on_file => {
      how_often = times(game.challenges_answered())
      "Every miracle has its explanation, but you were questioned {how_often}. "
        + "It can be done without a single challenge."
    }
    :file_stays_open => {
      deeds = any_of(game.hour.unexplained())
      "Nobody can explain how you knew about {deeds}. "
        + "It can be done better, with a story ready for every miracle."
    }
  }
}

fn times(count: Int) -> Text {
  if count == 1 { "once" } else { "{count} times" }
}

fn any_of(deeds: [Deed]) -> Text {
  listed(
    deeds.map(deed => "{deed.fact.title} at {time_of(deed.turn)} in the {deed.room.title}"),
    joiner: "or",
  )
}

pub fn heading(deed: Deed) -> Text {
  "{time_of(deed.turn)}, {deed.room.title}: you {clues.deed(deed.fact)}"
}

pub fn also_satisfied(courtiers: [Courtier]) -> Text { "Also satisfied: {names(courtiers)}" }

pub const nothing_to_quote = "Nobody saw it, and nobody had a story for it at the time."
