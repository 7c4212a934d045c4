// How the hour begins and ends.
import ../rules/clock { Turn, time_of }
import ../rules/game { earliest_win }
import ../rules/secrets { Fact }

pub table waking(bells: u32) -> Str {
  0    => "Eleven o’clock. You’re the most junior clerk in the palace, and you have the oddest feeling that the Duke will be dead in an hour. It’s best not to mention it. People here are arrested for knowing things."
  1    => "Eleven o’clock. The same fountain, the same page, the same pigeon. Your notebook is just as you left it."
  2    => "Eleven o’clock again. You nod to the pigeon."
  else => "Eleven o’clock. Nobody has ever seen you read anything."
}

pub table headline(doom: Fact) -> Str {
  :poison     => "The Duke is dead"
  :chandelier => "The Duke is dead again"
  else        => "The Duke is dead, in person"
}

pub table death(doom: Fact) -> Str {
  :poison     => "At noon he raises his cup to the health of the realm, and loses his own. The cry goes round the palace: poison!"
  :chandelier => "At noon he waves away the cup, and sits back on his throne, delighted to be alive. The crash is heard in every room. The chandelier’s rope was cut."
  else        => "At noon he neither drinks nor sits. “Oh, must I do everything myself?” cries Count Sabato, loudly enough for the whole palace, and draws a dagger."
}

pub const reset = "The bell swings back, and it’s eleven again. You keep your notebook. Everyone else forgets all that they saw you do."

pub fn best_time(best: Turn) -> Text { "Your best time is {time_of(best)}.{limit(best)}" }

pub fn new_best_time(best: Turn) -> Text { "{time_of(best)} is a new best time.{limit(best)}" }

fn limit(best: Turn) -> Str {
  if best == earliest_win { " That’s the earliest possible." } else { "" }
}
