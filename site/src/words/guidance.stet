// What to aim for next, with hints that run from a nudge to the whole answer.
import ../rules/clock { Turn, time_of }
import ../rules/game { Game, earliest_win }
import ../rules/notebook { Notebook }
import ../rules/palace { Room }
import ../rules/secrets
import ./narration

pub type Goal =
  | way_in
  | see_noon
  | first_warning
  | second_warning
  | last_warning
  | all_warned
  | beat(Turn)
  | unbeatable

pub fn goal_of(game: Game) -> Goal {
  // You're sent to look for a way in for just as long as you know of none.
  claim (result != :way_in) == any fact in game.notebook.facts {
    any room: Room { secrets.way_through(fact, room) == Room.study }
  }

  // After that, there's something left to do for just as long as the Duke is in danger.
  claim if result != :way_in { (result == :all_warned) == game.hour.is_won() }

  // In the hours after a win above suspicion, the time to beat is your best, while it can be
  // beaten.
  claim if result is not :way_in | :all_warned {
    match game.notebook.best_time {
      some(best) => result == if best > earliest_win { Goal.beat(best) } else { Goal.unbeatable }
      none => result is not :beat(_) | :unbeatable
    }
  }

  facts = game.notebook.facts
  if not facts.has(:watchword) and not facts.has(:bookcase) { return :way_in }
  doom = game.hour.doom() else return :all_warned
  if game.notebook.best_time is some(best) {
    return if best > earliest_win { :beat(best) } else { :unbeatable }
  }

  if not facts.has(doom) { return :see_noon }
  if facts.has(:traitor) { return :last_warning }
  if facts.has(:chandelier) { :second_warning } else { :first_warning }
}

pub table aim(goal: Goal) -> Text {
  :way_in         => "Explore, and find a way in to the Duke."
  :see_noon       => "See what noon brings."
  :first_warning  => "Warn the Duke of the poison."
  :second_warning => "Warn him of both the poison and the chandelier."
  :last_warning   => "Give him all three warnings in one hour."
  :all_warned     => "You’ve given him all three warnings."
  :beat(best)     => "Beat {time_of(best)}, and stay above suspicion."
  :unbeatable     => "Your best time can’t be beaten. Spend the hour as you like."
}

pub fn hints(goal: Goal, notebook: Notebook) -> List<Text> {
  // The first answers all go by the Captain's door, though you may have got this far by the
  // bookcase.
  detour = if notebook.facts.has(:watchword) {
    ""
  } else {
    " To go in by the Captain’s door, get the watchword from the Guardroom in an earlier hour."
  }

  match goal {
    :way_in => [
      "His door needs a watchword, and soldiers write things down.",
      "Force the locker in the Guardroom, next to the Courtyard, while nobody’s there.",
    ]
    :see_noon => [
      "You’ve nothing to tell him yet. Look around for as long as you like, and then wait for the bell.",
    ]
    :first_warning => [
      "The Captain needs a story for the watchword, and the Duke needs one for the poison. Try the Kitchen.",
      "Pia is usually in the Kitchen until 11:08. She reaches the Captain at 11:14, and then the Duke.",
      "Go straight to the Kitchen, read the menu and chat about the mouse. Go up the Back Stairs to the Antechamber, and wait for Pia before you give the watchword.{detour}",
    ]
    :second_warning => [
      "Start as you did for the poison. Who else goes near the throne?",
      "Pia usually dusts the throne from 11:18. Chat with her about it at 11:24 in the Study, where the Duke can hear.{detour}",
    ]
    :last_warning => [
      "Two notices give the Count away: one in the Stables, and one in the Laundry.",
      "Tam is usually in the Stables from 11:08 to 11:12, and what he sees gets to the Duke. You can’t walk there in time from the Kitchen.",
      "There are two hidden ways, and either will do. Pry in the Chapel and the Clock Tower.",
      "Chat about Tam’s boots at once. Do both things in the Kitchen, take the tunnel, and read the slate. Reach the Study by 11:24 for Pia’s dusting, and denounce the Count when Lady Vesper comes in.{detour}",
    ]
    :beat(_) => [
      "Most of an hour goes on waiting for word to reach the Duke. An errand could bring it sooner.",
      "Pia is on her way to the Duke. She could see you find out about the Count first, if she went by the Laundry.",
      "Leave the Captain out of it. The joiner’s bill explains the bookcase, and Pia can carry that story too.",
      "In the Kitchen, chat about the mouse and send Pia to the Laundry. Follow her, and read the laundry list. Go to the Long Gallery, read the joiner’s bill, and go through the Library’s bookcase. Warn him of the poison, chat about Pia’s dusting, warn him of the chandelier, and denounce the Count.{groundwork(notebook)}",
    ]
    :all_warned | :unbeatable => []
  }
}

// What the quickest win needs that isn't in the notebook yet.
fn groundwork(notebook: Notebook) -> Text {
  var steps = List<Text>()
  if not notebook.has_routine(:maid) { steps.push("ask Pia’s plans") }
  if not notebook.rooms.has(:laundry) { steps.push("visit the Laundry") }
  if not notebook.facts.has(:bookcase) { steps.push("pry in the Clock Tower") }
  if steps.is_empty() { "" } else { " In an earlier hour, {narration.listed(steps)}." }
}
