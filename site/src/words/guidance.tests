import ../rules/court { Courtier }
import ../rules/game { Move }
import ../rules/notebook { Notebook }
import ../rules/secrets { Fact, dangers }
import ../rules/solutions { first_warning, played, veteran, waits }

test "the times in the hints are those of the routines" {
  expect [4, 5, 7, 8, 9, 12].map(turn => Courtier.maid.usual_room_at(turn).name)
    == ["kitchen", "back_stairs", "antechamber", "study", "throne_room", "study"]
  expect [3, 4, 6, 7].map(turn => Courtier.page.usual_room_at(turn) == :stables)
    == [false, true, true, false]
}

// The moves that a goal's last hint spells out.
fn walkthrough(goal: Goal) -> List<Move> {
  match goal {
    :way_in => [:walk(:guardroom), :pry]
    :see_noon => waits(30)
    :first_warning => first_warning
    :second_warning => first_warning + waits(3) + [Move.consult(:dusting), :use(:chandelier)]
    :last_warning => solutions.by_the_tunnel()
    :beat(_) => solutions.by_an_errand
    :all_warned | :unbeatable => []
  }
}

test "the hints work, and say where to find any secret that they need and you lack" {
  var facts = Set.of(dangers[..each(0..=3)])
  for way in [Fact.watchword, :tunnel, :bookcase] {
    if each(true, false) { facts.add(way) }
  }

  game = Game(remembered: Notebook { facts })
  goal = goal_of(game)
  advice = hints(goal, game.notebook).join(" ")
  hour = played(veteran(), walkthrough(goal)).hour
  expect hour.standing == :free and hour.unexplained().is_empty()
  for fact in Fact.all {
    if facts.has(fact) or not hour.has_used(fact) { continue }
    expect Room.all.any(room => secrets.hidden_in(room) == fact and advice.contains(room.title))
  }
}

test "the answer to beating your time says what to find out first, and only what it needs" {
  var notebook = Notebook { facts: Set.of(dangers + [Fact.watchword]), best_time: 16 }
  needs = [
    ("ask Pia’s plans", each(true, false)),
    ("visit the Laundry", each(true, false)),
    ("pry in the Clock Tower", each(true, false)),
  ]
  if not needs[0].1 { notebook.note_routine(:maid) }
  if not needs[1].1 { notebook.rooms.add(:laundry) }
  if not needs[2].1 { notebook.facts.add(:bookcase) }

  var game = Game(remembered: notebook)
  goal = goal_of(game)
  expect goal == :beat(16)
  for (step, is_needed) in needs {
    expect hints(goal, notebook).join(" ").contains(step) == is_needed
  }

  game.retrace(walkthrough(goal))
  expect (game.notebook.best_time == earliest_win) == needs.all(((_, is_needed)) => not is_needed)
}
