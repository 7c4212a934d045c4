// Searches every way of spending the hour above suspicion, to pin down how hard it is.
import ./clock { Turn, noon }
import ./errand { servants }
import ./game
import ./hour { Hour }
import ./palace { Room }
import ./secrets { Fact, Pretext, dangers }

// A bit for each courtier who can explain each fact, and one for each warning that's been given.
fn progress(hour: Hour) -> u64 {
  var bits = u64(0)
  for story in hour.cover.stories {
    bits |= u64(1) << (Int(story.fact()) * 8 + Int(story.holder))
  }

  for i, danger in dangers {
    if hour.has_used(danger) { bits |= u64(1) << (48 + i) }
  }

  bits
}

fn after(take hour: Hour, step: fn(edit Hour)) -> Hour {
  step(edit hour)
  hour
}

fn next_hours(hour: Hour, facts: [Fact]) -> List<Hour> {
  pretexts = Pretext.all.filter(pretext => pretext.is_at(hour.room, hour.turn, hour.errand))
  uses = facts.filter(fact => hour.has_use_for(fact))
  next = [after(hour, it => if it.can_act() { it.wait() })]
    + palace.exits(hour.room).map(room => after(hour, it => if it.can_act() { it.walk(room) }))
    + pretexts.map(pretext => after(hour, it => if it.can_act() { it.consult(pretext) }))
    + uses.map(fact => after(hour, it => if it.can_act() { it.use(fact) }))
  next.filter(it => it.standing is :free and it.unexplained().is_empty())
}

// Drops each hour that's no further on in any way than another in the same room.
fn best_of(hours: List<Hour>) -> List<Hour> {
  var best = List<(u64, Hour)>()
  for hour in hours {
    bits = progress(hour)
    if best.any(((others, other)) => other.room == hour.room and (others & bits) == bits) {
      continue
    }

    best.retain(((others, other)) => other.room != hour.room or (others & bits) != others)
    best.push((bits, hour))
  }

  best.map(((_, hour)) => hour)
}

fn earliest_win(ways: List<Fact>) -> Turn? {
  var hours: List<Hour> = [Hour()]
  for turn in 1..=noon {
    hours = best_of(hours.flat_map(hour => next_hours(hour, ways + dangers)))
    if hours.any(hour => hour.is_won()) { return turn }
  }

  none
}

test "with no errand, a spotless hour needs one of the hidden ways, and either will do" {
  set_time_limit(120s)
  expect earliest_win([:watchword]) is none
  expect earliest_win([:watchword, :tunnel]) == 22
  expect earliest_win([:bookcase]) == 29
}

// Each warning takes a move, and so does arranging its story if nobody has one yet.
fn could_win_by(hour: Hour, deadline: Turn) -> Bool {
  unwarned = dangers.filter(danger => not hour.has_used(danger))
  unarranged = unwarned.count(danger => not hour.cover.stories.any(story => story.fact() == danger))
  hour.turn + unwarned.size + unarranged <= deadline
}

fn hours_after(hours: List<Hour>, facts: [Fact], deadline: Turn) -> List<Hour> {
  next = hours.flat_map(hour => next_hours(hour, facts))
  best_of(next.filter(hour => could_win_by(hour, deadline)))
}

// Hours are compared only with others that have the same errand, so each errand has its own search.
fn can_win_by(deadline: Turn, ways: List<Fact>) -> Bool {
  facts = ways + dangers
  var unsent: List<Hour> = [Hour()]
  while not unsent.is_empty() {
    if unsent.any(hour => hour.is_won()) { return true }
    for servant in servants {
      beside = unsent.filter(hour => hour.company().has(servant))
      for to in Room.all {
        var hours = beside.filter(hour => hour.room != to).map(hour => {
          after(hour, it => if it.can_act() and it.errand is none { it.send(servant, to) })
        })

        while not hours.is_empty() {
          if hours.any(hour => hour.is_won()) { return true }
          hours = hours_after(hours, facts, deadline)
        }
      }
    }

    unsent = hours_after(unsent, facts, deadline)
  }

  false
}

test "with any errand or none, 11:30 is the earliest win above suspicion" {
  set_time_limit(120s)
  ways: List<Fact> = [:watchword, :tunnel, :bookcase]
  expect not can_win_by(game.earliest_win - 1, ways)
  expect can_win_by(game.earliest_win, ways)
}
