// What a move adds to the notebook.
part of game

// The leads, rooms and sightings that a move adds to the notebook, and nothing more. `hour` is as
// the move left it.
spec fn is_written_up(notebook: Notebook, before: Notebook, move: Move, hour: Hour) -> Bool {
  is_free = hour.standing is :free
  (every lead: Pretext {
    is_told = hour.standing is :arrested(challenge, _, _) and challenge.deed.fact == lead.fact
    notebook.leads.has(lead) == (before.leads.has(lead) or move == :consult(lead) or is_told)
  })
    and (every room: Room {
      notebook.rooms.has(room) == (before.rooms.has(room) or (is_free and room == hour.room))
    })
    and (every courtier: Courtier {
      every turn: Turn {
        is_seen = (is_free and is_in_sight(courtier.room_at(turn, hour.errand), hour.room))
          or (hour.standing is :questioned(challenge) and challenge.courtier == courtier)
        notebook.sightings.has((courtier, turn))
          == (before.sightings.has((courtier, turn))
            or move == :ask(courtier)
            or (turn == hour.turn and is_seen))
      }
    })
}

// Writes down what a move taught you. `hour` is as the move left it.
fn write_up(edit notebook: Notebook, move: Move, hour: Hour) {
  claim notebook.includes(old notebook) and is_written_up(notebook, old notebook, move, hour)
  claim notebook.best_time == (old notebook).best_time
  claim every fact: Fact {
    is_found = move == :pry and secrets.hidden_in(hour.room) == fact
    notebook.facts.has(fact) == ((old notebook).facts.has(fact) or is_found)
  }

  match move {
    :consult(pretext) => notebook.leads.add(pretext)
    :pry => if secrets.hidden_in(hour.room) is some(fact) { notebook.facts.add(fact) }
    :ask(courtier) => notebook.note_routine(courtier)
    else => {}
  }

  match hour.standing {
    :free => notebook.look_around(hour.room, hour.turn, hour.errand)
    :questioned(challenge) => notebook.sightings.add((challenge.courtier, hour.turn))
    // Whoever arrests you can't resist saying how an honest person would have known.
    :arrested(challenge, _, _) => notebook.note_leads(challenge.deed.fact)
  }
}
