// The whole game: an hour that starts over at each bell, and a notebook that doesn't.
import json { Json }
import ./clock { Turn }
import ./court { Courtier }
import ./hour { Hour }
import ./notebook { Notebook }
import ./palace { Room }
import ./plea { Plea }
import ./secrets { Fact, Pretext }

pub type Move = walk(Room) | wait | consult(Pretext) | pry | ask(Courtier) | use(Fact) | plead(Plea)
pub Move is Json

// A move, with when and where it was made.
pub data Entry { turn: Turn, room: Room, move: Move }

pub type Game {
  pub readonly bells: u32,
  // The notebook as it was when this hour began.
  pub readonly remembered: Notebook,
  pub readonly notebook: Notebook,
  pub readonly hour: Hour,
  pub readonly diary: List<Entry>,
}
  claim @notebook.includes(@remembered)
  // Whoever was there when you read a notice or had a chat still knows of it.
  claim every entry in @diary {
    every courtier: Courtier {
      if entry.move is :consult(pretext) and courtier.room_at(entry.turn) == entry.room {
        @hour.cover.holds(courtier, pretext)
      }
    }
  }
  // Every cover story is about something that you really did in this hour.
  claim every story in @hour.cover.stories {
    @diary.has(Entry {
      turn: story.scene.turn,
      room: story.scene.room,
      move: :consult(story.scene.pretext),
    })
  }
  // A warning counts only if the Duke was there to hear it.
  claim every miracle in @hour.miracles {
    if secrets.dangers.has(miracle.deed.fact) { miracle.deed.is_seen_by(:duke) }
  }
  claim if @hour.standing is :questioned(challenge) and secrets.dangers.has(challenge.deed.fact) {
    challenge.deed.is_seen_by(:duke)
  }

pub fn Game.new(remembered: Notebook = Notebook {}, bells: u32 = 0) -> Game {
  hour = Hour()
  var notebook = copy remembered
  notebook.look_around(hour.room, hour.turn)
  Game { bells, remembered, notebook, hour, diary: [] }
}

pub fn Game.allows(self, move: Move) -> Bool {
  if move is :plead(_) { return @hour.standing is :questioned(_) }
  (room, turn) = (@hour.room, @hour.turn)
  @hour.can_act() and match move {
    :walk(to) => palace.can_walk(room, to)
    :wait | :plead(_) => true
    :consult(pretext) => pretext.is_at(room, turn)
    :pry => secrets.hidden_in(room) is not none and @hour.company().is_empty()
    :ask(courtier) => courtier.room_at(turn) == room
    :use(fact) => @notebook.facts.has(fact) and @hour.has_use_for(fact)
  }
}

// Returns false, and changes nothing, if the move can't be made now.
pub fn Game.play(edit self, move: Move) -> ignorable Bool {
  claim result == (old self).allows(move)
  claim result or identical(self, old self)
  claim @notebook.includes(old @notebook)

  // Nothing but using a fact can get you challenged.
  claim if result and @hour.standing is :questioned(challenge) {
    move == :use(challenge.deed.fact) and challenge.deed.turn == old @hour.turn
  }

  if not @allows(move) { return false }
  @diary.push(Entry { turn: @hour.turn, room: @hour.room, move })
  match move {
    :walk(to) => @hour.walk(to)
    :wait | :pry | :ask(_) => @hour.wait()
    :consult(pretext) => @hour.consult(pretext)
    :use(fact) => @hour.use(fact)
    :plead(plea) => @hour.plead(plea)
  }

  write_up(edit @notebook, move, @hour)
  true
}

// Writes down what a move taught you. `hour` is as the move left it.
fn write_up(edit notebook: Notebook, move: Move, hour: Hour) {
  claim notebook.includes(old notebook)

  match move {
    :consult(pretext) => notebook.leads.add(pretext)
    :pry => if secrets.hidden_in(hour.room) is some(fact) { notebook.facts.add(fact) }
    :ask(courtier) => notebook.note_routine(courtier)
    else => {}
  }

  match hour.standing {
    :free => notebook.look_around(hour.room, hour.turn)
    :questioned(challenge) => notebook.sightings.add((challenge.courtier, hour.turn))
    // Whoever arrests you can't resist saying how an honest person would have known.
    :arrested(challenge, _, _) => notebook.note_leads(challenge.deed.fact)
  }
}

pub fn Game.is_over(self) -> Bool { not @hour.can_act() and @hour.standing is not :questioned(_) }

// The next hour. How the Duke died is cried all over the palace, so it goes in the notebook.
pub fn Game.after_bell(self) -> Game {
  claim result.notebook.includes(@notebook)
  claim result.hour.cover.stories.is_empty() and result.hour.miracles.is_empty()
  claim result.hour.turn == 0 and result.hour.room == :courtyard and result.hour.standing is :free

  var notebook = copy @notebook
  if @hour.doom() is some(danger) { notebook.facts.add(danger) }
  Game(remembered: notebook, bells: @bells.saturating_add(1))
}

pub fn Game.moves(self) -> List<Move> { @diary.map(entry => entry.move) }

// Makes moves in order, and stops at the first that can't be made.
pub fn Game.retrace(edit self, moves: [Move]) {
  claim @notebook.includes(old @notebook)

  for move in moves {
    if not @play(move) { return }
  }
}
