// The whole game: an hour that starts over at each bell, and a notebook that doesn't.
import json { Json }
import ./clock { Turn, minutes_per_turn, noon }
import ./court { Courtier }
import ./cover { Cover, word_reaches }
import ./errand { Errand, servants }
import ./hour { Deed, Hour }
import ./notebook { Notebook, is_in_sight }
import ./palace { Room }
import ./plea { Plea, note_turns }
import ./secrets { Fact, Pretext }

part proofs/game

pub type Move =
  | walk(Room)
  | wait
  | consult(Pretext)
  | pry
  | ask(Courtier)
  | use(Fact)
  | plead(Plea)
  | send(Courtier, to: Room)

pub Move is Json

// A move, with when and where it was made.
pub data Entry { turn: Turn, room: Room, move: Move }

spec fn entry_for(deed: Deed) -> Entry {
  Entry { turn: deed.turn, room: deed.room, move: :use(deed.fact) }
}

// Whether a move gave a courtier a story at first hand, by what they saw or by a witness's note.
spec fn Entry.shows(self, courtier: Courtier, pretext: Pretext, errand: Errand?) -> Bool {
  match @move {
    :consult(seen) => seen == pretext and courtier.room_at(@turn, errand) == @room
    :plead(:cite(cited, _)) =>
      cited == pretext and secrets.sees_use(courtier, cited.fact, @room, @turn, errand)
    else => false
  }
}

// When what a move shows gets to them. A note has to be fetched first.
spec fn Entry.arrival(self) -> Int {
  if @move is :plead(_) { @turn + note_turns } else { @turn }
}

// Whether a move gave `source` a story, and word of it has gone from them to `listener` by `turn`.
spec fn Entry.informs(
  self,
  source: Courtier,
  listener: Courtier,
  pretext: Pretext,
  turn: Turn,
  errand: Errand?,
) -> Bool {
  @turn < turn
    and @arrival() <= turn
    and @shows(source, pretext, errand)
    and word_reaches(source, @arrival(), listener, turn, errand)
}

// Whether a courtier has seen or been told of a pretext by `turn`, going by your moves alone.
spec fn has_heard(
  diary: [Entry],
  courtier: Courtier,
  pretext: Pretext,
  turn: Turn,
  errand: Errand?,
) -> Bool {
  any entry in diary {
    any source: Courtier { entry.informs(source, courtier, pretext, turn, errand) }
  }
}

// Whether any courtier at all had a story for a fact at `turn`.
spec fn had_story(diary: [Entry], fact: Fact, turn: Turn, errand: Errand?) -> Bool {
  any courtier: Courtier {
    any pretext: Pretext {
      pretext.fact == fact and has_heard(diary, courtier, pretext, turn, errand)
    }
  }
}

spec fn is_what_was_heard(stories: Cover, diary: [Entry], turn: Turn, errand: Errand?) -> Bool {
  every courtier: Courtier {
    every pretext: Pretext {
      stories.holds(courtier, pretext) == has_heard(diary, courtier, pretext, turn, errand)
    }
  }
}

spec fn is_in_order(diary: [Entry]) -> Bool {
  every later in 0..diary.size {
    every earlier in 0..later { diary[earlier].turn <= diary[later].turn }
  }
}

pub type Game {
  pub readonly bells: u32,
  // The notebook as it was when this hour began, or when you last took a move back.
  pub readonly remembered: Notebook,
  pub readonly notebook: Notebook,
  pub readonly hour: Hour,
  pub readonly diary: List<Entry>,
}
  claim @notebook.includes(@remembered)
  // Within an hour, you learn a secret by prying where it's hidden, and in no other way.
  claim every fact: Fact {
    @notebook.facts.has(fact)
      == (@remembered.facts.has(fact)
        or any entry in @diary { entry.move == :pry and secrets.hidden_in(entry.room) == fact })
  }
  // Your best time is the one that you woke with, unless this hour has been won above suspicion,
  // and sooner.
  claim @notebook.best_time
    == if verdict_on(@hour, @diary) == Verdict.above_suspicion {
      some(min(@hour.turn, @remembered.best_time else noon))
    } else {
      @remembered.best_time
    }
  // You were alone whenever you pried.
  claim every entry in @diary {
    every courtier: Courtier {
      if entry.move == :pry { courtier.room_at(entry.turn, @hour.errand) != entry.room }
    }
  }
  // No move gives away how the Duke will die.
  claim every danger in secrets.dangers {
    @notebook.facts.has(danger) == @remembered.facts.has(danger)
  }
  // Whoever was there when you read a notice or had a chat still knows of it.
  claim every entry in @diary {
    every courtier: Courtier {
      if entry.move is :consult(pretext)
          and courtier.room_at(entry.turn, @hour.errand) == entry.room {
        @hour.cover.holds(courtier, pretext)
      }
    }
  }
  // A courtier has a story exactly when they saw it or word of it has reached them.
  claim is_what_was_heard(@hour.cover, @diary, @hour.turn, @hour.errand)
  claim is_in_order(@diary) and (@diary.first()?.turn else @hour.turn) == 0
  // Every move takes time, and every note has come, unless it gets you challenged or arrested.
  claim every entry in @diary {
    (entry.turn < @hour.turn and entry.arrival() <= @hour.turn)
      or (entry.turn == @hour.turn
        and (entry.move is :use(_) or @hour.standing is :arrested(_, _, _)))
  }
  // Every cover story is about something that you really did in this hour.
  claim every story in @hour.cover.stories {
    @diary.has(Entry {
      turn: story.scene.turn,
      room: story.scene.room,
      move: :consult(story.scene.pretext),
    })
  }
  // Your miracles are your uses of a fact in this hour, apart from one that's being held against
  // you.
  claim every miracle in @hour.miracles { @diary.has(entry_for(miracle.deed)) }
  // The inquiry has something to quote for just those deeds that somebody had a story for by then.
  claim every miracle in @hour.miracles {
    miracle.is_explained() == had_story(@diary, miracle.deed.fact, miracle.deed.turn, @hour.errand)
  }
  claim if @hour.is_won() { @hour.standing is :free }
  // A deed is let pass on the spot, or else when the note that you sent for arrives.
  claim every miracle in @hour.miracles {
    miracle.cleared == miracle.deed.turn or any entry in @diary {
      entry.move is :plead(_)
        and entry.turn == miracle.deed.turn
        and entry.arrival() == miracle.cleared
    }
  }
  claim every entry in @diary {
    if entry.move is :use(fact) {
      deed = Deed { fact, room: entry.room, turn: entry.turn }
      @hour.miracles.any(miracle => miracle.deed == deed) or @hour.charge() == deed
    }
  }
  claim if @hour.charge() is some(deed) { @diary.has(entry_for(deed)) }
  // The hour's errand is the one that you sent in it, if you did.
  claim every entry in @diary {
    if entry.move is :send(servant, to) { @hour.errand == Errand { servant, to, sent: entry.turn } }
  }
  claim if @hour.errand is some(errand) {
    any entry in @diary { entry.move == :send(errand.servant, errand.to) }
  }
  // A warning counts only if the Duke was there to hear it.
  claim every miracle in @hour.miracles {
    if secrets.dangers.has(miracle.deed.fact) { miracle.deed.is_seen_by(:duke, @hour.errand) }
  }
  claim if @hour.standing is :questioned(challenge) and secrets.dangers.has(challenge.deed.fact) {
    challenge.deed.is_seen_by(:duke, @hour.errand)
  }

pub fn Game.new(remembered: Notebook = Notebook {}, bells: u32 = 0) -> Game {
  claim identical(result.remembered, remembered)
    and result.bells == bells
    and result.diary.is_empty()

  // Waking shows you the Courtyard, and whoever can be seen from it.
  claim is_written_up(result.notebook, remembered, :wait, result.hour)

  hour = Hour()
  var notebook = copy remembered
  notebook.look_around(hour.room, hour.turn, hour.errand)
  Game { bells, remembered, notebook, hour, diary: [] }
}

// What you can do while you're at liberty.
spec fn Game.is_possible(self, move: Move) -> Bool {
  (room, turn) = (@hour.room, @hour.turn)
  match move {
    :walk(to) => palace.can_walk(room, to)
    :wait => true
    :consult(pretext) => match pretext.origin {
      :notice(place) => room == place
      :chat(speaker, _) => speaker.room_at(turn, @hour.errand) == room
        and (pretext != :dusting
          or any when in 0..=turn { Courtier.maid.room_at(when, @hour.errand) == :throne_room })
    }
    :pry => room is :guardroom | :chapel | :tower
      and every courtier: Courtier { courtier.room_at(turn, @hour.errand) != room }
    :ask(courtier) => courtier.room_at(turn, @hour.errand) == room
    :use(fact) => @notebook.facts.has(fact) and match fact {
      :watchword => room == :antechamber
      :tunnel => room is :cellar | :stables
      :bookcase => room is :library | :study
      :poison | :chandelier | :traitor =>
        Courtier.duke.room_at(turn, @hour.errand) == room and not @has_warned_of(fact)
    }
    :plead(_) => false
    :send(servant, to) => servant is :maid | :page
      and servant.usual_room_at(turn) == room
      and (every when in 0..noon { @notebook.sightings.has((servant, when)) })
      and to != room
      and @notebook.rooms.has(to)
      and every entry in @diary { entry.move is not :send(_, _) }
  }
}

// Whether you told the Duke to his face in this hour, and got away with it.
spec fn Game.has_warned_of(self, danger: Fact) -> Bool {
  any entry in @diary {
    entry.move == :use(danger)
      and Courtier.duke.room_at(entry.turn, @hour.errand) == entry.room
      and @hour.charge() != Deed { fact: danger, room: entry.room, turn: entry.turn }
  }
}

// You win by giving the Duke all three warnings in one hour.
pub proof fn is_won_by_three_warnings(game: Game) {
  claim game.hour.is_won()
    == (game.has_warned_of(:poison)
      and game.has_warned_of(:chandelier)
      and game.has_warned_of(:traitor))
}

pub fn Game.allows(self, move: Move) -> Bool {
  // An interrogation takes any answer and nothing else, and an hour that's over takes nothing.
  claim if @hour.standing is :questioned(_) { result == (move is :plead(_)) }
  claim if @is_over() { not result }
  claim if @hour.standing is :free and not @is_over() { result == @is_possible(move) }

  if move is :plead(_) { return @hour.standing is :questioned(_) }
  (room, turn) = (@hour.room, @hour.turn)
  @hour.can_act() and match move {
    :walk(to) => palace.can_walk(room, to)
    :wait | :plead(_) => true
    :consult(pretext) => pretext.is_at(room, turn, @hour.errand)
    :pry => secrets.hidden_in(room) is not none and @hour.company().is_empty()
    :ask(courtier) => courtier.room_at(turn, @hour.errand) == room
    :use(fact) => @notebook.facts.has(fact) and @hour.has_use_for(fact)
    :send(servant, to) => @hour.errand is none
      and servants.has(servant)
      and servant.usual_room_at(turn) == room
      and @notebook.has_routine(servant)
      and to != room
      and @notebook.rooms.has(to)
  }
}

pub fn Game.destinations(self, servant: Courtier) -> List<Room> {
  Room.all.filter(room => @allows(:send(servant, room)))
}

spec fn Game.could_explain(self, courtier: Courtier, fact: Fact) -> Bool {
  any pretext: Pretext {
    pretext.fact == fact and has_heard(@diary, courtier, pretext, @hour.turn, @hour.errand)
  }
}

// Returns false, and changes nothing, if the move can't be made now.
pub fn Game.play(edit self, move: Move) -> ignorable Bool {
  claim result == (old self).allows(move)
  claim result or identical(self, old self)
  claim @notebook.includes(old @notebook)

  // You're challenged exactly when someone sees you use a fact, and has neither seen nor been told
  // of anything that would explain it.
  claim if result and move is :use(fact) {
    (@hour.standing is :questioned(_)) == any courtier: Courtier {
      secrets.sees_use(courtier, fact, old @hour.room, old @hour.turn, @hour.errand)
        and not (old self).could_explain(courtier, fact)
    }
  }

  // The challenger is such a person, and names what you've just done.
  claim if result and @hour.standing is :questioned(challenge) {
    challenge.deed.room == old @hour.room
      and challenge.deed.is_seen_by(challenge.courtier, @hour.errand)
      and not (old self).could_explain(challenge.courtier, challenge.deed.fact)
  }

  // An answer frees you exactly when it fits the fact, the witness has heard of it and will talk,
  // and there are ten minutes left to send for them. Any other gets you arrested, on the same
  // charge.
  claim if move is :plead(answer) and old @hour.standing is :questioned(challenge) {
    is_borne_out = answer is :cite(pretext, witness)
      and pretext.fact == challenge.deed.fact
      and has_heard(old @diary, witness, pretext, old @hour.turn, @hour.errand)
      and witness is not :chaplain | :count
      and (noon - old @hour.turn) * minutes_per_turn >= 10
    if is_borne_out {
      @hour.standing is :free
    } else {
      @hour.standing is :arrested(charge, _, _) and charge == challenge
    }
  }

  // Only an answer can get you arrested.
  claim if result and @hour.standing is :arrested(_, _, _) { move is :plead(_) }

  // A move takes two minutes and a witness takes ten, but the clock stops for a challenge or an
  // arrest.
  claim if result {
    minutes = if @hour.standing is not :free { 0 } else if move is :plead(_) { 10 } else { 2 }
    (@hour.turn - old @hour.turn) * minutes_per_turn == minutes
  }

  // You change rooms only by walking, or by a way through that you've got away with using.
  claim if result {
    way = match move {
      :walk(to) => some(to)
      :use(fact) => secrets.way_through(fact, old @hour.room)
      :plead(:cite(pretext, _)) => secrets.way_through(pretext.fact, old @hour.room)
      else => none
    }

    @hour.room == if @hour.standing is :free and way is some(to) { to } else { old @hour.room }
  }

  // The diary, which the claims on a Game go by, has each move where and when you made it.
  claim if result {
    @diary == old @diary + [Entry { turn: old @hour.turn, room: old @hour.room, move }]
  }

  claim identical(@remembered, old @remembered) and @bells == old @bells

  // Sending is no miracle, and no other move starts an errand or ends one.
  claim if result and move is :send(servant, to) {
    @hour.errand == Errand { servant, to, sent: old @hour.turn }
      and @hour.miracles == old @hour.miracles
  } else {
    @hour.errand == old @hour.errand
  }

  // Nothing but using a fact can get you challenged.
  claim if result and @hour.standing is :questioned(challenge) {
    move == :use(challenge.deed.fact) and challenge.deed.turn == old @hour.turn
  }

  claim if result { is_written_up(@notebook, old @notebook, move, @hour) }

  proof explains_what_was_heard(self)
  if not @allows(move) { return false }
  entry = Entry { turn: @hour.turn, room: @hour.room, move }
  @diary.push(entry)
  match move {
    :walk(to) => @hour.walk(to)
    :wait | :pry | :ask(_) => @hour.wait()
    :consult(pretext) => @hour.consult(pretext)
    :use(fact) => @hour.use(fact)
    :plead(plea) => @hour.plead(plea)
    :send(servant, to) => @hour.send(servant, to)
  }

  proof if move is :send(servant, to) {
    heard_as_usual(old @diary, Errand { servant, to, sent: entry.turn })
  }

  // A note's readers are those whom the diary says that it reached.
  prove if @hour.standing is :free
      and move is :plead(:cite(pretext, _))
      and old @hour.charge() is some(deed) {
    every source: Courtier {
      entry.shows(source, pretext, @hour.errand) == deed.audience(@hour.errand).has(source)
        and entry.arrival() == @hour.turn
    }
  }

  prove if move is :consult(pretext) {
    every source: Courtier {
      entry.shows(source, pretext, @hour.errand) == (old @hour).company().has(source)
    }
  }

  proof keeps_up_with_diary(
    old @diary,
    entry,
    old @hour.cover,
    @hour.cover,
    @hour.turn,
    @hour.errand,
  )
  proof leaves_the_past_alone(old @diary, entry, @hour.errand)
  write_up(edit @notebook, move, @hour)
  if verdict_on(@hour, @diary) == Verdict.above_suspicion { @notebook.note_win(@hour.turn) }
  true
}

// The leads, rooms and sightings that a move adds to the notebook, and nothing more. `hour` is as
// the move left it.
spec fn is_written_up(notebook: Notebook, before: Notebook, move: Move, hour: Hour) -> Bool {
  is_free = hour.standing is :free
  (every lead: Pretext {
    is_told = hour.standing is :arrested(challenge, _, _) and challenge.deed.fact == lead.fact
    notebook.leads.has(lead) == (before.leads.has(lead) or move == :consult(lead) or is_told)
  })
    and (every room: Room {
      notebook.rooms.has(room) == (before.rooms.has(room) or (is_free and room == hour.room))
    })
    and (every courtier: Courtier {
      every turn: Turn {
        is_seen = (is_free and is_in_sight(courtier.room_at(turn, hour.errand), hour.room))
          or (hour.standing is :questioned(challenge) and challenge.courtier == courtier)
        notebook.sightings.has((courtier, turn))
          == (before.sightings.has((courtier, turn))
            or move == :ask(courtier)
            or (turn == hour.turn and is_seen))
      }
    })
}

// Writes down what a move taught you. `hour` is as the move left it.
fn write_up(edit notebook: Notebook, move: Move, hour: Hour) {
  claim notebook.includes(old notebook) and is_written_up(notebook, old notebook, move, hour)
  claim notebook.best_time == (old notebook).best_time
  claim every fact: Fact {
    is_found = move == :pry and secrets.hidden_in(hour.room) == fact
    notebook.facts.has(fact) == ((old notebook).facts.has(fact) or is_found)
  }

  match move {
    :consult(pretext) => notebook.leads.add(pretext)
    :pry => if secrets.hidden_in(hour.room) is some(fact) { notebook.facts.add(fact) }
    :ask(courtier) => notebook.note_routine(courtier)
    else => {}
  }

  match hour.standing {
    :free => notebook.look_around(hour.room, hour.turn, hour.errand)
    :questioned(challenge) => notebook.sightings.add((challenge.courtier, hour.turn))
    // Whoever arrests you can't resist saying how an honest person would have known.
    :arrested(challenge, _, _) => notebook.note_leads(challenge.deed.fact)
  }
}

pub fn Game.is_over(self) -> Bool {
  claim result
    == (@hour.standing is :arrested(_, _, _)
      or (@hour.standing is :free and (@hour.turn == noon or @hour.is_won())))

  not @hour.can_act() and @hour.standing is not :questioned(_)
}

pub fn Game.challenges_answered(self) -> Size { @diary.count(entry => entry.move is :plead(_)) }

// No hour can be won above suspicion before this turn. puzzle.tests searches them all.
pub const earliest_win = 15

pub type Verdict = above_suspicion | note_on_file | file_stays_open

// What the inquiry makes of a winning hour.
pub fn Game.verdict(self) -> Verdict? {
  spec was_challenged = any entry in @diary { entry.move is :plead(_) }
  spec is_all_explained = every entry in @diary {
    if entry.move is :use(fact) { had_story(@diary, fact, entry.turn, @hour.errand) }
  }

  claim (result is not none) == @hour.is_won()
  claim if result is some(verdict) {
    (verdict == :above_suspicion) == (is_all_explained and not was_challenged)
      and (verdict == :file_stays_open) == not is_all_explained
  }

  // Nobody is commended unless the inquiry has a story to quote for each miracle, and none of those
  // stories came after its deed.
  claim if result == Verdict.above_suspicion {
    every miracle in @hour.miracles {
      not miracle.explanations.is_empty()
        and every story in miracle.explanations { story.since <= miracle.deed.turn }
    }
  }

  verdict_on(@hour, @diary)
}

fn verdict_on(hour: Hour, diary: [Entry]) -> Verdict? {
  if not hour.is_won() { return none }
  if not hour.unexplained().is_empty() { return some(:file_stays_open) }
  if diary.any(entry => entry.move is :plead(_)) {
    some(:note_on_file)
  } else {
    some(:above_suspicion)
  }
}

pub fn Game.has_set_best_time(self) -> Bool {
  // A tie is no new best, and nor is any other verdict.
  claim result
    == (@verdict() == Verdict.above_suspicion
      and (if @remembered.best_time is some(before) { @hour.turn < before }))
  claim if result { @notebook.best_time == @hour.turn }

  @notebook.best_time != @remembered.best_time
}

// The next hour. How the Duke died is cried all over the palace, so it goes in the notebook.
pub fn Game.after_bell(self) -> Game {
  claim result.notebook.includes(@notebook)
  claim result.hour.cover.stories.is_empty() and result.hour.miracles.is_empty()
  claim result.hour.errand is none
  claim result.hour.turn == 0 and result.hour.room == :courtyard and result.hour.standing is :free

  // The bell teaches you one thing, which is what killed the Duke.
  claim every fact: Fact {
    result.notebook.facts.has(fact) == (@notebook.facts.has(fact) or @hour.doom() == fact)
  }

  claim result.bells == min(@bells + 1, u32.max_value())
  claim result.diary.is_empty() and result.is_replayable()
  claim identical(result.remembered, Notebook { ..@notebook, facts: result.remembered.facts })

  var notebook = copy @notebook
  if @hour.doom() is some(danger) { notebook.facts.add(danger) }
  Game(remembered: notebook, bells: @bells.saturating_add(1))
}

pub fn Game.moves(self) -> List<Move> { @diary.map(entry => entry.move) }

// Where you were at a time in this hour. For a time that's still to come, it's where you are.
pub fn Game.room_at(self, turn: Turn) -> Room {
  if turn >= @hour.turn { return @hour.room }
  @diary.last_where(entry => entry.turn <= turn)?.room else never
}

// A move keeps you where you made it until it's over, and doesn't change where you were before.
pub proof fn leaves_a_trail(game: Game, move: Move, turn: Turn) {
  claim if game.after(move) is some(next) {
    room = next.room_at(turn)
    if turn < game.hour.turn {
      room == game.room_at(turn)
    } else {
      room == if turn < next.hour.turn { game.hour.room } else { next.hour.room }
    }
  }
}

// `play`, in a form that a claim can call.
fn Game.after(self, move: Move) -> Game? {
  var next = copy self
  if next.play(move) { some(next) } else { none }
}

// Where some moves lead, or none if one of them can't be made.
pub spec fn Game.after_each(self, moves: [Move]) -> Game? {
  claim if result is some(end) { end.notebook.includes(@notebook) }

  last = moves.last() else return some(self)
  (try @after_each(moves[..moves.size - 1])).after(last)
}

// How this hour began. It's optional so that a proof can tell that the call returned.
fn Game.at_eleven(self) -> Game? { some(Game(remembered: @remembered, bells: @bells)) }

// Whether the moves in the diary, made again from the start of the hour, lead to just this game.
pub spec fn Game.is_replayable(self) -> Bool {
  @at_eleven() is some(start) and identical(start.after_each(@moves()), some(self))
}

// Whether this is `start` after as many of the moves as could be made, in order.
pub spec fn Game.is_retraced(self, start: Game, moves: [Move]) -> Bool {
  made = @diary.size - start.diary.size
  0 <= made <= moves.size
    and identical(start.after_each(moves[..made]), some(self))
    and (made == moves.size or not @allows(moves[made]))
}

// Makes moves in order, and stops at the first that can't be made.
pub fn Game.retrace(edit self, moves: [Move]) {
  claim @notebook.includes(old @notebook)
  claim identical(@remembered, old @remembered) and @bells == old @bells
  claim @is_retraced(old self, moves)
  claim if (old self).after_each(moves) is some(end) { identical(self, end) }
  claim if (old self).is_replayable() { @is_replayable() }

  for at, move in moves {
    invariant @diary.size == old @diary.size + at
    invariant if (old self).is_replayable() { @is_replayable() }
    invariant identical((old self).after_each(moves[..at]), some(self))

    proof needs_every_move(old self, moves, at + 1)
    if not @play(move) { return }
  }
}

// The next hour, in which you've repeated what you did in this one before `turn`.
pub fn Game.relived_to(self, turn: Turn) -> Game {
  claim result.notebook.includes(@notebook) and result.is_replayable()
  claim if turn == 0 { identical(result, @after_bell()) }

  // Every one of those moves is made again, at the same time and in the same room.
  claim if @is_replayable() { result.diary == @diary.filter(entry => entry.turn < turn) }

  // So retracing teaches no secret that the bell alone wouldn't have.
  claim if @is_replayable() {
    every fact: Fact {
      result.notebook.facts.has(fact) == (@notebook.facts.has(fact) or @hour.doom() == fact)
    }
  }

  var next = @after_bell()
  spec woken = next
  next.retrace(@diary.filter(entry => entry.turn < turn).map(entry => entry.move))
  proof repeats_the_diary(self, turn, woken, next)
  prove every fact: Fact {
    next.remembered.facts.has(fact) == woken.notebook.facts.has(fact)
  }

  proof finds_nothing_new(self, next)
  next
}

// A slip stands, so there's no way back out of an interrogation, or to before a witness's note.
pub fn Game.can_take_back(self) -> Bool {
  claim if @hour.standing is not :free or @is_over() or @diary.is_empty() { not result }

  @hour.can_act() and @diary.last() is some(entry) and entry.move is not :plead(_)
}

spec fn Game.before_last_move(self) -> Game? {
  if @diary.is_empty() { return none }
  (try @at_eleven()).after_each(@moves()[..@diary.size - 1])
}

// This hour as it was before your last move. It's played again without that move, so that nobody
// else can keep anything from it, but your notebook does.
pub fn Game.taken_back(self) -> Game {
  proved require @can_take_back()
  claim result.notebook.includes(@notebook) and result.is_replayable() and result.bells == @bells

  // Only the last move goes, so every challenge that you've answered stands, with its note.
  claim if @is_replayable() {
    result.diary == @diary[..@diary.size - 1]
      and result.challenges_answered() == @challenges_answered()
      and result.hour.turn == @hour.turn - 1
      and result.hour.can_act()
  }

  claim if @is_replayable() {
    @before_last_move() is some(before) and identical(result.hour, before.hour)
  }

  // It teaches you nothing, and leaves your best time alone.
  claim if @is_replayable() { @notebook.includes(result.notebook) }

  var earlier = Game(remembered: @notebook, bells: @bells)
  spec woken = earlier
  earlier.retrace(@moves()[..@diary.size - 1])
  proof stops_one_move_short(self, woken, earlier)
  earlier
}

// Any move but an answer can be taken back, unless it got you challenged or ended the hour. The
// hour is then just as it was: the clock, your room, the stories, the warnings and the errand.
pub proof fn takes_back_a_move(game: Game, move: Move) {
  require game.is_replayable()
  claim if game.after(move) is some(next) {
    next.can_take_back()
      == (move is not :plead(_) and next.hour.standing is :free and not next.is_over())
  }

  claim if game.after(move) is some(next)
      and next.can_take_back()
      and next.taken_back() returns back {
    identical(back.hour, game.hour) and back.diary == game.diary
  }
}
