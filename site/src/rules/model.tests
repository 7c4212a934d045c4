// Plays at random beside a plain model of the rules, which keeps a set of who knows of what.
import ./court { Courtier }
import ./game { Game, Move }
import ./palace { Room }
import ./plea { Plea }
import ./secrets { Fact, Pretext }
import ./solutions { insider, veteran, waits }
import ./clock
import ./errand

data Model {
  turn: Int = 0,
  room: Room = :courtyard,
  knows: Set<(Courtier, Pretext)> = Set(),
  slip: Fact? = none,
  is_jailed: Bool = false,
  unexplained: List<(Fact, Room, Int)> = [],
  // Where everyone has been in each turn so far.
  places: List<List<Room>> = [Courtier.all.map(courtier => courtier.usual_room_at(0))],
  trip: Trip? = none,
}

data Trip { servant: Courtier, to: Room, turns_there: Int = 0 }

fn Model.place_of(self, courtier: Courtier) -> Room { @places[@turn][Int(courtier)] }

fn Model.people_in(self, room: Room) -> List<Courtier> {
  Courtier.all.filter(courtier => @place_of(courtier) == room)
}

// Spreads out from `to`, a door at a time, until it comes to a room beside `from`.
fn one_room_nearer(from: Room, to: Room) -> Room {
  if from == to { return to }
  doors = palace.open_doors.list() + [(Room.antechamber, Room.study)]
  both_ways = doors + doors.map(((a, b)) => (b, a))
  var ring = Set.of([to])
  loop {
    beside = both_ways.filter(((a, b)) => a == from and ring.has(b)).map(((_, b)) => b)
    if beside.min_by(room => room.title) is some(next) { return next }
    ring = Set.of(both_ways.filter(((a, _)) => ring.has(a)).map(((_, b)) => b))
  }
}

fn Model.move_everyone(edit self) {
  var places = Courtier.all.map(courtier => courtier.usual_room_at(@turn + 1))
  if edit @trip is some(trip) {
    at = Int(trip.servant)

    // They're there on arriving, two minutes later, and four minutes later.
    is_done = trip.turns_there == 3
    places[at] = one_room_nearer(@places[@turn][at], if is_done { places[at] } else { trip.to })
    if not is_done and places[at] == trip.to { trip.turns_there += 1 }
  }

  @places.push(places)
  @turn += 1
}

fn Model.pass(edit self, turns: Int) {
  for _ in 0..turns {
    @move_everyone()
    for (teller, pretext) in copy @knows {
      if teller is :chaplain | :count { continue }
      for listener in @people_in(@place_of(teller)) { @knows.add((listener, pretext)) }
    }
  }
}

fn Model.far_side(self, fact: Fact) -> Room {
  match fact {
    :watchword => :study
    :tunnel => if @room == :cellar { :stables } else { :cellar }
    :bookcase => if @room == :study { :library } else { :study }
    else => @room
  }
}

fn Model.watchers(self, fact: Fact) -> List<Courtier> {
  if fact is not :tunnel | :bookcase { return @people_in(@room) }
  @people_in(@room) + @people_in(@far_side(fact))
}

fn Model.puzzled(self, fact: Fact) -> List<Courtier> {
  @watchers(fact)
    .filter(watcher => not @knows.any(((who, how)) => who == watcher and how.fact == fact))
}

fn Model.plead(edit self, fact: Fact, plea: Plea) {
  if plea is :cite(pretext, witness)
      and pretext.fact == fact
      and @turn <= 25
      and @knows.has((witness, pretext))
      and witness is not :chaplain | :count {
    readers = @watchers(fact)
    @room = @far_side(fact)
    @pass(5)
    for reader in readers { @knows.add((reader, pretext)) }
  } else {
    @is_jailed = true
  }
}

fn Model.play(edit self, move: Move) {
  match move {
    :walk(to) => @room = to
    :consult(pretext) => for watcher in @people_in(@room) { @knows.add((watcher, pretext)) }
    :use(fact) => {
      if not @puzzled(fact).is_empty() {
        @slip = fact
        return
      }

      if not @knows.any(((_, how)) => how.fact == fact) { @unexplained.push((fact, @room, @turn)) }
      @room = @far_side(fact)
    }
    :plead(plea) => return @plead(@slip.take() else panic("nobody asked"), plea)
    :send(servant, to) => @trip = Trip { servant, to }
    :wait | :pry | :ask(_) => {}
  }

  @pass(1)
}

fn choices(game: Game, destination: Room) -> List<Move> {
  // Most made-up pleas fail, so the stories in the palace are offered as well.
  pleas = game.hour.cover.stories.map(story => Plea.cite(story.occasion.pretext, story.holder))
    + Pretext.all.map(pretext => Plea.cite(pretext, :maid))
    + [Plea.lucky_guess]
  moves = Fact.all.map(fact => Move.use(fact))
    + Pretext.all.map(pretext => Move.consult(pretext))
    + Room.all.map(room => Move.walk(room))
    + pleas.map(plea => Move.plead(plea))
    + Courtier.all.map(courtier => Move.send(courtier, destination))
    + [Move.wait, :pry]
  moves.filter(move => game.allows(move))
}

fn play_both(edit game: Game, edit model: Model, move: Move) {
  expect game.play(move)
  model.play(move)
  compare(game, model)
}

fn compare(game: Game, model: Model) {
  hour = game.hour
  expect (hour.turn, hour.room) == (model.turn, model.room)
  expect hour.company() == model.people_in(model.room)
  expect Set.of(hour.cover.stories.map(story => (story.holder, story.occasion.pretext)))
    == model.knows
  expect hour.unexplained().map(deed => (deed.fact, deed.room, Int(deed.turn))) == model.unexplained
  expect (hour.standing is :arrested(_, _, _)) == model.is_jailed
  expect (hour.standing is :questioned(_)) == (model.slip is not none)
  if hour.standing is :questioned(challenge) {
    expect challenge.deed.fact == model.slip
    expect model.puzzled(challenge.deed.fact).has(challenge.courtier)
  }

  if hour.can_act() {
    has_dusted = model.places.any(places => places[Int(Courtier.maid)] == :throne_room)
    expect game.allows(:consult(:dusting)) == (has_dusted and model.place_of(:maid) == model.room)
  }
}

// Random play seldom gets far into the palace, so it takes over partway through a good hour.
test "the game agrees with the model" (plan: u8, length: u8, picks: [u8; 34]) {
  var game = insider(), model = Model {}
  plans = [
    solutions.by_the_tunnel(),
    solutions.by_the_bookcase(),
    solutions.by_a_witness(),
    solutions.by_an_errand,
  ]
  opening = plans[plan % 4]
  for move in opening[..length % opening.size] { play_both(edit game, edit model, move) }
  for pick in picks {
    moves = choices(game, Room.all[pick % Room.all.size])
    expect moves.is_empty() == game.is_over()
    if moves.is_empty() { return }
    play_both(edit game, edit model, moves[pick % moves.size])
  }
}

// The model goes back by keeping a copy of itself from before each move since your last slip.
fn play_and_keep(edit game: Game, edit model: Model, edit earlier: List<Model>, move: Move) {
  earlier.push(model)
  play_both(edit game, edit model, move)
  if model.slip is not none or move is :plead(_) { earlier.clear() }
}

test "the game agrees with the model when moves are taken back" (
  plan: u8,
  length: u8,
  picks: [u8; 24],
) {
  var game = insider(), model = Model {}, earlier = List<Model>()
  plans = [solutions.by_a_witness(), solutions.by_an_errand]
  opening = plans[plan % 2]
  for move in opening[..length % opening.size] {
    play_and_keep(edit game, edit model, edit earlier, move)
  }

  for pick in picks {
    expect game.can_take_back() == (not earlier.is_empty() and not game.is_over())
    if game.is_over() { return }
    if pick % 3 == 0 and earlier.pop() is some(before) {
      notebook = copy game.notebook
      game = game.taken_back()
      model = before
      compare(game, model)
      expect game.notebook == notebook
      continue
    }

    moves = choices(game, Room.all[pick % Room.all.size])
    play_and_keep(edit game, edit model, edit earlier, moves[pick / 3 % moves.size])
  }
}

// Random play seldom has a note that matters. Only the cook sees you read the menu here, so the
// Captain needs her note, and a different crowd passes his door whenever you send for it.
test "the game agrees with the model on a note that's sent for at any time" {
  to_the_door: List<Move> = [
    :consult(:menu), :walk(:back_stairs), :walk(:gallery), :walk(:antechamber),
  ]
  slip = [Move.use(:watchword), :plead(:cite(:menu, witness: :cook))]
  var game = veteran(), model = Model {}
  for move in [Move.walk(:kitchen)] + waits(4) + to_the_door + waits(each(0..=16)) + slip {
    play_both(edit game, edit model, move)
  }

  while not game.is_over() { play_both(edit game, edit model, :wait) }
  expect game.hour.turn == clock.noon
}

test "every errand takes the servant where the model does, and moves nobody else" {
  set_time_limit(120s)
  servant = each(Courtier.maid, Courtier.page)
  var before = Model {}
  for sent in 0..clock.noon {
    for to in Room.all {
      if to == before.place_of(servant) { continue }
      var model = Model { ..before, trip: Trip { servant, to } }
      model.pass(clock.noon - sent)
      sent_off = errand.Errand { servant, to, sent }
      for turn in 0..=clock.noon {
        expect Courtier.all.map(it => it.room_at(turn, sent_off)) == model.places[turn]
      }
    }

    before.pass(1)
  }
}
