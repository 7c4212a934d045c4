// No claim says what a view draws, or what a button does. So this plays at random by the page's own
// controls, beside a Game that's never saved, and reads the page back after every step.
import random
import test_tabs { BrowserTab, css, role }
import ./rules/clock { time_of }
import ./rules/court { Courtier }
import ./rules/game { Game, Move }
import ./rules/hour { Challenge }
import ./rules/palace { Room }
import ./rules/plea { Plea }
import ./rules/secrets { Fact, Pretext }
import ./rules/solutions { played, stop_before }
import ./steps
import ./words/clues
import ./words/narration { activity, listed }
import ./words/questioning
import ./words/setting

with test_tabs

// The moves that the room's main buttons should offer, with their labels.
fn choices(game: Game) -> List<(Move, Text)> {
  var all = Fact.all.map(fact => (Move.use(fact), "{clues.command(fact)}"))
    + Pretext.all.map(pretext => (Move.consult(pretext), "{clues.invitation(pretext)}"))
  if secrets.hidden_in(game.hour.room) is some(fact) and not game.notebook.facts.has(fact) {
    all.push((:pry, "{clues.prying(fact)}"))
  }

  all.filter(((move, _)) => game.allows(move))
}

fn other_moves(game: Game) -> List<(Move, Text)> {
  strangers = Courtier.all.filter(courtier => not game.notebook.has_routine(courtier))
  all = strangers.map(courtier => (Move.ask(courtier), "Ask {courtier.short_title}’s plans"))
    + Room.all.map(room => (Move.walk(room), "{room.title}"))
    + [(Move.wait, "Wait")]
  all.filter(((move, _)) => game.allows(move))
}

// What the room's panel should say came of a move. `game` is as the move left it.
fn outcome(move: Move, game: Game) -> Text? {
  match move {
    :consult(pretext) => "{clues.wording(pretext)}"
    :pry => "{clues.discovery(try secrets.hidden_in(game.hour.room))}"
    :ask(courtier) => "{setting.account_of_morning(courtier)}"
    :use(fact) if game.hour.standing is :free => "{clues.success(fact)}"
    :send(servant, to) => "{servant.short_title} sets off for the {to.title}."
    else => none
  }
}

fn make_move(tab: BrowserTab, game: Game, pick: Int) -> Game {
  expect tab.count(css("dialog")) == 0
  expect tab.texts(css(".choice:not([disabled]) strong")) == choices(game).map(it => it.1)
  errands = Courtier.all.filter_map(servant => {
    rooms = game.destinations(servant)
    room = try rooms.get(pick % max(1, rooms.size))
    (Move.send(servant, room), "Send {servant.short_title}")
  })

  expect tab.count(css("[id^=send-]")) == errands.size
  moves = choices(game) + choices(game) + other_moves(game) + errands + errands
  (move, label) = moves[pick % moves.size]
  if move is :send(servant, to) { steps.propose(tab, servant.short_title, to.title) }
  tab.click(label)
  next = played(game, [move])
  expect tab.texts(css(".news blockquote p")).first() == outcome(move, next)
  next
}

// You can plead whatever you did in this hour or have a lead for, and name anyone that you've met.
fn answer(tab: BrowserTab, game: Game, challenge: Challenge, pick: Int) -> Game {
  pretexts = Pretext.all.filter(pretext => {
    game.moves().has(:consult(pretext))
      or (pretext.fact == challenge.deed.fact and game.notebook.leads.has(pretext))
  })

  expect tab.texts(css(".speech")) == [questioning.opening(challenge.courtier)]
  expect tab.count(css(".answers button")) == pretexts.size + 2
  pretext = pretexts.get(pick % (pretexts.size + 1)) else {
    tab.click("I have lived this hour before")
    return played(game, [:plead(:the_truth)])
  }

  tab.click("I was {activity(pretext)}")
  witnesses = Courtier.all.filter(it => it != challenge.courtier and game.notebook.has_met(it))
  expect tab.count(css(".witnesses button")) == witnesses.size
  witness = witnesses[pick / 4 % witnesses.size]
  tab.click("Send for {witness.short_title}")
  played(game, [:plead(Plea.cite(pretext, witness))])
}

fn ring_bell(tab: BrowserTab, game: Game, pick: Int) -> Game {
  if game.hour.is_won() {
    tab.click("Live it once more")
    return game.after_bell()
  }

  if game.hour.standing is :arrested(_, _, _) { tab.click("Sit out the hour") }
  stops = game.diary.filter(entry => entry.move is not :plead(_))
  count = pick % stops.size
  stop = stops[count]
  tab.type("Moves to repeat", "{count}")
  tab.click("Retrace to {time_of(stop.turn)}, {stop.room.title}")
  played(game.after_bell(), game.moves()[..game.diary.find(stop) else never])
}

// This plays the hour afresh, and doesn't go by `taken_back`.
fn take_back(tab: BrowserTab, game: Game) -> Game {
  tab.click("Take back")
  played(Game(remembered: game.notebook, bells: game.bells), game.moves()[..game.diary.size - 1])
}

fn who_can_explain(game: Game, fact: Fact) -> Text {
  holders = Courtier.all.filter(courtier => game.hour.cover.explains(courtier, fact))
  if holders.is_empty() { return "Nobody can explain it in this hour." }
  "{listed(holders.map(holder => "{holder.short_title}"))} can explain it."
}

fn read_back(tab: BrowserTab, game: Game) {
  (hour, notebook) = (game.hour, game.notebook)
  expect tab.texts(css(".clock time")) == [time_of(hour.turn)]
  expect tab.texts(css(".clock span"))[0] == "Loop {game.bells + 1}"
  expect tab.texts(css(".scene h2")) == [hour.room.title]
  expect tab.is_enabled("Take back") == game.can_take_back()
  expect tab.texts(css(".company strong")) == hour.company().map(it => "{it.title}")

  facts = Fact.all.filter(fact => notebook.facts.has(fact))
  expect tab.texts(css(".secret > p")) == facts.map(fact => "{clues.statement(fact)}")
  expect tab.texts(css(".holders, .pencil > p:not(.outlook)"))
    == facts.map(fact => who_can_explain(game, fact))
  expect tab.count(css(".leads li:not(.wanting), .loose-ends p")) == notebook.leads.size
  expect tab.count(css(".nameplate:not(.unvisited)")) == notebook.rooms.size
  expect tab.count(css(".spot")) == notebook.sightings.count(((_, turn)) => turn < clock.noon)

  expect tab.count(css(".journal .best")) == if notebook.best_time is none { 0 } else { 1 }
  if hour.errand is some(errand) {
    servant = errand.servant
    var away = 0
    for turn in 0..clock.noon {
      if errand.room_at(turn) != servant.usual_room_at(turn) { away += 1 }
    }

    expect tab.count(css("#lane-{servant.name} .away")) == away
    if hour.can_act() {
      expect tab.is_visible(role(:img, "{servant.title}, in the {errand.room_at(hour.turn).title}"))
    }
  } else {
    expect tab.count(css(".away")) == 0
  }

  if hour.standing is :questioned(challenge) | :arrested(challenge, _, _) {
    expect tab.texts(css(".charge")) == [questioning.charge(challenge)]
  } else {
    expect tab.count(css(".charge")) == 0
  }
}

// A page is too slow for the hundreds of runs that generated inputs get, so this has a few seeds.
// Most games start partway through a good hour, since random play seldom gets far into the palace.
test "the page does and shows what the rules say" {
  set_time_limit(120s)
  seed = each(0..15)
  var rng = random.new(seed)
  openings = [solutions.by_the_tunnel(), solutions.by_the_bookcase(), solutions.by_a_witness()]
  errand_openings = [
    stop_before(solutions.by_an_errand, :consult(:mouse)),
    stop_before(solutions.by_an_errand, :walk(:back_stairs)),
    solutions.by_an_errand,
  ]
  var game = if seed >= 12 {
    played(solutions.insider(), errand_openings[seed - 12])
  } else if openings.get(seed % 4) is some(opening) {
    played(solutions.veteran(), opening[..opening.size * (seed / 4 + 1) / 3])
  } else {
    Game()
  }

  bells = game.bells
  tab = steps.open_muted()
  steps.load(tab, game)
  var kept = 0
  while kept < 36 {
    pick = rng.below(1000)
    game = if game.hour.standing is :questioned(challenge) {
      answer(tab, game, challenge, pick)
    } else if game.is_over() {
      ring_bell(tab, game, pick)
    } else {
      make_move(tab, game, pick)
    }

    read_back(tab, game)
    if game.can_take_back() and pick % 7 == 0 {
      game = take_back(tab, game)
      read_back(tab, game)
    } else {
      kept += 1
    }
  }

  expect game.bells > bells
}
