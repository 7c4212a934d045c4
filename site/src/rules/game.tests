import ./solutions {
  first_warning, insider, played, slip_vouched_for, stop_before, tunnel_slip, veteran, waits,
  watchword_slip,
}

test "the Duke can be saved by the tunnel, by the bookcase, or with a witness's help" {
  for moves in [solutions.by_the_tunnel(), solutions.by_the_bookcase(), solutions.by_a_witness()] {
    game = played(veteran(), moves)
    expect game.hour.is_won() and game.is_over()
  }
}

test "a newcomer learns each danger by preventing the one before" {
  var game = played(Game(), [Move.walk(:guardroom), :pry] + waits(28)).after_bell()
  expect game.notebook.facts == Set.of([Fact.watchword, :poison])

  game = played(game, first_warning + waits(21)).after_bell()
  expect game.notebook.facts == Set.of([Fact.watchword, :poison, :chandelier])

  game = played(game, solutions.second_warning + waits(17)).after_bell()
  expect game.notebook.facts == Set.of([Fact.watchword, :poison, :chandelier, :traitor])
  expect game.bells == 3
}

test "a pretext doesn't teach its fact, and a fact that you don't know can't be used" {
  game = played(Game(), stop_before(first_warning, :use(:watchword)))
  expect game.notebook.leads == Set.of([Pretext.menu, :mouse]) and game.notebook.facts.is_empty()
  expect not game.allows(:use(:watchword))
}

test "last hour's cover story is no help in this one" {
  earlier = played(veteran(), first_warning + waits(21))
  expect earlier.hour.cover.explains(:captain, :watchword)

  walk_up: List<Move> = [:walk(:kitchen), :walk(:back_stairs), :walk(:gallery), :walk(:antechamber)]
  later = played(earlier.after_bell(), walk_up + waits(3) + [Move.use(:watchword)])
  expect later.hour.standing is :questioned(_)
  expect not later.allows(:wait) and not later.is_over()
}

// Lady Vesper brings word of the slate at 11:42, which is just when Tam's note comes.
test "gossip that comes in the same turn as a note is the account that's kept" {
  slip = [Move.wait, :use(:traitor), :plead(:cite(:slate, witness: :page))]
  hour = played(veteran(), stop_before(solutions.by_the_tunnel(), :wait) + slip).hour
  heard = hour.cover.account(:duke, :slate)?.retellings.last() else panic("the Duke has no story")
  expect (hour.turn, heard.turn, heard.teller) == (21, 21, Courtier.dowager)
  expect heard.channel == :gossip
}

test "an arrest tells you how you might have known" {
  game = played(veteran(), tunnel_slip + [Move.plead(:the_truth)])
  expect game.is_over() and game.notebook.leads == Set.of([Pretext.boots, :romance])
}

test "you can't pry while you're watched" {
  game = played(Game(), [Move.walk(:guardroom)] + waits(11))
  expect game.allows(:pry) and not played(game, [:wait]).allows(:pry)
}

test "you see through open doors, but not through the Duke's" {
  game = played(Game(), stop_before(first_warning, :use(:watchword)))
  expect game.notebook.whereabouts(:cook, 0, none) == Room.kitchen
  expect game.notebook.whereabouts(:cook, 6, none) is none
  expect not game.notebook.has_met(:duke)

  inside = played(veteran(), first_warning)
  expect inside.notebook.whereabouts(:maid, 9, none) == Room.throne_room
  expect inside.notebook.whereabouts(:captain, 9, none) is none
}

test "an errand can win the hour by 11:30" {
  game = played(insider(), solutions.by_an_errand)
  expect game.verdict() == Verdict.above_suspicion and game.hour.turn == 15
}

test "an errand can stand in for a hidden way" {
  with_the_maid: List<Move> = [
    :walk(:kitchen), :consult(:menu), :consult(:mouse), :send(:maid, :laundry), :walk(:back_stairs),
    :walk(:laundry), :consult(:laundry_list), :walk(:back_stairs), :walk(:gallery),
    :walk(:antechamber), :use(:watchword), :use(:poison), :use(:traitor),
  ]
  with_the_dowager: List<Move> = [
    :walk(:antechamber), :walk(:mirror_hall), :consult(:lost_saw), :walk(:antechamber),
    :use(:watchword), :wait, :wait, :wait, :use(:chandelier),
  ]
  expect played(insider(), with_the_maid + with_the_dowager).verdict() == Verdict.above_suspicion
}

test "you can send only a servant who's here and whose hour you know, to another room you know" {
  kitchen = played(insider(), [:walk(:kitchen)])
  expect Courtier.all.filter(it => kitchen.allows(:send(it, :study))) == [Courtier.maid]
  expect Room.all.filter(room => not kitchen.allows(:send(:maid, room))) == [Room.kitchen]

  var notebook = Notebook { rooms: Set.of([Room.chapel]) }
  notebook.note_routine(:page)
  expect Room.all.filter(room => Game(remembered: notebook).allows(:send(:page, room)))
    == [Room.chapel]
  _ = notebook.sightings.swap_remove((:page, each(1, 29)))
  expect not Game(remembered: notebook).allows(:send(:page, :chapel))
}

test "there's one errand in an hour, and it leaves no story, no miracle and no trace" {
  sent = played(insider(), [:send(:page, :kitchen), :walk(:kitchen)])
  expect not sent.allows(:send(:page, :study)) and not sent.allows(:send(:maid, :study))
  expect sent.hour.turn == 2
    and sent.hour.cover.stories.is_empty()
    and sent.hour.miracles.is_empty()
  expect played(sent, waits(28)).after_bell() == played(insider(), waits(30)).after_bell()
}

test "a win that leaves the file open sets no best time, and one that ends at noon does" {
  open = played(veteran(), solutions.with_the_file_open())
  expect open.verdict() == Verdict.file_stays_open and open.notebook.best_time is none

  last_minute = played(
    veteran(),
    stop_before(solutions.by_the_bookcase(), :use(:poison)) + [Move.wait, :use(:poison)],
  )
  expect last_minute.has_set_best_time() and last_minute.after_bell().notebook.best_time == noon
}

test "taking back retreads an hour as far as eleven, with the notebook as it is" {
  moves = each(
    stop_before(solutions.by_an_errand, :use(:traitor)),
    stop_before(solutions.by_a_witness(), :use(:traitor)),
  )
  last = played(insider(), moves)
  var game = copy last
  for count in reverse 0..moves.size {
    expect game.can_take_back()
    game = game.taken_back()
    before = played(insider(), moves[..count])
    expect game.hour == before.hour and game.diary == before.diary
    expect game.notebook == last.notebook and game.bells == 3
  }

  expect not game.can_take_back()
}

test "the notebook keeps the secret, lead, room and plans of moves that are taken back" {
  last = played(Game(), [:ask(:page), :walk(:guardroom), :consult(:orders), :pry])
  var game = copy last
  while game.can_take_back() { game = game.taken_back() }
  expect game.hour == Game().hour and game.notebook == last.notebook
  expect game.notebook.facts == Set.of([Fact.watchword])
    and game.notebook.leads == Set.of([Pretext.orders])
  expect game.allows(:send(:page, :guardroom))
}

test "a challenge, a note and the end of the hour can't be taken back" {
  for moves in [
    watchword_slip,
    slip_vouched_for,
    watchword_slip + [Move.plead(:lucky_guess)],
    waits(30),
    solutions.by_an_errand,
  ] {
    expect not played(insider(), moves).can_take_back()
  }

  retraced = played(insider(), slip_vouched_for + waits(19)).relived_to(12).taken_back()
  expect retraced.moves() == slip_vouched_for and not retraced.can_take_back()
  expect played(insider(), waits(29)).can_take_back()
}
