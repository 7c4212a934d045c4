// Lemmas that an hour's moves can all be made again, to the same effect, by someone who knows more.
part of game

// If some moves can all be made, so can the first few.
proof fn needs_every_move(start: Game, moves: [Move], count: Int) {
  require 0 <= count <= moves.size
  claim if start.after_each(moves) is not none { start.after_each(moves[..count]) is not none }

  if count < moves.size { needs_every_move(start, moves[..moves.size - 1], count) }
}

proof fn earlier_entries_come_first(diary: [Entry], turn: Turn) {
  require is_in_order(diary)

  spec earlier = diary.filter(entry => entry.turn < turn)
  claim earlier.size <= diary.size and earlier == diary[..earlier.size]

  if diary.size > 0 { earlier_entries_come_first(diary[..diary.size - 1], turn) }
}

// Two games are at the same point of the same hour, and you know no less in the second.
spec fn is_in_step(first: Game, second: Game) -> Bool {
  identical(first.hour, second.hour)
    and first.diary == second.diary
    and (every fact in first.notebook.facts { second.notebook.facts.has(fact) })
    and (every room: Room {
      if first.notebook.rooms.has(room) { second.notebook.rooms.has(room) }
    })
    and every courtier: Courtier {
      every turn: Turn {
        if first.notebook.sightings.has((courtier, turn)) {
          second.notebook.sightings.has((courtier, turn))
        }
      }
    }
}

proof fn takes_a_step(first: Game, second: Game, move: Move) {
  require is_in_step(first, second)
  claim if first.after(move) is some(one) and second.after(move) is some(other) {
    is_in_step(one, other)
  }
}

proof fn allows_no_less(first: Game, second: Game, move: Move) {
  require is_in_step(first, second) and first.allows(move)
  claim second.allows(move)
}

proof fn stays_in_step(first: Game, second: Game, moves: [Move]) {
  require is_in_step(first, second)
  claim if first.after_each(moves) is some(one) and second.after_each(moves) is some(other) {
    is_in_step(one, other)
  }

  if moves.last() is some(last) {
    earlier = moves[..moves.size - 1]
    stays_in_step(first, second, earlier)
    if first.after_each(earlier) is some(one) and second.after_each(earlier) is some(other) {
      takes_a_step(one, other, last)
    }
  }
}

proof fn diary_only_grows(start: Game, moves: [Move], count: Int) {
  require 0 <= count <= moves.size and start.diary.is_empty()
  claim if start.after_each(moves) is some(end) {
    end.diary.size == moves.size
      and start.after_each(moves[..count]) is some(midway)
      and midway.diary == end.diary[..count]
  }

  if moves.size > 0 {
    diary_only_grows(start, moves[..moves.size - 1], min(count, moves.size - 1))
  }
}

// Knowing more never rules a move out, so none of last hour's moves is refused in this one.
proof fn retraces_in_full(
  start: Game,
  end: Game,
  woken: Game,
  retraced: Game,
  moves: [Move],
  count: Int,
) {
  require 0 <= count <= moves.size and start.diary.is_empty() and is_in_step(start, woken)
  require identical(start.after_each(moves), some(end))
    and retraced.is_retraced(woken, moves[..count])
  claim count <= end.diary.size and retraced.diary == end.diary[..count]

  made = retraced.diary.size
  diary_only_grows(start, moves, made)
  stays_in_step(start, woken, moves[..made])
  if made < count {
    needs_every_move(start, moves, made + 1)
    if start.after_each(moves[..made]) is some(midway) {
      allows_no_less(midway, retraced, moves[made])
    }
  }
}

proof fn repeats_the_diary(ended: Game, turn: Turn, woken: Game, retraced: Game) {
  spec repeated = ended.diary.filter(entry => entry.turn < turn)

  require woken.diary.is_empty()
    and identical(woken.hour, Hour())
    and woken.notebook.includes(ended.notebook)
  require retraced.is_retraced(woken, repeated.map(entry => entry.move))

  claim if ended.is_replayable() { retraced.diary == repeated }

  earlier_entries_come_first(ended.diary, turn)
  if ended.is_replayable() and ended.replay_start() is some(start) {
    retraces_in_full(start, ended, woken, retraced, ended.moves(), repeated.size)
  }
}

// Whatever you pry into again, you had found already.
proof fn finds_nothing_new(ended: Game, retraced: Game) {
  claim if every entry in retraced.diary { ended.diary.has(entry) } {
    every fact: Fact {
      if retraced.notebook.facts.has(fact) {
        retraced.remembered.facts.has(fact) or ended.notebook.facts.has(fact)
      }
    }
  }
}
