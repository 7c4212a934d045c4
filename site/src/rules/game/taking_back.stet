// Taking back your last move.
part of game

// A slip stands, so there's no way back out of an interrogation, or to before a witness's note.
pub fn Game.can_take_back(self) -> Bool {
  claim if @hour.standing is not :free or @is_over() or @diary.is_empty() { not result }

  @hour.can_act() and @diary.last() is some(entry) and entry.move is not :plead(_)
}

spec fn Game.before_last_move(self) -> Game? {
  if @diary.is_empty() { return none }
  (try @replay_start()).after_each(@moves()[..@diary.size - 1])
}

// This hour as it was before your last move. It's played again without that move, so that nobody
// else can keep anything from it, but your notebook does.
pub fn Game.taken_back(self) -> Game {
  proved require @can_take_back()
  claim result.notebook.includes(@notebook) and result.is_replayable() and result.bells == @bells

  // Only the last move goes, so every challenge that you've answered stands, with its note.
  claim if @is_replayable() {
    result.diary == @diary[..@diary.size - 1]
      and result.challenges_answered() == @challenges_answered()
      and result.hour.turn == @hour.turn - 1
      and result.hour.can_act()
  }

  claim if @is_replayable() {
    @before_last_move() is some(before) and identical(result.hour, before.hour)
  }

  // It teaches you nothing, and leaves your best time alone.
  claim if @is_replayable() { @notebook.includes(result.notebook) }

  var earlier = Game(remembered: @notebook, bells: @bells)
  spec woken = earlier
  earlier.retrace(@moves()[..@diary.size - 1])
  proof replay_undoes_only_the_last_move(self, woken, earlier)
  earlier
}

// Any move but an answer can be taken back, unless it got you challenged or ended the hour. The
// hour is then just as it was: the clock, your room, the stories, the warnings and the errand.
pub proof fn takes_back_a_move(game: Game, move: Move) {
  require game.is_replayable()
  claim if game.after(move) is some(next) {
    next.can_take_back()
      == (move is not :plead(_) and next.hour.standing is :free and not next.is_over())
  }

  claim if game.after(move) is some(next)
      and next.can_take_back()
      and next.taken_back() returns back {
    identical(back.hour, game.hour) and back.diary == game.diary
  }
}
