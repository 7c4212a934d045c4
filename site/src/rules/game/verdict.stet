// Winning, what the inquiry makes of it, and the best time.
part of game

// You win by giving the Duke all three warnings in one hour.
pub proof fn is_won_by_three_warnings(game: Game) {
  claim game.hour.is_won()
    == (game.has_warned_of(:poison)
      and game.has_warned_of(:chandelier)
      and game.has_warned_of(:traitor))
}

pub fn Game.challenges_answered(self) -> Size { @diary.count(entry => entry.move is :plead(_)) }

// No hour can be won above suspicion before this turn. puzzle.tests searches them all.
pub const earliest_win = 15

pub type Verdict = above_suspicion | note_on_file | file_stays_open

// What the inquiry makes of a winning hour.
pub fn Game.verdict(self) -> Verdict? {
  spec was_challenged = any entry in @diary { entry.move is :plead(_) }
  spec is_all_explained = every entry in @diary {
    if entry.move is :use(fact) { had_story(@diary, fact, entry.turn, @hour.errand) }
  }

  claim (result is not none) == @hour.is_won()
  claim if result is some(verdict) {
    (verdict == :above_suspicion) == (is_all_explained and not was_challenged)
      and (verdict == :file_stays_open) == not is_all_explained
  }

  // Nobody is commended unless the inquiry has a story to quote for each miracle, and none of those
  // stories came after its deed.
  claim if result == Verdict.above_suspicion {
    every miracle in @hour.miracles {
      not miracle.explanations.is_empty()
        and every story in miracle.explanations { story.since <= miracle.deed.turn }
    }
  }

  verdict_on(@hour, @diary)
}

fn verdict_on(hour: Hour, diary: [Entry]) -> Verdict? {
  if not hour.is_won() { return none }
  if not hour.unexplained().is_empty() { return some(:file_stays_open) }
  if diary.any(entry => entry.move is :plead(_)) {
    some(:note_on_file)
  } else {
    some(:above_suspicion)
  }
}

pub fn Game.has_set_best_time(self) -> Bool {
  // A tie is no new best, and nor is any other verdict.
  claim result
    == (@verdict() == Verdict.above_suspicion
      and (if @remembered.best_time is some(before) { @hour.turn < before }))
  claim if result { @notebook.best_time == @hour.turn }

  @notebook.best_time != @remembered.best_time
}
