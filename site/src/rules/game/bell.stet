// Starting the next hour, afresh or with part of this one repeated.
part of game

// The next hour. How the Duke died is cried all over the palace, so it goes in the notebook.
pub fn Game.after_bell(self) -> Game {
  claim result.notebook.includes(@notebook)
  claim result.hour.cover.stories.is_empty() and result.hour.miracles.is_empty()
  claim result.hour.errand is none
  claim result.hour.turn == 0 and result.hour.room == :courtyard and result.hour.standing is :free

  // The bell teaches you one thing, which is what killed the Duke.
  claim every fact: Fact {
    result.notebook.facts.has(fact) == (@notebook.facts.has(fact) or @hour.doom() == fact)
  }

  claim result.bells == min(@bells + 1, u32.max_value())
  claim result.diary.is_empty() and result.is_replayable()
  claim identical(result.remembered, Notebook { ..@notebook, facts: result.remembered.facts })

  var notebook = copy @notebook
  if @hour.doom() is some(danger) { notebook.facts.add(danger) }
  Game(remembered: notebook, bells: @bells.saturating_add(1))
}

// The next hour, in which you've repeated what you did in this one before `turn`.
pub fn Game.relived_to(self, turn: Turn) -> Game {
  claim result.notebook.includes(@notebook) and result.is_replayable()
  claim if turn == 0 { identical(result, @after_bell()) }

  // Every one of those moves is made again, at the same time and in the same room.
  claim if @is_replayable() { result.diary == @diary.filter(entry => entry.turn < turn) }

  // So retracing teaches no secret that the bell alone wouldn't have.
  claim if @is_replayable() {
    every fact: Fact {
      result.notebook.facts.has(fact) == (@notebook.facts.has(fact) or @hour.doom() == fact)
    }
  }

  var next = @after_bell()
  spec woken = next
  next.retrace(@diary.filter(entry => entry.turn < turn).map(entry => entry.move))
  proof repeats_the_diary(self, turn, woken, next)
  prove every fact: Fact {
    next.remembered.facts.has(fact) == woken.notebook.facts.has(fact)
  }

  proof finds_nothing_new(self, next)
  next
}
