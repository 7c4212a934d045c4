// Cover stories: what each courtier has seen you read or hear, or has been told of by another.
import ./clock { Turn }
import ./court { Courtier }
import ./errand { Errand }
import ./palace { Room }
import ./plea { note_turns }
import ./secrets { Fact, Pretext }

// A time when you read a notice or had a chat. Every story is about one.
pub data Occasion { pretext: Pretext, room: Room, turn: Turn }

pub type Channel = gossip | signed_note
pub data Retelling { teller: Courtier, listener: Courtier, turn: Turn, channel: Channel }

spec fn overhears(listener: Courtier, teller: Courtier, turn: Turn, errand: Errand?) -> Bool {
  not teller.is_discreet and listener.room_at(turn, errand) == teller.room_at(turn, errand)
}

// Whether something that `source` knows at `since` gets to `listener` by `turn`, with a round of
// gossip in each turn after `since`.
pub spec fn word_reaches(
  source: Courtier,
  since: Turn,
  listener: Courtier,
  turn: Turn,
  errand: Errand?,
) -> Bool {
  if turn <= since { return listener == source }
  any teller: Courtier {
    word_reaches(source, since, teller, turn - 1, errand)
      and (teller == listener or overhears(listener, teller, turn, errand))
  }
}

// Word gets from one courtier to another just if somebody has it at any turn on the way.
pub proof fn word_is_relayed(since: Turn, midway: Turn, turn: Turn, errand: Errand?) {
  require since <= midway <= turn
  claim every source: Courtier {
    every listener: Courtier {
      word_reaches(source, since, listener, turn, errand) == any relay: Courtier {
        word_reaches(source, since, relay, midway, errand)
          and word_reaches(relay, midway, listener, turn, errand)
      }
    }
  }

  if turn > midway { word_is_relayed(since, midway, turn - 1, errand) }
}

// An errand makes no difference to where word had got to when it was sent.
pub proof fn word_went_as_usual(errand: Errand, since: Turn, turn: Turn) {
  require turn <= errand.sent
  claim every source: Courtier {
    every listener: Courtier {
      word_reaches(source, since, listener, turn, errand)
        == word_reaches(source, since, listener, turn, none)
    }
  }

  if turn > since { word_went_as_usual(errand, since, turn - 1) }
}

spec fn is_in_earshot(retelling: Retelling, errand: Errand?) -> Bool {
  retelling.channel == :signed_note
    or retelling.teller.room_at(retelling.turn, errand)
      == retelling.listener.room_at(retelling.turn, errand)
}

// The least time between someone's getting a story and its reaching the next person.
spec fn turns_taken(channel: Channel) -> Int {
  if channel == :signed_note { note_turns } else { 1 }
}

// One courtier's knowledge of an occasion, with the whole chain by which it reached them.
pub type Story {
  pub readonly occasion: Occasion,
  pub readonly witness: Courtier,
  pub readonly retellings: List<Retelling>,
  pub readonly holder: Courtier,
  pub readonly since: Turn,
}
  // It passes from each listener to the next, only once it has reached them, and ends with its
  // holder.
  claim every i, step in @retellings {
    not step.teller.is_discreet
      and step.turn <= @since
      and step.teller == (if i == 0 { @witness } else { @retellings[i - 1].listener })
      and step.turn - turns_taken(step.channel)
        >= (if i == 0 { @occasion.turn } else { @retellings[i - 1].turn })
  }
  claim @holder == (@retellings.last()?.listener else @witness)
  claim @since == (@retellings.last()?.turn else @occasion.turn)
  claim @occasion.turn <= @since

// It starts with someone who was in the room, and goes on only within a room or by a note.
pub spec fn Story.fits(self, errand: Errand?) -> Bool {
  @witness.room_at(@occasion.turn, errand) == @occasion.room
    and every step in @retellings { is_in_earshot(step, errand) }
}

pub fn Story.fact(self) -> Fact { @occasion.pretext.fact }

fn Story.retold(self, listener: Courtier, turn: Turn, channel: Channel) -> Story {
  proved require turn >= @since + turns_taken(channel) and not @holder.is_discreet

  retelling = Retelling { teller: @holder, listener, turn, channel }
  Story { ..self, retellings: @retellings + [retelling], holder: listener, since: turn }
}

// The story as it's heard by each courtier in its holder's room.
fn Story.gossiped(self, turn: Turn, errand: Errand?) -> List<Story> {
  proved require turn > @since and @fits(errand)
  claim every story in result { story.fits(errand) }
  claim every story in result { story.occasion == @occasion and story.since == turn }
  claim every story in result { overhears(story.holder, @holder, turn, errand) }
  claim every story in result { story.retellings.last()?.channel == Channel.gossip }
  claim every listener: Courtier {
    if overhears(listener, @holder, turn, errand) { tells(result, listener, @occasion.pretext) }
  }

  if @holder.is_discreet { return [] }
  court.present(@holder.room_at(turn, errand), turn, errand)
    .map(listener => @retold(listener, turn, :gossip))
}

// Every story in the palace. A courtier keeps only the first account of each pretext.
pub type Cover { pub readonly stories: List<Story> }

pub fn Cover.new() -> Cover { Cover { stories: [] } }

fn tells(stories: [Story], courtier: Courtier, pretext: Pretext) -> Bool {
  stories.any(story => story.holder == courtier and story.occasion.pretext == pretext)
}

pub fn Cover.holds(self, courtier: Courtier, pretext: Pretext) -> Bool {
  tells(@stories, courtier, pretext)
}

pub fn Cover.account(self, courtier: Courtier, pretext: Pretext) -> Story? {
  @stories.first_where(story => story.holder == courtier and story.occasion.pretext == pretext)
}

// The first story that would let a courtier explain your knowing a fact.
pub fn Cover.explanation(self, courtier: Courtier, fact: Fact) -> Story? {
  @stories.first_where(story => story.holder == courtier and story.fact() == fact)
}

pub fn Cover.explains(self, courtier: Courtier, fact: Fact) -> Bool {
  @stories.any(story => story.holder == courtier and story.fact() == fact)
}

pub spec fn Cover.has_story_for(self, fact: Fact) -> Bool {
  any story in @stories { story.fact() == fact }
}

pub spec fn Cover.fits(self, errand: Errand?) -> Bool {
  every story in @stories { story.fits(errand) }
}

// No story is dated later than this turn.
pub spec fn Cover.is_dated_by(self, turn: Turn) -> Bool {
  every story in @stories { story.since <= turn }
}

// Every story of `earlier` is still here, and every story here is about one of its occasions.
pub spec fn Cover.only_retells(self, earlier: Cover) -> Bool {
  (every story in earlier.stories { @stories.has(story) })
    and (every story in @stories {
      any told in earlier.stories { told.occasion == story.occasion }
    })
}

// Those who have each story are just those whom word has reached from its holders in `earlier`.
pub spec fn Cover.has_spread(
  self,
  earlier: Cover,
  since: Turn,
  turn: Turn,
  errand: Errand?,
) -> Bool {
  every listener: Courtier {
    every pretext: Pretext {
      @holds(listener, pretext) == any source: Courtier {
        earlier.holds(source, pretext) and word_reaches(source, since, listener, turn, errand)
      }
    }
  }
}

// Two stretches of gossip, one after the other, come to the same as one.
pub proof fn spreads_on(
  first: Cover,
  second: Cover,
  third: Cover,
  since: Turn,
  midway: Turn,
  turn: Turn,
  errand: Errand?,
) {
  require since <= midway <= turn
  require second.has_spread(first, since, midway, errand)
    and third.has_spread(second, midway, turn, errand)
  claim third.has_spread(first, since, turn, errand)

  word_is_relayed(since, midway, turn, errand)
}

// The same, where `audience` were also given a story about `pretext` at `given`.
pub spec fn Cover.has_spread_with(
  self,
  earlier: Cover,
  pretext: Pretext,
  audience: [Courtier],
  given: Turn,
  since: Turn,
  turn: Turn,
  errand: Errand?,
) -> Bool {
  every listener: Courtier {
    every other: Pretext {
      @holds(listener, other) == any source: Courtier {
        (earlier.holds(source, other) and word_reaches(source, since, listener, turn, errand))
          or (other == pretext
            and audience.has(source)
            and word_reaches(source, given, listener, turn, errand))
      }
    }
  }
}

fn Cover.keep(edit self, news: [Story]) {
  claim every courtier: Courtier {
    every pretext: Pretext {
      @holds(courtier, pretext)
        == ((old self).holds(courtier, pretext) or tells(news, courtier, pretext))
    }
  }

  claim every story in old @stories { @stories.has(story) }
  claim every story in @stories {
    (old @stories).has(story)
      or (news.has(story) and not (old self).holds(story.holder, story.occasion.pretext))
  }

  for story in news {
    if not @holds(story.holder, story.occasion.pretext) { @stories.push(story) }
  }
}

// Everyone in the room sees what you do on that occasion, and nobody else does.
pub fn Cover.witness(edit self, occasion: Occasion, errand: Errand?) {
  proved require @fits(errand)
  claim @fits(errand)
  claim every courtier: Courtier {
    every pretext: Pretext {
      sees =
        pretext == occasion.pretext and courtier.room_at(occasion.turn, errand) == occasion.room
      @holds(courtier, pretext) == ((old self).holds(courtier, pretext) or sees)
    }
  }

  claim if (old self).is_dated_by(occasion.turn) { @is_dated_by(occasion.turn) }

  @keep(court.present(occasion.room, occasion.turn, errand).map(witness => {
    Story { occasion, witness, retellings: [], holder: witness, since: occasion.turn }
  }))
}

// Courtiers who share a room tell each other everything, unless they're discreet.
pub fn Cover.gossip(edit self, turn: Turn, errand: Errand?) {
  proved require turn > 0 and @is_dated_by(turn - 1) and @fits(errand)
  claim @is_dated_by(turn) and @fits(errand) and @only_retells(old self)
  claim every told in old @stories {
    every listener: Courtier {
      if overhears(listener, told.holder, turn, errand) { @holds(listener, told.occasion.pretext) }
    }
  }

  claim every story in @stories {
    (old @stories).has(story) or any told in old @stories {
      told.occasion == story.occasion and overhears(story.holder, told.holder, turn, errand)
    }
  }

  // Gossip never passes for a signed note.
  claim every story in @stories {
    (old @stories).has(story) or story.retellings.last()?.channel == Channel.gossip
  }

  var news = List<Story>()
  for at, source in @stories {
    invariant every told in @stories[..at] {
      every listener: Courtier {
        if overhears(listener, told.holder, turn, errand) {
          tells(news, listener, told.occasion.pretext)
        }
      }
    }

    invariant every story in news {
      story.since == turn and story.fits(errand) and any told in @stories {
        told.occasion == story.occasion and overhears(story.holder, told.holder, turn, errand)
      }
    }

    news.append(source.gossiped(turn, errand))
  }

  @keep(news)
}

// The listeners read a note in which a witness has set down their story.
pub fn Cover.deliver(edit self, signed: Story, listeners: [Courtier], turn: Turn) {
  proved require @is_dated_by(turn) and @stories.has(signed)
  proved require not signed.holder.is_discreet and signed.since + note_turns <= turn
  claim @is_dated_by(turn) and @only_retells(old self)
  claim every errand: Errand? {
    if (old self).fits(errand) { @fits(errand) }
  }

  claim every courtier: Courtier {
    every pretext: Pretext {
      reads = pretext == signed.occasion.pretext and listeners.has(courtier)
      @holds(courtier, pretext) == ((old self).holds(courtier, pretext) or reads)
    }
  }

  // Each new story ends with a note from that witness, to someone who had no account of it yet.
  claim every story in @stories {
    note = Retelling { teller: signed.holder, listener: story.holder, turn, channel: :signed_note }
    (old @stories).has(story)
      or (story.retellings.last() == note
        and not (old self).holds(story.holder, story.occasion.pretext))
  }

  @keep(listeners.map(listener => signed.retold(listener, turn, :signed_note)))
}
