// One pass through the hour: where you are, who can explain what, and whether you've been caught.
import ./clock { Turn, noon }
import ./court { Courtier }
import ./cover { Cover, Occasion, Story }
import ./errand { Errand }
import ./palace { Room }
import ./plea { Flaw, Plea, note_turns }
import ./secrets { Fact, Pretext, dangers }

// You, acting on a fact.
pub data Deed { fact: Fact, room: Room, turn: Turn }

pub fn Deed.is_seen_by(self, courtier: Courtier, errand: Errand?) -> Bool {
  secrets.sees_use(courtier, @fact, @room, @turn, errand)
}

pub fn Deed.audience(self, errand: Errand?) -> List<Courtier> {
  claim every courtier: Courtier { result.has(courtier) == @is_seen_by(courtier, errand) }

  Courtier.all.filter(courtier => @is_seen_by(courtier, errand))
}

// A deed that you got away with. Everyone who saw it has a story that explains it. If nobody saw
// it, it's explained by the earliest story in the palace, if there was one.
pub type Miracle {
  pub readonly deed: Deed,
  // When it was let pass, which is the deed's own time unless you had to wait for a note.
  pub readonly cleared: Turn,
  pub readonly explanations: List<Story>,
}
  // The inquiry may quote any of these, so each is about this fact, and was known by the time that
  // the deed was let pass.
  claim every story in @explanations { story.fact() == @deed.fact and story.since <= @cleared }

// Everyone who saw the deed has a story here, and if anyone did, there are no other stories.
spec fn Miracle.fits(self, errand: Errand?) -> Bool {
  (every courtier: Courtier {
    if @deed.is_seen_by(courtier, errand) {
      @explanations.any(story => story.holder == courtier and story.fact() == @deed.fact)
    }
  })
    and ((every story in @explanations { @deed.is_seen_by(story.holder, errand) })
      or every courtier: Courtier { not @deed.is_seen_by(courtier, errand) })
}

pub fn Miracle.is_explained(self) -> Bool { not @explanations.is_empty() }

pub data Challenge { courtier: Courtier, deed: Deed }

pub type Standing = free | questioned(Challenge) | arrested(Challenge, Plea, Flaw)

pub type Hour {
  pub readonly turn: Turn,
  pub readonly room: Room,
  pub readonly cover: Cover,
  pub readonly miracles: List<Miracle>,
  pub readonly standing: Standing,
  pub readonly errand: Errand?,
}
  claim @cover.is_dated_by(@turn)
  // Stories and miracles go by where everyone really was.
  claim @cover.fits(@errand)
  claim every miracle in @miracles { miracle.deed.turn <= @turn and miracle.fits(@errand) }
  // A miracle is explained only by stories from this hour.
  claim every miracle in @miracles {
    every story in miracle.explanations { @cover.stories.has(story) }
  }
  // A challenge comes only from someone who saw the deed and has no story for it, and it names the
  // present moment.
  claim if @standing is :questioned(challenge) | :arrested(challenge, _, _) {
    challenge.deed.is_seen_by(challenge.courtier, @errand)
      and not @cover.explains(challenge.courtier, challenge.deed.fact)
      and challenge.deed.turn == @turn
      and challenge.deed.room == @room
      and @turn < noon
  }

pub fn Hour.new() -> Hour {
  Hour { turn: 0, room: :courtyard, cover: Cover(), miracles: [], standing: :free, errand: none }
}

pub fn Hour.company(self) -> List<Courtier> { court.present(@room, @turn, @errand) }

pub fn Hour.has_used(self, fact: Fact) -> Bool {
  @miracles.any(miracle => miracle.deed.fact == fact)
}

// The deeds that nobody saw, and that nobody had a story for.
pub fn Hour.unexplained(self) -> List<Deed> {
  @miracles.filter(miracle => not miracle.is_explained()).map(miracle => miracle.deed)
}

// The deed for which you're being questioned, or have been arrested.
pub spec fn Hour.charge(self) -> Deed? {
  if @standing is :questioned(challenge) | :arrested(challenge, _, _) {
    some(challenge.deed)
  } else {
    none
  }
}

// What will kill the Duke at noon, as things stand.
pub fn Hour.doom(self) -> Fact? {
  claim result
    == if not @has_used(:poison) {
      some(Fact.poison)
    } else if not @has_used(:chandelier) {
      some(Fact.chandelier)
    } else if not @has_used(:traitor) {
      some(Fact.traitor)
    } else {
      none
    }

  dangers.first_where(danger => not @has_used(danger))
}

pub fn Hour.is_won(self) -> Bool { @doom() is none }

pub fn Hour.can_act(self) -> Bool { @standing is :free and @turn < noon and not @is_won() }

// Whether this is a place to use a fact, for someone who knows it.
pub fn Hour.has_use_for(self, fact: Fact) -> Bool {
  if not dangers.has(fact) { return secrets.way_through(fact, @room) is not none }
  Courtier.duke.room_at(@turn, @errand) == @room and not @has_used(fact)
}

// Since `earlier`, you've got away with this deed and no other, and come out where it leads.
pub spec fn Hour.follows_deed(self, earlier: Hour, deed: Deed, cleared: Turn) -> Bool {
  @miracles.last() is some(miracle)
    and miracle.deed == deed
    and miracle.cleared == cleared
    and miracle.is_explained() == earlier.cover.has_story_for(deed.fact)
    and @miracles == earlier.miracles + [miracle]
    and @room == (secrets.way_through(deed.fact, deed.room) else deed.room)
}

pub fn Hour.wait(edit self) {
  proved require @standing is :free and @turn < noon
  claim identical(self, Hour { ..old self, turn: old @turn + 1, cover: @cover })
  claim @cover.only_retells(old @cover)
  claim @cover.has_spread(old @cover, old @turn, @turn, @errand)

  @turn += 1
  @cover.gossip(@turn, @errand)
}

pub fn Hour.walk(edit self, to: Room) {
  proved require @standing is :free and @turn < noon
  claim @cover.only_retells(old @cover) and @cover.has_spread(old @cover, old @turn, @turn, @errand)
  claim identical(self, Hour { ..old self, turn: old @turn + 1, room: to, cover: @cover })

  @room = to
  @wait()
}

pub fn Hour.send(edit self, servant: Courtier, to: Room) {
  proved require @standing is :free and @turn < noon and @errand is none
  claim @errand == Errand { servant, to, sent: old @turn }
  claim @cover.only_retells(old @cover) and @cover.has_spread(old @cover, old @turn, @turn, @errand)
  claim identical(self, Hour { ..old self, turn: old @turn + 1, cover: @cover, errand: @errand })

  @errand = Errand { servant, to, sent: @turn }
  @wait()
}

pub fn Hour.consult(edit self, pretext: Pretext) {
  proved require @standing is :free and @turn < noon
  spec occasion = Occasion { pretext, room: old @room, turn: old @turn }
  claim every story in old @cover.stories { @cover.stories.has(story) }
  claim every story in @cover.stories {
    story.occasion == occasion or any told in old @cover.stories { told.occasion == story.occasion }
  }

  claim every courtier: Courtier {
    if courtier.room_at(old @turn, @errand) == old @room { @cover.holds(courtier, pretext) }
  }

  claim @cover.has_spread_with(
    old @cover,
    pretext,
    (old self).company(),
    old @turn,
    old @turn,
    @turn,
    @errand,
  )
  claim identical(self, Hour { ..old self, turn: old @turn + 1, cover: @cover })

  @cover.witness(Occasion { pretext, room: @room, turn: @turn }, @errand)
  @wait()
}

pub fn Hour.use(edit self, fact: Fact) {
  proved require @standing is :free and @turn < noon
  claim @cover.only_retells(old @cover) and @errand == old @errand
  claim @cover.has_spread(old @cover, old @turn, @turn, @errand)
  spec attempt = Deed { fact, room: old @room, turn: old @turn }

  // You're challenged exactly when someone is watching who can't explain it.
  claim (@standing is :questioned(_)) == any courtier: Courtier {
    attempt.is_seen_by(courtier, @errand) and not (old @cover).explains(courtier, fact)
  }

  claim if @standing is :questioned(challenge) {
    challenge.deed == attempt and identical(self, Hour { ..old self, standing: @standing })
  } else {
    @standing is :free
      and @has_used(fact)
      and @follows_deed(old self, attempt, old @turn)
      and @turn == old @turn + 1
  }

  // Nothing that's quoted for an unseen deed is later than another story for it.
  claim if attempt.audience(@errand).is_empty() {
    @standing is :free
      and @miracles.last() is some(miracle)
      and every quoted in miracle.explanations {
        every story in old @cover.stories {
          if story.fact() == fact { quoted.since <= story.since }
        }
      }
  }

  deed = Deed { fact, room: @room, turn: @turn }
  if deed.audience(@errand).first_where(courtier => not @cover.explains(courtier, fact))
      is some(courtier) {
    @standing = :questioned(Challenge { courtier, deed })
  } else {
    @get_away_with(deed)
    @wait()
  }
}

// Answers a challenge. If a witness bears you out, the deed goes ahead, but the note costs time.
pub fn Hour.plead(edit self, plea: Plea) {
  proved require @standing is :questioned(_)

  claim @cover.only_retells(old @cover) and @errand == old @errand

  // You go free exactly when you name a fitting pretext, and someone who knows of it and will say
  // so.
  claim if old @standing is :questioned(challenge) {
    is_borne_out = plea is :cite(pretext, witness)
      and pretext.fact == challenge.deed.fact
      and (old @cover).holds(witness, pretext)
      and not witness.is_discreet
    if is_borne_out and old @turn + note_turns <= noon {
      @standing is :free
        and @has_used(challenge.deed.fact)
        and @follows_deed(old self, challenge.deed, @turn)
        and @turn == old @turn + note_turns
    } else {
      @standing is :arrested(charge, _, _) and charge == challenge and @miracles == old @miracles
    }
  }

  // Gossip goes on while you wait, and only then does everyone who saw the deed read the note.
  claim if @standing is :free
      and old @standing is :questioned(challenge)
      and plea is :cite(pretext, _) {
    @cover.has_spread_with(
      old @cover,
      pretext,
      challenge.deed.audience(@errand),
      @turn,
      old @turn,
      @turn,
      @errand,
    )
  }

  claim if @standing is not :free { identical(self, Hour { ..old self, standing: @standing }) }

  :questioned(challenge) = @standing else never
  deed = challenge.deed
  if plea.flaw(deed.fact, @turn, @cover) is some(flaw) {
    @standing = :arrested(challenge, plea, flaw)
    return
  }

  :cite(pretext, witness) = plea else never
  signed = @cover.account(witness, pretext) else never
  @standing = :free
  @wait_until(deed.turn + note_turns)
  @cover.deliver(signed, deed.audience(@errand), @turn)
  prove @cover.has_spread_with(
    old @cover,
    pretext,
    deed.audience(@errand),
    @turn,
    old @turn,
    @turn,
    @errand,
  )
  @get_away_with(deed)
}

fn Hour.wait_until(edit self, until: Turn) {
  proved require @standing is :free and @turn <= until
  claim identical(self, Hour { ..old self, turn: until, cover: @cover })
  claim @cover.only_retells(old @cover) and @cover.has_spread(old @cover, old @turn, until, @errand)

  while @turn < until {
    // The rounds so far add up to one stretch of gossip.
    invariant old @turn <= @turn <= until
      and @cover.has_spread(old @cover, old @turn, @turn, @errand)

    spec before = @cover
    @wait()
    proof cover.spreads_on(old @cover, before, @cover, old @turn, @turn - 1, @turn, @errand)
  }
}

fn Hour.get_away_with(edit self, deed: Deed) {
  proved require @standing is :free and deed.room == @room and deed.turn <= @turn
  proved require every courtier: Courtier {
    if deed.is_seen_by(courtier, @errand) { @cover.explains(courtier, deed.fact) }
  }

  claim @follows_deed(old self, deed, @turn)
  claim identical(self, Hour { ..old self, room: @room, miracles: @miracles })

  stories = @cover.stories.filter(story => story.fact() == deed.fact)
  explanations: List<Story> = if deed.audience(@errand).is_empty()
      and stories.min_by(story => story.since) is some(earliest) {
    [earliest]
  } else {
    stories.filter(story => deed.is_seen_by(story.holder, @errand))
  }

  miracle = Miracle { deed, cleared: @turn, explanations }
  prove miracle.fits(@errand)
  @miracles.push(miracle)
  @room = secrets.way_through(deed.fact, @room) else @room
}
