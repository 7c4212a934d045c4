// The whole game: an hour that starts over at each bell, and a notebook that doesn't. This file
// has what's always true of a game, and what a move does. Its parts have the rest.
import json { Json }
import ./clock { Turn, minutes_per_turn, noon }
import ./court { Courtier }
import ./cover { Cover, word_reaches }
import ./errand { Errand, servants }
import ./hour { Deed, Hour }
import ./notebook { Notebook, is_in_sight }
import ./palace { Room }
import ./plea { Plea, note_turns }
import ./secrets { Fact, Pretext }

part game/bell, game/diary, game/legal_moves, game/retracing, game/taking_back, game/verdict
part game/writing_up
part proofs/gossip, proofs/retracing, proofs/taking_back

pub type Move =
  | walk(Room)
  | wait
  | consult(Pretext)
  | pry
  | ask(Courtier)
  | use(Fact)
  | plead(Plea)
  | send(Courtier, to: Room)

pub Move is Json

pub type Game {
  pub readonly bells: u32,
  // The notebook as it was when this hour began, or when you last took a move back.
  pub readonly remembered: Notebook,
  pub readonly notebook: Notebook,
  pub readonly hour: Hour,
  pub readonly diary: List<Entry>,
}
  claim @notebook.includes(@remembered)
  // Within an hour, you learn a secret by prying where it's hidden, and in no other way.
  claim every fact: Fact {
    @notebook.facts.has(fact)
      == (@remembered.facts.has(fact)
        or any entry in @diary { entry.move == :pry and secrets.hidden_in(entry.room) == fact })
  }
  // Your best time is the one that you woke with, unless this hour has been won above suspicion,
  // and sooner.
  claim @notebook.best_time
    == if verdict_on(@hour, @diary) == Verdict.above_suspicion {
      some(min(@hour.turn, @remembered.best_time else noon))
    } else {
      @remembered.best_time
    }
  // You were alone whenever you pried.
  claim every entry in @diary {
    every courtier: Courtier {
      if entry.move == :pry { courtier.room_at(entry.turn, @hour.errand) != entry.room }
    }
  }
  // No move gives away how the Duke will die.
  claim every danger in secrets.dangers {
    @notebook.facts.has(danger) == @remembered.facts.has(danger)
  }
  // A courtier has a story exactly when they saw it or word of it has reached them.
  claim is_what_was_heard(@hour.cover, @diary, @hour.turn, @hour.errand)
  claim is_in_order(@diary) and (@diary.first()?.turn else @hour.turn) == 0
  // Every move takes time, and every note has come, unless it gets you challenged or arrested.
  claim every entry in @diary {
    (entry.turn < @hour.turn and entry.arrival() <= @hour.turn)
      or (entry.turn == @hour.turn
        and (entry.move is :use(_)
          or (entry.move is :plead(_) and @hour.standing is :arrested(_, _, _))))
  }
  // Every cover story is about something that you really did in this hour.
  claim every story in @hour.cover.stories {
    @diary.has(Entry {
      turn: story.occasion.turn,
      room: story.occasion.room,
      move: :consult(story.occasion.pretext),
    })
  }
  // Your miracles are your uses of a fact in this hour, apart from one that's being held against
  // you.
  claim every miracle in @hour.miracles { @diary.has(entry_for(miracle.deed)) }
  // The inquiry has something to quote for just those deeds that somebody had a story for by then.
  claim every miracle in @hour.miracles {
    miracle.is_explained() == had_story(@diary, miracle.deed.fact, miracle.deed.turn, @hour.errand)
  }
  claim if @hour.is_won() { @hour.standing is :free }
  // A deed is let pass on the spot, or else when the note that you sent for arrives.
  claim every miracle in @hour.miracles {
    miracle.cleared == miracle.deed.turn or any entry in @diary {
      entry.move is :plead(_)
        and entry.turn == miracle.deed.turn
        and entry.arrival() == miracle.cleared
    }
  }
  claim every entry in @diary {
    if entry.move is :use(fact) {
      deed = Deed { fact, room: entry.room, turn: entry.turn }
      @hour.miracles.any(miracle => miracle.deed == deed) or @hour.charge() == deed
    }
  }
  claim if @hour.charge() is some(deed) { @diary.has(entry_for(deed)) }
  // The hour's errand is the one that you sent in it, if you did.
  claim every entry in @diary {
    if entry.move is :send(servant, to) { @hour.errand == Errand { servant, to, sent: entry.turn } }
  }
  claim if @hour.errand is some(errand) {
    any entry in @diary { entry.move == :send(errand.servant, errand.to) }
  }
  // A warning counts only if the Duke was there to hear it.
  claim every miracle in @hour.miracles {
    if secrets.dangers.has(miracle.deed.fact) { miracle.deed.is_seen_by(:duke, @hour.errand) }
  }
  claim if @hour.standing is :questioned(challenge) and secrets.dangers.has(challenge.deed.fact) {
    challenge.deed.is_seen_by(:duke, @hour.errand)
  }

pub fn Game.new(remembered: Notebook = Notebook {}, bells: u32 = 0) -> Game {
  claim identical(result.remembered, remembered)
    and result.bells == bells
    and result.diary.is_empty()

  // Waking shows you the Courtyard, and whoever can be seen from it.
  claim is_written_up(result.notebook, remembered, :wait, result.hour)

  hour = Hour()
  var notebook = copy remembered
  notebook.look_around(hour.room, hour.turn, hour.errand)
  Game { bells, remembered, notebook, hour, diary: [] }
}

// Returns false, and changes nothing, if the move can't be made now.
pub fn Game.play(edit self, move: Move) -> ignorable Bool {
  claim result == (old self).allows(move)
  claim result or identical(self, old self)
  claim @notebook.includes(old @notebook)

  // You're challenged exactly when someone sees you use a fact, and has neither seen nor been told
  // of anything that would explain it.
  claim if result and move is :use(fact) {
    (@hour.standing is :questioned(_)) == any courtier: Courtier {
      secrets.sees_use(courtier, fact, old @hour.room, old @hour.turn, @hour.errand)
        and not (old self).could_explain(courtier, fact)
    }
  }

  // The challenger is such a person, and names what you've just done.
  claim if result and @hour.standing is :questioned(challenge) {
    challenge.deed.room == old @hour.room
      and challenge.deed.is_seen_by(challenge.courtier, @hour.errand)
      and not (old self).could_explain(challenge.courtier, challenge.deed.fact)
  }

  // An answer frees you exactly when it fits the fact, the witness has heard of it and will talk,
  // and there are ten minutes left to send for them. Any other gets you arrested, on the same
  // charge.
  claim if move is :plead(answer) and old @hour.standing is :questioned(challenge) {
    is_borne_out = answer is :cite(pretext, witness)
      and pretext.fact == challenge.deed.fact
      and has_heard(old @diary, witness, pretext, old @hour.turn, @hour.errand)
      and witness is not :chaplain | :count
      and (noon - old @hour.turn) * minutes_per_turn >= 10
    if is_borne_out {
      @hour.standing is :free
    } else {
      @hour.standing is :arrested(charge, _, _) and charge == challenge
    }
  }

  // Only an answer can get you arrested.
  claim if result and @hour.standing is :arrested(_, _, _) { move is :plead(_) }

  // A move takes two minutes and a witness takes ten, but the clock stops for a challenge or an
  // arrest.
  claim if result {
    minutes = if @hour.standing is not :free { 0 } else if move is :plead(_) { 10 } else { 2 }
    (@hour.turn - old @hour.turn) * minutes_per_turn == minutes
  }

  // You change rooms only by walking, or by a way through that you've got away with using.
  claim if result {
    way = match move {
      :walk(to) => some(to)
      :use(fact) => secrets.way_through(fact, old @hour.room)
      :plead(:cite(pretext, _)) => secrets.way_through(pretext.fact, old @hour.room)
      else => none
    }

    @hour.room == if @hour.standing is :free and way is some(to) { to } else { old @hour.room }
  }

  // The diary, which the claims on a Game go by, has each move where and when you made it.
  claim if result {
    @diary == old @diary + [Entry { turn: old @hour.turn, room: old @hour.room, move }]
  }

  claim identical(@remembered, old @remembered) and @bells == old @bells

  // Sending is no miracle, and no other move starts an errand or ends one.
  claim if result and move is :send(servant, to) {
    @hour.errand == Errand { servant, to, sent: old @hour.turn }
      and @hour.miracles == old @hour.miracles
  } else {
    @hour.errand == old @hour.errand
  }

  // Nothing but using a fact can get you challenged.
  claim if result and @hour.standing is :questioned(challenge) {
    move == :use(challenge.deed.fact) and challenge.deed.turn == old @hour.turn
  }

  claim if result { is_written_up(@notebook, old @notebook, move, @hour) }

  if not @allows(move) { return false }
  @diary.push(Entry { turn: @hour.turn, room: @hour.room, move })
  match move {
    :walk(to) => @hour.walk(to)
    :wait | :pry | :ask(_) => @hour.wait()
    :consult(pretext) => @hour.consult(pretext)
    :use(fact) => @hour.use(fact)
    :plead(plea) => @hour.plead(plea)
    :send(servant, to) => @hour.send(servant, to)
  }

  write_up(edit @notebook, move, @hour)
  if verdict_on(@hour, @diary) == Verdict.above_suspicion { @notebook.note_win(@hour.turn) }

  proof explains_what_was_heard(old self)
  proof stories_follow_the_move(old self, move, @hour)
  true
}
