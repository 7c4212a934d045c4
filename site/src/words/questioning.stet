// What's said in an interrogation.
import ../rules/clock { Turn, noon, time_of }
import ../rules/court { Courtier }
import ../rules/hour { Challenge }
import ../rules/palace { Room }
import ../rules/plea { Flaw, Plea }
import ../rules/secrets { Pretext }
import ./clues
import ./narration

// Every challenge is put in these words, which name the moment and the fact.
pub fn charge(challenge: Challenge) -> Text {
  claim result.starts_with(
    "At {time_of(challenge.deed.turn)}, in the {challenge.deed.room.title}, "
  )
  claim result.ends_with("how you knew about {challenge.deed.fact.title}.")

  deed = challenge.deed
  "At {time_of(deed.turn)}, in the {deed.room.title}, you {clues.deed(deed.fact)}. "
    + "Nothing that {challenge.courtier.title} has seen or been told explains how you knew about {deed.fact.title}."
}

pub table opening(courtier: Courtier) -> Str {
  :duke     => "“I am the Duke, and nobody told me.”"
  :captain  => "“Stand still. I’m getting out the list.”"
  :maid     => "“Ooh. I dust there every day, and I never knew.”"
  :page     => "“Here, I thought that I was the only one who knew things!”"
  :cook     => "“Something smells, and it isn’t mine.”"
  :dowager  => "“I know everything in this palace, child, and I didn’t know that you knew.”"
  :chaplain => "“I’m obliged to believe in miracles, but not from clerks.”"
  :count    => "“What a well-informed little person. We can’t have that.”"
}

pub fn demand_for_witness(pretext: Pretext) -> Text {
  "“You were {narration.activity(pretext)}. And who will say so?”"
}

pub table excuse(pretext: Pretext) -> Str {
  :menu         => "“It’s always whatever His Grace had for breakfast.”"
  :orders       => "“Orange, and in a jar? It was that or pickled carrots.”"
  :boots        => "“Straw on one boot and claret on the other. I put my feet together.”"
  :romance      => "“One doesn’t get hay in one’s hair in an ordinary cellar.”"
  :draught      => "“Theology is dry, but it isn’t usually windy.”"
  :bill         => "“I asked myself what a bookcase wants with hinges.”"
  :mouse        => "“The mouse had the same wine, and a smaller glass.”"
  :cellar_book  => "“It’s all in the accounts, if one reads them in order.”"
  :dusting      => "“Rope doesn’t shed. Not unless it’s encouraged.”"
  :lost_saw     => "“A ladder, a saw and candle wax. I simply looked up.”"
  :slate        => "“He ordered the mourning plumes rather early.”"
  :laundry_list => "“One doesn’t have a coronation robe taken in on the off chance.”"
}

pub fn retort(plea: Plea, flaw: Flaw) -> Text {
  :cite(pretext, witness) = plea else {
    if plea == :the_truth {
      return "“The same hour, over and over? Then you’ll know the way to the cells.”"
    }

    return "“A lucky guess. Let’s see if you can guess where you’re going next.”"
  }

  match flaw {
    :no_story | :beside_the_point => "“And what has that to do with {clues.subject(pretext)}?”"
    :no_time => "“It’s too near noon to send for anyone. You can explain from a cell.”"
    :sealed_lips => "The footman comes back empty-handed. {witness.title} never repeats anything."
    :denied => "The footman comes back. {witness.title} knows nothing of your {narration.activity(pretext)} in this hour."
  }
}

pub const lesson = "On the way down, the guard mentions how an honest person might have known:"
pub const parting_advice = "“And be seen at it, by somebody who’ll pass it on in time.”"

// Where a pretext is to be had.
pub fn directions(pretext: Pretext) -> Text {
  match pretext.origin {
    :notice(room) => "in the {room.title}"
    :chat(speaker, none) => "with {speaker.title}"
    :chat(speaker, some(room)) => "with {speaker.title}, once she has reached the {room.title}, usually at {time_of(usual_arrival(speaker, room))}"
  }
}

fn usual_arrival(courtier: Courtier, room: Room) -> Turn {
  for turn in 0..noon {
    if courtier.usual_room_at(turn) == room { return turn }
  }

  panic("a chat waits only on a room in the speaker's round")
}
