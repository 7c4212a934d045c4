// What there is to know, how it's really found out, and how it might innocently have been learned.
import json { Json }
import ./clock { Turn }
import ./court { Courtier }
import ./errand { Errand }
import ./palace { Room }

pub table Fact | title: Str {
  watchword    | "the watchword"
  tunnel       | "the tunnel"
  bookcase     | "the bookcase door"
  poison       | "the poisoned cup"
  chandelier   | "the cut chandelier rope"
  traitor      | "the Count’s treason"
}

pub Fact is Json

// The Duke has to be warned of all of these. At noon he dies of the first that he wasn't.
pub const dangers: List<Fact> = [:poison, :chandelier, :traitor]

// Where a fact takes someone who uses it as a way through.
pub table way_through(fact: Fact, from: Room) -> Room? {
  :watchword | :antechamber => some(:study)
  :tunnel    | :cellar      => some(:stables)
  :tunnel    | :stables     => some(:cellar)
  :bookcase  | :library     => some(:study)
  :bookcase  | :study       => some(:library)
  _          | _            => none
}

// A hidden way opens at both ends at once. The Duke's door opens only after the watchword has been
// said.
fn Fact.is_hidden_way(self) -> Bool { self is :tunnel | :bookcase }

// The other room from which a use of this fact can be seen, if it's a hidden way.
pub fn far_end(fact: Fact, room: Room) -> Room? {
  if fact.is_hidden_way() { way_through(fact, room) } else { none }
}

// The one courtier who's sure to see a fact being used, and so to need a story for it.
pub fn sure_to_see(fact: Fact) -> Courtier? {
  if fact.is_hidden_way() { return none }
  if dangers.has(fact) { some(:duke) } else { some(:captain) }
}

// The facts that aren't dangers are found by prying, each in one room.
pub table hidden_in(room: Room) -> Fact? {
  :guardroom => some(:watchword)
  :chapel    => some(:tunnel)
  :tower     => some(:bookcase)
  else       => none
}

// Someone may have nothing to say until they've been in a certain room.
pub type Origin = notice(Room) | chat(Courtier, after: Room?)

// A pretext doesn't teach its fact. It's something from which a clever person might have guessed
// it.
pub table Pretext | fact: Fact  | origin: Origin {
  menu            | :watchword  | :notice(:kitchen)
  orders          | :watchword  | :notice(:guardroom)
  boots           | :tunnel     | :chat(:page, none)
  romance         | :tunnel     | :chat(:dowager, none)
  draught         | :bookcase   | :chat(:chaplain, none)
  bill            | :bookcase   | :notice(:gallery)
  mouse           | :poison     | :chat(:cook, none)
  cellar_book     | :poison     | :notice(:cellar)
  dusting         | :chandelier | :chat(:maid, some(:throne_room))
  lost_saw        | :chandelier | :notice(:mirror_hall)
  slate           | :traitor    | :notice(:stables)
  laundry_list    | :traitor    | :notice(:laundry)
}

pub Pretext is Json

pub fn Pretext.is_at(self, room: Room, turn: Turn, errand: Errand?) -> Bool {
  match @origin {
    :notice(place) => place == room
    :chat(speaker, after) => speaker.room_at(turn, errand) == room
      and (after.map(place => speaker.has_reached(place, turn, errand)) else true)
  }
}

// Whether a courtier sees a fact being used.
pub fn sees_use(courtier: Courtier, fact: Fact, room: Room, turn: Turn, errand: Errand?) -> Bool {
  spec ends = (room, courtier.room_at(turn, errand))
  claim result
    == (courtier.room_at(turn, errand) == room or match fact {
      :tunnel => ends is (:cellar, :stables) | (:stables, :cellar)
      :bookcase => ends is (:library, :study) | (:study, :library)
      else => false
    })

  place = courtier.room_at(turn, errand)
  place == room or far_end(fact, room) == some(place)
}
