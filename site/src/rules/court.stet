// The courtiers, who do exactly the same thing in every hour, unless you send one on an errand.
import json { Json }
import ./clock { Turn, noon }
import ./errand { Errand }
import ./palace { Room }

// A discreet courtier hears gossip, but never passes it on or vouches for anyone.
pub table Courtier | title: Str       | short_title: Str | is_discreet: Bool {
  duke             | "Duke Ottavio"   | "Ottavio"        | false
  captain          | "Captain Brandt" | "Brandt"         | false
  maid             | "Pia the maid"   | "Pia"            | false
  page             | "Tam the page"   | "Tam"            | false
  cook             | "Madame Roux"    | "Roux"           | false
  dowager          | "Lady Vesper"    | "Vesper"         | false
  chaplain         | "Father Anselm"  | "Anselm"         | true
  count            | "Count Sabato"   | "Sabato"         | true
}

pub Courtier is Json

// Each room that a courtier enters, with the turn at which they enter it.
fn routine(courtier: Courtier) -> List<(Turn, Room)> {
  match courtier {
    :duke => [(0, :study), (22, :throne_room)]
    :captain => [(0, :antechamber)]
    :cook => [(0, :kitchen)]
    :maid => [
      (0, :kitchen), (5, :back_stairs), (6, :gallery), (7, :antechamber), (8, :study),
      (9, :throne_room), (12, :study), (14, :antechamber), (15, :gallery), (16, :back_stairs),
      (17, :laundry),
    ]
    :page => [
      (0, :courtyard), (1, :great_hall), (2, :orangery), (3, :hedge_maze), (4, :stables),
      (7, :hedge_maze), (8, :orangery), (11, :great_hall), (12, :courtyard), (13, :guardroom),
      (17, :courtyard), (18, :kitchen), (19, :cellar), (23, :kitchen), (24, :back_stairs),
      (25, :gallery), (26, :antechamber), (27, :study), (28, :throne_room),
    ]
    :dowager => [
      (0, :orangery), (13, :mirror_hall), (20, :antechamber), (21, :study), (22, :throne_room),
    ]
    :chaplain => [
      (0, :chapel), (6, :cloister), (9, :hedge_maze), (10, :orangery), (11, :mirror_hall),
      (12, :antechamber), (13, :gallery), (14, :library),
    ]
    :count => [
      (0, :cellar), (3, :kitchen), (4, :back_stairs), (5, :laundry), (9, :back_stairs),
      (10, :gallery), (11, :music_room), (12, :tower), (17, :music_room), (18, :gallery),
      (19, :antechamber), (20, :study), (22, :throne_room),
    ]
  }
}

pub fn Courtier.usual_room_at(self, turn: Turn) -> Room {
  (_, room) = routine(self).last_where(((since, _)) => since <= turn) else {
    panic("every routine starts at eleven")
  }

  room
}

// Where someone really is, in an hour that has this errand. Every rule and every view goes by it.
pub fn Courtier.room_at(self, turn: Turn, errand: Errand?) -> Room {
  if errand is some(it) and it.servant == self { it.room_at(turn) } else { @usual_room_at(turn) }
}

// Errand or no errand, nobody gets further than the next room in two minutes.
pub proof fn moves_by_one_door(courtier: Courtier, turn: Turn, errand: Errand?) {
  require turn < noon

  spec from = courtier.room_at(turn, errand)
  spec to = courtier.room_at(turn + 1, errand)
  claim from == to or palace.has_door(from, to)
}

// An errand moves nobody but the servant, and not before they're sent.
pub proof fn changes_nothing_else(errand: Errand) {
  claim every courtier: Courtier {
    every turn: Turn {
      if courtier != errand.servant or turn <= errand.sent {
        courtier.room_at(turn, errand) == courtier.usual_room_at(turn)
      }
    }
  }
}

pub fn Courtier.is_off_round(self, turn: Turn, errand: Errand?) -> Bool {
  @room_at(turn, errand) != @usual_room_at(turn)
}

pub fn Courtier.has_reached(self, room: Room, turn: Turn, errand: Errand?) -> Bool {
  claim result == any when in 0..=turn { @room_at(when, errand) == room }

  for when in 0..=turn {
    if @room_at(when, errand) == room { return true }
  }

  false
}

pub fn present(room: Room, turn: Turn, errand: Errand?) -> List<Courtier> {
  claim every courtier: Courtier {
    result.has(courtier) == (courtier.room_at(turn, errand) == room)
  }

  Courtier.all.filter(courtier => courtier.room_at(turn, errand) == room)
}
