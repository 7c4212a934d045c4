// The answers to "How did you know that?", and why each may fail.
import json { Json }
import ./clock { Turn, noon }
import ./court { Courtier }
import ./cover { Cover }
import ./secrets { Fact, Pretext }

// How long a footman takes to find your witness and come back with a signed note.
pub const note_turns = 5

pub type Plea = cite(Pretext, witness: Courtier) | lucky_guess | the_truth
pub Plea is Json

pub type Flaw = no_story | beside_the_point | no_time | sealed_lips | denied

pub fn Plea.flaw(self, fact: Fact, turn: Turn, cover: Cover) -> Flaw? {
  :cite(pretext, witness) = self else return some(:no_story)
  if pretext.fact != fact { return some(:beside_the_point) }
  if turn + note_turns > noon { return some(:no_time) }
  if witness.is_discreet { return some(:sealed_lips) }
  if not cover.holds(witness, pretext) { return some(:denied) }
  none
}
