// Chooses the dialog for whatever has stopped the hour, if anything has.
import ../session
import ./bell { Bell }
import ./finale { Finale }
import ./interrogation { Arrest, Interrogation }

pub view Interruption() {
  if session.hour.standing is :questioned(challenge) {
    <Interrogation challenge={challenge}/>
  } else if session.game.is_over() {
    <Ending/>
  }
}

view Ending() {
  var is_in_cell = false

  if session.hour.standing is :arrested(challenge, plea, flaw) and not @is_in_cell {
    <Arrest challenge={challenge} plea={plea} flaw={flaw} on.done={@is_in_cell = true}/>
  } else if session.hour.doom() is some(doom) {
    <Bell doom={doom}/>
  } else if session.game.verdict() is some(verdict) {
    <Finale verdict={verdict}/>
  }
}
