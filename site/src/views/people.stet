// The people on the floor plan: those in sight, and those whom your notebook places.
import ../rules/clock { Turn }
import ../rules/court { Courtier }
import ../rules/forecast
import ../rules/notebook { is_in_sight }
import ../rules/palace { Room }
import ../session
import ./layout { Point }
import ./portrait { Cameo, Clerk }

// With more people than this in a room, their names would overlap.
const most_names = 3

pub view People(turn: Turn) {
  live you = place(none, session.game.room_at(turn), turn)

  for courtier in Courtier.all {
    room = session.notebook.whereabouts(courtier, turn, session.errand) else continue
    <Token courtier={courtier} room={room} turn={turn}/>
  }
  <g class="token you" style.translate="{@you.x}px {@you.y}px">
    <g transform="scale(0.46)"><Clerk/></g>
    <text y="37">"You"</text>
  </g>
}

// Who stands in a room, from left to right. You come first, as none.
fn row_in(room: Room, turn: Turn) -> List<Courtier?> {
  var row: List<Courtier?> = if room == session.game.room_at(turn) { [none] } else { [] }
  for courtier in forecast.known_in(session.notebook, room, turn, session.errand) {
    row.push(courtier)
  }

  row
}

fn place(who: Courtier?, room: Room, turn: Turn) -> Point {
  row = row_in(room, turn)
  layout.standing_place(room, row.find(who) else 0, row.size)
}

view Token(courtier: Courtier, room: Room, turn: Turn) {
  live is_faint = turn == session.hour.turn and not is_in_sight(room, session.hour.room)
  live is_away = courtier.is_off_round(turn, session.errand)
  live spot = place(courtier, room, turn)

  <g
    class="token"
    class.remembered={@is_faint}
    role="img"
    aria-label="{courtier.title}, in the {room.title}"
    aria-description={if @is_away { some("Away from the usual round") } else { none }}
    style.translate="{@spot.x}px {@spot.y}px"
  >
    if @is_away { <circle class="away" r="24"/> }
    <g transform="scale(0.42)"><Cameo courtier={courtier}/></g>
    if row_in(room, turn).size <= most_names { <text y="35">{courtier.short_title}</text> }
    if session.hour.cover.stories.any(story => story.holder == courtier and story.since <= turn) {
      <circle class="seal" cx="16" cy="-15" r="6"/>
    }
  </g>
}
