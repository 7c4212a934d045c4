// The floor plan, which shows as much of the palace as your notebook does.
import ../rules/clock { time_of }
import ../rules/palace { Room }
import ../session
import ../words/forecasts
import ./building { Floor, Outline, Patterns, Roof }
import ./furniture { Furniture }
import ./layout { plan_height, plan_width, room_width }
import ./people { People }
import ./ways { Route, Ways }

fn is_known(room: Room) -> Bool { session.notebook.rooms.has(room) }

// You can read a room's name off its door.
fn is_named(room: Room) -> Bool {
  is_known(room)
    or session.notebook.rooms.any(known => palace.has_open_door(known, room))
    or (room == :study and is_known(:antechamber))
}

pub view Plan() {
  <div id="plan" class="frame" class.elsewhen={session.shown_turn != session.hour.turn}>
    <Drawing/>
    if session.shown_turn != session.hour.turn {
      <p class="banner">"{time_of(session.shown_turn)}, from your notebook"</p>
    }
  </div>
}

view Drawing() {
  <svg
    class="plan"
    viewBox="0 0 {plan_width} {plan_height}"
    role="group"
    aria-label="Plan of the palace"
  >
    <Patterns/>
    for room in Room.all { <Chamber room={room}/> }
    <Ways/>
    if session.proposal is some(errand) { <Route rooms={errand.way()}/> }
    <People turn={session.shown_turn}/>
  </svg>
}

// Picking a room walks you there, unless you're choosing where to send someone.
view Chamber(room: Room) {
  live steps = if session.chosen_servant is none { session.route_to(room)?.size } else { none }
  live label: Text? = match session.chosen_servant {
    some(servant) if session.game.allows(:send(servant, room)) => "Choose the {room.title}"
    none if @steps is not none => "Go to the {room.title}"
    else => none
  }

  live is_open = @label is not none

  // An empty tip shows nothing, but still closes another room's.
  live tip = @steps.map(steps => forecasts.walk(session.hour.turn + steps)) else ""

  fn pick() {
    if not @is_open { return }
    if session.chosen_servant is none { session.travel(room) } else { session.choose_room(room) }
  }

  <g
    class="room"
    class.open={@is_open}
    class.here={room == session.game.room_at(session.shown_turn)}
    transform={layout.corner(room).as_transform()}
    role={if @is_open { some("button") } else { none }}
    tabindex={if @is_open { 0 } else { -1 }}
    aria-label={@label}
    data-tip={@tip}
    on.click={pick()}
    on.keydown.enter={pick()}
    on.keydown.space.prevent={pick()}
  >
    if is_known(room) { <Floor room={room}/> <Furniture room={room}/> }
    <Roof room={room} is_lifted={is_known(room)}/>
    <Outline room={room} class="halo"/>
    if is_named(room) { <Nameplate room={room}/> }
  </g>
}

view Nameplate(room: Room) {
  live width = room.title.char_count() * 8 + 18

  <g
    class="nameplate"
    class.unvisited={not is_known(room)}
    transform="translate({room_width / 2} 19)"
  >
    <rect x={-@width / 2} y="-11" width={@width} height="22" rx="3"/>
    <text class="long" y="5">{room.title}</text>
    <text class="short" y="14">{room.short_title}</text>
  </g>
}
