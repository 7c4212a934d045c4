// The floor plan, which shows as much of the palace as your notebook does.
import ../rules/clock { noon, time_of }
import ../rules/palace { Room }
import ../session
import ./building { Floor, Outline, Patterns, Roof }
import ./furniture { Furniture }
import ./layout { plan_height, plan_width, room_width }
import ./people { People }
import ./ways { Ways }

fn is_known(room: Room) -> Bool { session.notebook.rooms.has(room) }

// You can read a room's name off its door.
fn is_named(room: Room) -> Bool {
  is_known(room)
    or session.notebook.rooms.any(known => palace.has_open_door(known, room))
    or (room == :study and is_known(:antechamber))
}

pub view Plan() {
  <div class="frame" class.elsewhen={session.shown_turn != session.hour.turn}>
    <Drawing/>
    if session.shown_turn != session.hour.turn {
      <p class="banner">"{time_of(session.shown_turn)}, from your notebook"</p>
    }
  </div>
}

view Drawing() {
  <svg
    class="plan"
    viewBox="0 0 {plan_width} {plan_height}"
    role="group"
    aria-label="Plan of the palace"
  >
    <Patterns/>
    for room in Room.all { <Chamber room={room}/> }
    <Ways/>
    <People turn={session.shown_turn}/>
  </svg>
}

fn travel_tip(steps: Size) -> Text {
  arrival = session.hour.turn + steps
  if arrival >= noon { "The bell will ring first" } else { "Arrive at {time_of(arrival)}" }
}

view Chamber(room: Room) {
  live steps = session.route_to(room)?.size
  live is_open = @steps is not none

  <g
    class="room"
    class.open={@is_open}
    class.here={room == session.game.room_at(session.shown_turn)}
    transform={layout.corner(room).as_transform()}
    role={if @is_open { some("button") } else { none }}
    tabindex={if @is_open { 0 } else { -1 }}
    aria-label={if @is_open { some("Go to the {room.title}") } else { none }}
    data-tip={@steps.map(steps => travel_tip(steps))}
    on.click={if @is_open { session.travel(room) }}
    on.keydown.enter={session.travel(room)}
    on.keydown.space.prevent={session.travel(room)}
  >
    if is_known(room) { <Floor room={room}/> <Furniture room={room}/> }
    <Roof room={room} is_lifted={is_known(room)}/>
    <Outline room={room} class="halo"/>
    if is_named(room) { <Nameplate room={room}/> }
  </g>
}

view Nameplate(room: Room) {
  live width = room.title.char_count() * 8 + 18

  <g
    class="nameplate"
    class.unvisited={not is_known(room)}
    transform="translate({room_width / 2} 19)"
  >
    <rect x={-@width / 2} y="-11" width={@width} height="22" rx="3"/>
    <text class="long" y="5">{room.title}</text>
    <text class="short" y="14">{room.short_title}</text>
  </g>
}
