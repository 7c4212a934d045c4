// The ways between rooms on the floor plan, and the pins that mark where there's something to find.
import ../rules/palace { Room }
import ../rules/secrets { Pretext }
import ../session
import ./layout { center, plan_height, room_height, room_width }

pub view Ways() {
  live notebook = session.notebook

  <g class="ways">
    for (a, b) in palace.open_doors key (a, b) {
      if @notebook.rooms.has(a) or @notebook.rooms.has(b) { <Doorway a={a} b={b}></Doorway> }
    }
    if @notebook.rooms.has(:antechamber) or @notebook.rooms.has(:study) {
      <Doorway a={:antechamber} b={:study}>
        <rect class="ducal-door" x="-5" y="-17" width="10" height="34"/>
      </Doorway>
    }
    if @notebook.facts.has(:bookcase) {
      <g class="bookcase" transform={threshold(:library, :study)}>
        <path class="hidden-way" d="M-22 0H22"/>
      </g>
    }
    if @notebook.facts.has(:tunnel) { <Tunnel/> }
    for pretext in Pretext.all {
      if pretext.origin is :notice(room)
          and (@notebook.rooms.has(room) or @notebook.leads.has(pretext)) {
        <NoticePin room={room}/>
      }
    }
    for room in Room.all {
      if secrets.hidden_in(room) is some(fact)
          and @notebook.rooms.has(room)
          and not @notebook.facts.has(fact) {
        <Keyhole room={room}/>
      }
    }
  </g>
}

// The way that a servant would take, with a ring round its end.
pub view Route(rooms: List<Room>) {
  <g class="route">
    <polyline points={rooms.map(room => "{center(room).x},{center(room).y}").join(" ")}/>
    if rooms.last() is some(end) { <circle cx={center(end).x} cy={center(end).y} r="34"/> }
  </g>
}

// A transform to the gap between two rooms, with its x axis running from one to the other.
fn threshold(a: Room, b: Room) -> Text {
  (x, y) = ((center(a).x + center(b).x) / 2, (center(a).y + center(b).y) / 2)
  "translate({x} {y}) rotate({if a.row == b.row { 0 } else { 90 }})"
}

view Doorway(a: Room, b: Room, children: view()) {
  <g transform={threshold(a, b)}>
    <rect class="doorway" x="-16" y="-16" width="32" height="32"/>
    <path class="jambs" d="M-14 -17H14M-14 17H14"/>
    children()
  </g>
}

view Tunnel() {
  live top = center(:cellar).y + room_height / 2
  live bend = "V{plan_height - 14} H{center(:stables).x} V{@top}"

  <path class="hidden-way tunnel" d="M{center(:cellar).x} {@top} {@bend}"/>
}

view NoticePin(room: Room) {
  <g
    class="notice"
    transform="translate({layout.corner(room).x + room_width - 2} {layout.corner(room).y + 3}) rotate(10)"
  >
    <rect x="-9" y="-11" width="18" height="23" rx="1"/>
    <path d="M-5 -1H5M-5 3H5M-5 7H2"/>
    <circle cy="-7" r="2.5"/>
  </g>
}

view Keyhole(room: Room) {
  <g class="keyhole" transform="translate({layout.corner(room).x + 6} {layout.corner(room).y + 6})">
    <circle r="12"/>
    <path d="M-4 7L-2 0A4 4 0 1 1 2 0L4 7Z"/>
  </g>
}
