// The fabric of each room: a floor once you've been in, and until then only a roof.
import ../rules/palace { Room }
import ./layout { room_height, room_width }

type Flooring = boards | marble | flags | carpet | grass
type Roofing = tile | slate | copper | glass | spire | treetops

table flooring(room: Room) -> Flooring {
  :tower or :library or :music_room or :gallery or :back_stairs => :boards
  :chapel or :antechamber or :mirror_hall or :great_hall or :orangery => :marble
  :study or :throne_room   => :carpet
  :cloister or :hedge_maze => :grass
  else                     => :flags
}

table roofing(room: Room) -> Roofing {
  :tower                   => :spire
  :study or :throne_room   => :copper
  :orangery                => :glass
  :cloister or :hedge_maze => :treetops
  :laundry or :back_stairs or :cellar or :kitchen or :guardroom or :stables => :tile
  else                     => :slate
}

pub view Patterns() {
  <defs>
    <pattern id="boards" width="56" height="18" patternUnits="userSpaceOnUse">
      <rect width="56" height="18" fill="#d9b583"/>
      <path d="M0 .5H56M0 9.5H56M14 0V9M42 9V18" stroke="#c39c68"/>
    </pattern>
    <pattern id="marble" width="28" height="28" patternUnits="userSpaceOnUse">
      <rect width="28" height="28" fill="#f1e8d5"/>
      <path d="M14 0L28 14L14 28L0 14Z" fill="#ddd0b8"/>
    </pattern>
    <pattern id="flags" width="32" height="28" patternUnits="userSpaceOnUse">
      <rect width="32" height="28" fill="#cfc5b2"/>
      <path d="M0 .5H32M0 14.5H32M8 0V14M24 14V28" stroke="#b9ae99"/>
    </pattern>
    <pattern id="carpet" width="18" height="18" patternUnits="userSpaceOnUse">
      <rect width="18" height="18" fill="#8f3440"/>
      <path d="M9 5L12 9L9 13L6 9Z" fill="#a9544f"/>
    </pattern>
    <pattern id="grass" width="26" height="22" patternUnits="userSpaceOnUse">
      <rect width="26" height="22" fill="#9db874"/>
      <path d="M5 8l-1-3m1 3l2-3M18 19l-1-3m1 3l2-3" stroke="#86a45f"/>
    </pattern>
    <pattern id="shingles" width="12" height="8" patternUnits="userSpaceOnUse">
      <path d="M0 2q3 6 6 0q3 6 6 0" fill="none" stroke="#0003"/>
    </pattern>
    <pattern id="panes" width="14" height="14" patternUnits="userSpaceOnUse">
      <path d="M0 .5H14M.5 0V14" stroke="#fff3"/>
    </pattern>
  </defs>
}

// The shape of a room's walls. The tower is round.
pub view Outline(room: Room, ...rect) {
  live width = if room == :tower { room_height } else { room_width }

  <rect
    x={(room_width - @width) / 2}
    width={@width}
    height={room_height}
    rx={if room == :tower { room_height / 2 } else { 4 }}
    ...
  />
}

pub view Floor(room: Room) {
  <Outline room={room} class="floor floor-{flooring(room).name}"/>
}

pub view Roof(room: Room, is_lifted: Bool) {
  <g class="roof roof-{roofing(room).name}" class.lifted={is_lifted}>
    <Outline room={room} class="covering"/>
    match roofing(room) {
      :spire => <Spire/>
      :treetops => <Treetops/>
      else => <HippedRoof has_chimney={roofing(room) is :tile | :slate and Int(room) % 3 != 0}/>
    }
  </g>
}

view HippedRoof(has_chimney: Bool) {
  <rect class="texture" width="166" height="126"/>
  <path d="M0 0H166L118 63H48Z" fill="#fff1"/>
  <path d="M0 126H166L118 63H48Z" fill="#0004"/>
  <path d="M166 0V126L118 63Z" fill="#0002"/>
  <path class="ridge" d="M0 0L48 63H118L166 0M0 126L48 63M166 126L118 63"/>
  if has_chimney {
    <rect x="104" y="82" width="20" height="13" fill="#7b6553" stroke="#0006"/>
    <path d="M108 86h4v5h-4zM116 86h4v5h-4z" fill="#241c19"/>
  }
}

view Spire() {
  <g transform="translate(83 63)">
    for i in 0..8 {
      <path class="ridge" d="M0 0V-63" transform="rotate({i * 45})"/>
    }
    <path d="M-63 0A63 63 0 0 0 63 0Z" fill="#0003" transform="rotate(-45)"/>
    <circle r="6" fill="#c9a24e"/>
  </g>
}

view Treetops() {
  for i in 0..12 {
    <g transform="translate({24 + i % 4 * 39 + i * 7 % 5} {24 + i / 4 * 38 + i * 5 % 7})">
      <circle r="25" fill="#2c4a37" stroke="#1b3026" stroke-width="2"/>
      <circle cx="-5" cy="-6" r="14" fill="#365942"/>
    </g>
  }
}
