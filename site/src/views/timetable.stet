// Everyone's hour as far as your notebook has it, on which you can try out being seen.
import ../rules/clock { Turn, noon, time_of }
import ../rules/court { Courtier }
import ../rules/cover { Retelling }
import ../rules/forecast { Stay }
import ../rules/palace { Room }
import ../session
import ../words/forecasts
import ./portrait { Cameo }

const left = 80
const top = 16
const turn_width = 22
const lane_height = 22
const letters_per_turn = 3
const chart_width = left + noon * turn_width + 16
const chart_height = top + Courtier.all.size * lane_height

fn x_of(turn: Turn) -> Int { left + turn * turn_width }

fn y_of(courtier: Courtier) -> Int { top + Int(courtier) * lane_height }

pub view Timetable() {
  var witness: Courtier? = none

  live turn = session.shown_turn
  live room = if @witness is some(courtier) {
    session.notebook.whereabouts(courtier, @turn, session.errand)
  } else {
    none
  }

  live watchers =
    @room.map(room => forecast.known_in(session.notebook, room, @turn, session.errand)) else []
  live retellings = forecast.spread(session.notebook, @watchers, @turn, session.errand)

  task forget_witness {
    restart on session.game

    @witness = none
  }

  fn try_out(courtier: Courtier, turn: Turn) {
    @witness = courtier
    session.look_at(turn)
  }

  <section class="timetable" aria-label="Timetable">
    <Controls witness={edit @witness}/>
    <div class="scroller">
      <svg
        viewBox="0 0 {chart_width} {chart_height}"
        role="img"
        aria-label="Where each courtier is known to be"
      >
        for tick in 0..=noon by 5 {
          <text class="tick" x={x_of(tick)} y="10">{time_of(tick)}</text>
        }
        for courtier in Courtier.all {
          <Lane courtier={courtier} on.pick={try_out(courtier, value)}/>
        }
        <Rumor watchers={@watchers} from={@turn} retellings={@retellings}/>
        if @turn < noon {
          <rect
            class="cursor"
            x={x_of(@turn)}
            y={top - 2}
            width={turn_width}
            height={chart_height - top + 1}
            rx="2"
          />
        }
      </svg>
    </div>
    <Key/>
    <footer>
      <p class="prediction">
        if @room is some(room) {
          {forecasts.prediction(@watchers, room, @turn, @retellings)}
        } else if @witness is some(courtier) {
          {forecasts.unknown_whereabouts(courtier, @turn)}
        } else {
          "Meet people, or ask their plans, to fill this in. Pick a spot to see who would hear of you."
        }
      </p>
      if @turn > session.hour.turn {
        <button class="small" on.click={session.wait_until(@turn)}>"Wait until then"</button>
      }
      if @turn != session.hour.turn {
        <button class="small" on.click={session.look_at(session.hour.turn)}>"Back to now"</button>
      }
    </footer>
  </section>
}

view Controls(edit witness: Courtier?) {
  <header>
    <h2>"Timetable"</h2>
    <select aria-label="Suppose you were seen by" value={edit @witness}>
      <option value="">"If seen by…"</option>
      for courtier in Courtier.all {
        if session.notebook.has_met(courtier) {
          <option value={courtier.name}>{courtier.short_title}</option>
        }
      }
    </select>
    <input
      type="range"
      aria-label="Time to look at"
      aria-valuetext={time_of(session.shown_turn)}
      max={noon - 1}
      value={session.shown_turn}
      on.input={session.look_at(value)}
    />
    <time>{time_of(session.shown_turn)}</time>
  </header>
}

// The words are drawn last, so that the shade over the past doesn't dim them.
view Lane(courtier: Courtier, on.pick: Turn) {
  live stays = forecast.stays(session.notebook, courtier, session.errand)

  <g id="lane-{courtier.name}" transform="translate(0 {y_of(courtier)})">
    <rect class="track" x={left} y="1" width={noon * turn_width} height={lane_height - 2} rx="2"/>
    <g transform="translate(11 11) scale(0.2)"><Cameo courtier={courtier}/></g>
    <text class="name" x="26" y="15">{courtier.short_title}</text>
    for stay in @stays key stay.from {
      <Block courtier={courtier} stay={stay} on.pick={on.pick(value)}/>
    }
    <rect class="past" x={left} width={x_of(session.hour.turn) - left} height={lane_height}/>
    for stay in @stays key stay.from {
      <g class="stay">
        <text x={(x_of(stay.from) + x_of(stay.until)) / 2} y="15">{caption(stay)}</text>
      </g>
    }
    if not session.notebook.has_met(courtier) {
      <text class="stranger" x={x_of(noon / 2)} y="15">"Not met"</text>
    }
  </g>
}

// The spots are for the pointer. From the keyboard, the list and the slider do the same job.
view Block(courtier: Courtier, stay: Stay, on.pick: Turn) {
  live width = (stay.until - stay.from) * turn_width

  <g class="stay">
    <rect x={x_of(stay.from) + 1} y="1" width={@width - 2} height={lane_height - 2} rx="2"/>
    for turn in stay.from..stay.until {
      is_away = courtier.is_off_round(turn, session.errand)
      if is_away {
        <path class="away" d="M{x_of(turn) + 2} 3 h{turn_width - 4}"/>
      }
      <rect
        class="spot"
        role="presentation"
        x={x_of(turn)}
        width={turn_width}
        height={lane_height}
        data-tip="{time_of(turn)}, {stay.room.title}{if is_away { ", away from the usual round" } else { "" }}"
        on.click={on.pick(turn)}
      />
    }
  </g>
}

fn fits_name(stay: Stay) -> Bool {
  stay.room.title.char_count() <= (stay.until - stay.from) * letters_per_turn
}

fn caption(stay: Stay) -> Str {
  if fits_name(stay) { stay.room.title } else { code(stay.room) }
}

table code(room: Room) -> Str {
  :tower       => "CT"
  :library     => "Li"
  :study       => "DS"
  :throne_room => "TR"
  :chapel      => "Ch"
  :music_room  => "MR"
  :gallery     => "LG"
  :antechamber => "An"
  :mirror_hall => "HM"
  :cloister    => "Cl"
  :laundry     => "La"
  :back_stairs => "BS"
  :great_hall  => "GH"
  :orangery    => "Or"
  :hedge_maze  => "Mz"
  :cellar      => "WC"
  :kitchen     => "Ki"
  :courtyard   => "Co"
  :guardroom   => "Gu"
  :stables     => "St"
}

// Only the codes that are on the chart, so that it gives no other room away.
view Key() {
  live stays =
    Courtier.all.flat_map(courtier => forecast.stays(session.notebook, courtier, session.errand))
  live rooms =
    Room.all.filter(room => @stays.any(stay => stay.room == room and not fits_name(stay)))

  <ul class="key" aria-label="Key to the timetable">
    for room in @rooms.sorted_by(room => code(room).lower_ascii()) {
      <li><b>{code(room)}</b>" {room.title}"</li>
    }
    if session.errand is not none { <li class="away-key">"Away from the usual round"</li> }
  </ul>
}

// A gold thread under everyone who would have the story, and a line where it changes hands.
view Rumor(watchers: List<Courtier>, from: Turn, retellings: List<Retelling>) {
  <g class="rumor">
    for watcher in watchers { <Thread holder={watcher} since={from}/> }
    for step in retellings key step.listener {
      <path d="M{x_of(step.turn) + 2} {y_of(step.teller) + lane_height - 3} V{y_of(step.listener) + lane_height - 3}"/>
      <Thread holder={step.listener} since={step.turn}/>
    }
  </g>
}

view Thread(holder: Courtier, since: Turn) {
  live y = y_of(holder) + lane_height - 3

  <path class.sealed={holder.is_discreet} d="M{x_of(since) + 2} {@y} H{x_of(noon)}"/>
  <circle cx={x_of(since) + 2} cy={@y} r="3.5"/>
}
