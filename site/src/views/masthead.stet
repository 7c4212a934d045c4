// The bar along the top, with the clock.
import ../rules/clock { Turn, minutes_per_turn, noon, time_of }
import ../session

pub view Masthead(children: view()) {
  live minutes_left = (noon - session.hour.turn) * minutes_per_turn

  <header class="masthead">
    <h1>"How Did You " <em>"Know"</em> " That"</h1>
    <div class="clock">
      <Dial turn={session.hour.turn}/>
      <time>{time_of(session.hour.turn)}</time>
      <p>
        <span>"Loop {Int(session.game.bells) + 1}"</span>
        <span>"{@minutes_left} minutes to the bell"</span>
      </p>
    </div>
    <div class="tools">children()</div>
  </header>
}

view Dial(turn: Turn) {
  <svg class="dial" viewBox="-24 -24 48 48" aria-hidden="true">
    <circle class="face" r="22"/>
    <circle
      class="spent"
      r="10"
      pathLength={noon}
      stroke-dasharray="{turn} {noon}"
      transform="rotate(-90)"
    />
    for mark in 0..12 {
      <path class="mark" d="M0 -17V-20" transform="rotate({mark * 30})"/>
    }
    <path class="hand" d="M0 2V-10" style.rotate="{turn - 30}deg"/>
    <path class="hand" d="M0 3V-17" style.rotate="{turn * 12}deg"/>
  </svg>
}
