// Choosing where to send a servant. It's no dialog, since the plan has to stay in view.
import ../keys
import ../rules/court { Courtier }
import ../rules/forecast
import ../session
import ../words/errands

pub view Dispatch(servant: Courtier) {
  live rooms = session.game.destinations(servant).sorted_by(room => room.title)

  // On a phone, the servant's button may be a long way below the plan.
  task show_plan {
    await next_draw()
    Window.scroll_into_view("plan")
  }

  fn send() {
    errand = session.proposal else return
    session.play(:send(errand.servant, errand.to))
  }

  <form class="dispatch light" aria-label="Errand" on.submit={send()}>
    <label>
      "Where should {servant.short_title} go?"
      <select
        autofocus
        value={session.chosen_room}
        on.change={session.choose_room(value)}
        on.keydown={keys.press_in_room_list(event)}
      >
        <option value="">"Choose here, or on the plan"</option>
        for room in @rooms { <option value={room.name}>{room.title}</option> }
      </select>
    </label>
    <div class="preview" aria-live="polite">
      if session.proposal is some(errand) {
        <p class="way">{errands.way(errand)}</p>
        <p>{errands.arrival(errand)}</p>
        <p>{errands.meetings(servant, forecast.meetings(session.notebook, errand))}</p>
      }
    </div>
    <div class="row">
      <button class="small primary" disabled={session.proposal is none}>
        "Send {servant.short_title}"
      </button>
      <button class="small" type="button" on.click={cancel()}>"Cancel"</button>
    </div>
  </form>
}

pub fn cancel() {
  servant = copy (session.chosen_servant else return)
  session.drop_proposal()
  Window.focus("send-{servant.name}")
}
