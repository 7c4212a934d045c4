import test_tabs { BrowserTab, css }
import ../rules/clock { Turn }
import ../rules/game { Move }
import ../rules/palace { Room }
import ../rules/solutions { played, slip_vouched_for, stop_before, veteran }
import ../steps { click_each, open_muted, sleep_through }

with test_tabs

fn position(tab: BrowserTab, name: Str) -> Text? {
  tab.attribute(css(".token", text: name), "style")
}

test "everyone stands in their own room" {
  tab = open_muted()

  // The Kitchen's middle is at x = 291, and the Courtyard's at 481.
  expect position(tab, "Pia") == "translate: 268px 539px;"
  expect position(tab, "Roux") == "translate: 314px 539px;"
  expect position(tab, "You") == "translate: 458px 539px;"
  expect position(tab, "Tam") == "translate: 504px 539px;"
}

test "someone who's out of sight is faint, and a dot marks whoever has a story" {
  tab = open_muted()
  tab.click("Ask Tam’s plans")
  sleep_through(tab)
  click_each(tab, ["Kitchen", "Read the breakfast menu", "Wait"])
  expect tab.texts(css(".remembered text")) == ["Tam"]

  // The Count came in just too late to see it, and has been told.
  expect tab.count(css(".seal")) == 3
  expect tab.count(css(`[aria-label$="in the Kitchen"] .seal`)) == 3

  // The Kitchen is too crowded for names.
  expect tab.texts(css(".token text")) == ["Tam", "You"]
}

test "looking back, a dot marks only those who had a story by then" {
  tab = open_muted()
  click_each(tab, ["Kitchen", "Read the breakfast menu", "Wait", "Wait"])
  tab.type("Time to look at", "0")
  expect tab.texts(css(".token text")).has("Pia") and tab.count(css(".seal")) == 0
  tab.type("Time to look at", "1")
  expect tab.count(css(".seal")) == 2
}

// The room that the plan draws you in, when you look at a time.
fn your_room(tab: BrowserTab, turn: Turn) -> Room? {
  tab.type("Time to look at", "{turn}")
  style = try position(tab, "You")
  [x, y] = style.replace("px", "").replace(";", "").words().list().filter_map(word => word.to_int())
    else return none
  Room.all.first_where(room => {
    corner = layout.corner(room)
    0 < x - corner.x < layout.room_width and 0 < y - corner.y < layout.room_height
  })
}

test "looking back, the plan has you where you were then" {
  tab = steps.open_with_secrets()
  steps.wait_for_the_cooks_note(tab)
  expect [0, 1, 9, 13, 14, 20].filter_map(turn => your_room(tab, turn))
    == [Room.courtyard, :kitchen, :antechamber, :antechamber, :study, :study]
}

// Between them, these hours have both hidden ways and a wait for a note.
test "at any time that you look at, the plan has you where the game did, and on nobody's toes" {
  set_time_limit(120s)
  moves = each(
    stop_before(solutions.by_the_tunnel(), :use(:chandelier)),
    stop_before(solutions.by_the_bookcase(), :use(:traitor)),
    slip_vouched_for + [Move.walk(:throne_room), :wait],
  )

  var game = veteran(), trail = List<Room>()
  for move in moves {
    room = game.hour.room
    game = played(game, [move])
    while trail.size < game.hour.turn { trail.push(room) }
  }

  tab = open_muted()
  steps.load(tab, game)
  for turn in 0..clock.noon {
    room = trail.get(turn) else game.hour.room
    expect your_room(tab, turn) == room
    expect tab.texts(css(".here .long")) == [room.title]
    expect tab.count(css(".token[style='{position(tab, "You") else ""}']")) == 1
  }
}
