// Pressing "Take back" or "Wait" again, in the same spot of the screen.
import random
import test_tabs { BoundingBox, BrowserTab, css, wait }
import ./rules/clock
import ./rules/game { Move }
import ./rules/solutions { first_warning, insider, played, read_the_menu, stop_before }
import ./screen { Pointer, open_window }
import ./steps { here_and_now }

with test_tabs

// Scrolls a button as near to `y` on the screen as it goes, and says where it then is.
fn bring_to(tab: BrowserTab, label: Str, y: F64) -> BoundingBox {
  screen.scroll_page(tab, tab.bounding_box(label).y - y)
  tab.bounding_box(label)
}

// Presses whatever is now in the middle of that part of the screen, once a second.
fn press(tab: BrowserTab, pointer: Pointer, spot: BoundingBox, times: Int = 1) {
  for _ in 0..times {
    screen.press(tab, pointer, screen.point_in(spot))
    wait(1s)
  }
}

test "on a phone, taps on Take back go back as far as eleven, and then do nothing" {
  tab = open_window(390, 800, pointer: :finger, moves: first_warning + [Move.walk(:throne_room)])
  spot = bring_to(tab, "Take back", 400.0)
  press(tab, :finger, spot, times: 2)
  expect tab.texts(here_and_now) == ["11:16", "Duke’s Study"] and tab.count(css("dialog")) == 0
  press(tab, :finger, spot, times: 8)
  expect tab.texts(here_and_now) == ["11:00", "Courtyard"]
  before = tab.screen()
  press(tab, :finger, spot)
  expect tab.screen() == before
}

test "on a tablet, a second press on Take back doesn't ring the bell" {
  pointer = each(Pointer.finger, Pointer.mouse)
  tab = open_window(
    1024,
    768,
    pointer: pointer,
    moves: stop_before(solutions.by_an_errand, :use(:chandelier)),
  )
  press(tab, pointer, bring_to(tab, "Take back", each(384.0, 720.0)), times: 2)
  expect tab.texts(here_and_now) == ["11:22", "Duke’s Study"] and tab.count(css("dialog")) == 0
}

test "on a phone, taps on Wait don't walk you out of the room" {
  tab = open_window(390, 800, pointer: :finger, moves: read_the_menu)
  spot = bring_to(tab, "Wait", 400.0)
  press(tab, :finger, spot, times: 2)
  expect tab.texts(here_and_now) == ["11:08", "Kitchen"]
  press(tab, :finger, spot, times: 10)
  expect tab.texts(here_and_now) == ["11:28", "Kitchen"]
}

test "on a tablet, a second tap on Wait doesn't ring the bell" {
  tab = open_window(
    1024,
    768,
    pointer: :finger,
    moves: stop_before(solutions.by_the_tunnel(), :use(:poison)),
  )
  press(tab, :finger, bring_to(tab, "Wait", 384.0), times: 2)
  expect tab.texts(here_and_now) == ["11:30", "Duke’s Study"] and tab.count(css("dialog")) == 0
}

// Each layout at its narrowest and widest, and in windows that are short or tall.
const windows: List<(Int, Int)> = [
  (320, 480), (390, 800), (667, 375), (859, 1100), (860, 400), (1024, 768), (1199, 1400),
  (1200, 450), (1366, 650), (1920, 1080),
]

// Nothing but the two buttons may be in their places, so no notice or dialog may come there either.
fn expect_in_place(tab: BrowserTab, spots: [BoundingBox]) {
  expect [tab.bounding_box("Take back"), tab.bounding_box("Wait")] == spots
  covers = css("dialog, #notices [role=alert]")
  if tab.count(covers) > 0 {
    for cover in tab.bounding_boxes(covers) { expect not spots.any(spot => spot.overlaps(cover)) }
  }
}

test "in any window, each press in the same spot is the same move, or else does nothing" {
  set_time_limit(120s)
  seed = each(0..2 * windows.size)
  var rng = random.new(seed)
  (width, height) = windows[seed / 2]
  pointer = Pointer.all[seed % 2]
  hours = [solutions.by_the_tunnel(), solutions.by_the_bookcase(), solutions.by_an_errand]
  hour = hours[seed % hours.size]
  moves = hour[..rng.below(hour.size)]
  var game = played(insider(), moves)
  tab = open_window(width, height, pointer: pointer, moves: moves)
  tab.set_storage_full(rng.below(3) == 0)

  // A press also closes an errand's form.
  if tab.count(css("#send-maid")) == 1 { steps.propose(tab, "Pia", "Chapel") }
  _ = bring_to(tab, "Wait", F64(100 + rng.below(height - 160)))
  spots = [tab.bounding_box("Take back"), tab.bounding_box("Wait")]

  backs = 1 + rng.below(5)
  for i in 0..backs + 5 {
    if i < backs {
      press(tab, pointer, spots[0])
      if game.can_take_back() { game = game.taken_back() }
    } else {
      press(tab, pointer, spots[1])
      _ = game.play(:wait)
    }

    expect tab.texts(here_and_now) == [clock.time_of(game.hour.turn), game.hour.room.title]
    expect_in_place(tab, spots)
    if game.is_over() { break }
  }
}

// A test can't press behind a dialog, but nothing happens there.
test "in any window, the bell's dialog isn't under a finger that was pressing Wait" {
  set_time_limit(120s)
  (width, height) = windows[each(0..windows.size)]
  tab = open_window(width, height, pointer: :finger, moves: first_warning + solutions.waits(20))
  spot = bring_to(tab, "Wait", F64(height / 2))
  press(tab, :finger, spot)
  expect tab.is_visible("Wake at eleven") and not tab.bounding_box(css("dialog")).overlaps(spot)
}
