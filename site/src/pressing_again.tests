// Pressing "Take back" or "Wait" again, in the same spot of the screen.
import test_tabs { BoundingBox, BrowserTab, css, open_blank_tab, wait }
import ./rules/game { Game, Move }
import ./rules/solutions { first_warning, insider, played }
import ./steps

with test_tabs

const here_and_now = css(".clock time, .scene h2")
const page = css("html")

type Pointer = finger | mouse

fn open_screen(width: Int, height: Int, pointer: Pointer, moves: [Move]) -> BrowserTab {
  tab = open_blank_tab()
  if pointer == :finger { tab.add_touch_screen() }
  tab.resize(width, height)
  tab.visit("/")
  tab.click("Mute the bell")
  steps.load(tab, played(insider(), moves))
  tab
}

fn scroll_page(tab: BrowserTab, distance: F64) {
  tab.scroll_by(css(".clock"), 0.0, distance)
  wait(1s)
}

// Scrolls a button as near to `y` on the screen as it goes, and says where it then is.
fn bring_to(tab: BrowserTab, label: Str, y: F64) -> BoundingBox {
  scroll_page(tab, tab.bounding_box(label).y - y)
  tab.bounding_box(label)
}

// Presses whatever is now in the middle of that part of the screen, once a second.
fn press(tab: BrowserTab, pointer: Pointer, spot: BoundingBox, times: Int = 1) {
  for _ in 0..times {
    (x, y) = (spot.x + spot.width / 2.0, spot.y + spot.height / 2.0 - tab.bounding_box(page).y)
    match pointer {
      :finger => {
        tab.finger_down(page, x, y)
        tab.finger_up()
      }
      :mouse => {
        tab.point_at(page, x, y)
        tab.pointer_down()
        tab.pointer_up()
      }
    }

    wait(1s)
  }
}

test "on a phone, taps on Take back go back as far as eleven, and then do nothing" {
  tab = open_screen(390, 800, :finger, first_warning + [Move.walk(:throne_room)])
  spot = bring_to(tab, "Take back", 400.0)
  press(tab, :finger, spot, times: 2)
  expect tab.texts(here_and_now) == ["11:16", "Duke’s Study"] and tab.count(css("dialog")) == 0
  press(tab, :finger, spot, times: 8)
  expect tab.texts(here_and_now) == ["11:00", "Courtyard"]
  before = tab.screen()
  press(tab, :finger, spot)
  expect tab.screen() == before
}

test "on a tablet, a second press on Take back doesn't ring the bell" {
  pointer = each(Pointer.finger, Pointer.mouse)
  tab = open_screen(1024, 768, pointer, solutions.by_an_errand[..13])
  press(tab, pointer, bring_to(tab, "Take back", each(384.0, 720.0)), times: 2)
  expect tab.texts(here_and_now) == ["11:22", "Duke’s Study"] and tab.count(css("dialog")) == 0
}

test "on a phone, taps on Wait don't walk you out of the room" {
  tab = open_screen(390, 800, :finger, first_warning[..2])
  spot = bring_to(tab, "Wait", 400.0)
  press(tab, :finger, spot, times: 2)
  expect tab.texts(here_and_now) == ["11:08", "Kitchen"]
  press(tab, :finger, spot, times: 10)
  expect tab.texts(here_and_now) == ["11:28", "Kitchen"]
}

test "on a tablet, a second tap on Wait doesn't ring the bell" {
  tab = open_screen(1024, 768, :finger, solutions.by_the_tunnel()[..13])
  press(tab, :finger, bring_to(tab, "Wait", 384.0), times: 2)
  expect tab.texts(here_and_now) == ["11:30", "Duke’s Study"] and tab.count(css("dialog")) == 0
}
