// Helpers for the tests that go by places on the screen, and not by labels.
import test_tabs { BoundingBox, BrowserTab, css, open_blank_tab, wait }
import ./rules/game { Move }
import ./rules/solutions { insider, played }
import ./steps

const page = css("html")

pub type Pointer = finger | mouse

// In pixels from the window's top left corner, as a bounding box is.
pub data Point { x: F64, y: F64 }

// A window on an insider's game, after some moves. Few frames are drawn, so that waiting is quick.
pub fn open_window(
  width: Int,
  height: Int,
  pointer: Pointer = :mouse,
  moves: [Move] = [],
) -> BrowserTab {
  tab = open_blank_tab()
  if pointer == :finger { tab.add_touch_screen() }
  tab.resize(width, height)
  tab.set_frame_rate(10)
  tab.visit("/")
  tab.click("Mute the bell")
  steps.load(tab, played(insider(), moves))
  tab
}

// Halfway across a box, and `depth` of the way down it.
pub fn point_in(box: BoundingBox, depth: F64 = 0.5) -> Point {
  Point { x: box.x + box.width / 2.0, y: box.y + box.height * depth }
}

// The steps take a point of the page, which may have been scrolled.
fn on_page(tab: BrowserTab, point: Point) -> Point {
  Point { ..point, y: point.y - tab.bounding_box(page).y }
}

pub fn move_mouse(tab: BrowserTab, point: Point) {
  to = on_page(tab, point)
  tab.point_at(page, to.x, to.y)
}

// Clicks whatever is under the mouse.
pub fn click(tab: BrowserTab) {
  tab.pointer_down()
  tab.pointer_up()
}

// Presses whatever is at a point.
pub fn press(tab: BrowserTab, pointer: Pointer, point: Point) {
  match pointer {
    :finger => {
      at = on_page(tab, point)
      tab.finger_down(page, at.x, at.y)
      tab.finger_up()
    }
    :mouse => {
      move_mouse(tab, point)
      click(tab)
    }
  }
}

pub fn scroll_page(tab: BrowserTab, distance: F64) {
  tab.scroll_by(css(".clock"), 0.0, distance)
  wait(1s)
}
