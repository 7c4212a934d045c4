// Tips, and whatever else lies over the plan or the timetable.
import test_tabs { BrowserTab, css, role, wait }
import ./steps

with test_tabs

const here_and_now = css(".clock time, .scene h2")
const page = css("html")

// Rests the pointer on a point of the screen, whatever is there, and gives the tips that show.
fn rest_at(tab: BrowserTab, x: F64, y: F64) -> List<Text> {
  tab.point_at(page, x, y - tab.bounding_box(page).y)
  wait(1s)
  tab.texts(role(:tooltip))
}

fn rest_on(tab: BrowserTab, target: Str) -> List<Text> {
  box = tab.bounding_box(target)
  rest_at(tab, box.x + box.width / 2.0, box.y + box.height / 2.0)
}

fn click_there(tab: BrowserTab) {
  tab.pointer_down()
  tab.pointer_up()
  wait(2s)
}

fn open_window(width: Int, height: Int) -> BrowserTab {
  tab = steps.open_as_insider()
  tab.set_frame_rate(10)
  tab.resize(width, height)
  tab
}

test "a room's tip doesn't stand in for the room below, or take its click" {
  (width, height) = each((1366, 650), (1280, 800))
  tab = open_window(width, height)
  expect rest_on(tab, "Go to the Laundry") == ["Arrive at 11:06"]
  expect rest_on(tab, css(".long", text: "Wine Cellar")) == ["Arrive at 11:04"]
  click_there(tab)
  expect tab.texts(here_and_now) == ["11:04", "Wine Cellar"]
}

test "a spot's tip doesn't stand in for the lane below, or take its click" {
  (width, height) = each((1366, 650), (1280, 800))
  tab = open_window(width, height)
  expect rest_on(tab, css(`#lane-maid [data-tip^="11:10"]`)) == ["11:10, Back Stairs"]
  expect rest_on(tab, css(`#lane-page [data-tip^="11:10"]`)) == ["11:10, Stables"]
  click_there(tab)
  expect tab.has_text(css(".prediction"), "In the Stables at 11:10, you’d be seen by Tam.")
}
