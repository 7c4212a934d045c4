// Tips, and whatever else lies over the plan or the timetable.
import test_tabs { BrowserTab, css, open_tab, role, wait }
import ./rules/clock { time_of }
import ./rules/court { Courtier }
import ./rules/palace { Room }
import ./screen { Point, open_window, point_in }
import ./steps { here_and_now }

with test_tabs

// Rests the pointer on a point of the screen, whatever is there, and gives the tips that show.
fn rest_at(tab: BrowserTab, point: Point) -> List<Text> {
  screen.move_mouse(tab, point)
  wait(1s)
  tab.texts(role(:tooltip))
}

fn rest_on(tab: BrowserTab, target: Str) -> List<Text> {
  rest_at(tab, point_in(tab.bounding_box(target)))
}

fn click_there(tab: BrowserTab) {
  screen.click(tab)
  wait(2s)
}

test "a room's tip doesn't stand in for the room below, or take its click" {
  (width, height) = each((1366, 650), (1280, 800))
  tab = open_window(width, height)
  expect rest_on(tab, "Go to the Laundry") == ["Arrive at 11:06"]
  expect rest_on(tab, css(".long", text: "Wine Cellar")) == ["Arrive at 11:04"]
  click_there(tab)
  expect tab.texts(here_and_now) == ["11:04", "Wine Cellar"]
}

test "a spot's tip doesn't stand in for the lane below, or take its click" {
  (width, height) = each((1366, 650), (1280, 800))
  tab = open_window(width, height)
  expect rest_on(tab, css(`#lane-maid [data-tip^="11:10"]`)) == ["11:10, Back Stairs"]
  expect rest_on(tab, css(`#lane-page [data-tip^="11:10"]`)) == ["11:10, Stables"]
  click_there(tab)
  expect tab.has_text(css(".prediction"), "In the Stables at 11:10, you’d be seen by Tam.")
}

// The pointer goes down a column of the plan, by the top and the foot of each room, where the last
// room's tip and the plan's banner lie. You're in the Great Hall, which has no tip.
test "wherever the pointer rests on the plan, the tip and the click are that room's" {
  set_time_limit(120s)
  (width, height) = each((1366, 650), (320, 640))
  column = each(0..5)
  tab = open_window(width, height)
  tab.click("Great Hall")
  tab.type("Time to look at", "20")
  screen.scroll_page(tab, -2000.0)

  boxes = tab.bounding_boxes(css(".floor"))
  var last = List<Text>()
  for i, room in Room.all {
    if room.column != column { continue }
    steps_away = palace.route(:great_hall, room, Set.of(Room.all))?.size else 0
    arrival = time_of(1 + steps_away)
    tips: List<Text> = if steps_away == 0 { [] } else { ["Arrive at {arrival}"] }
    for depth in [0.15, 0.93] {
      expect rest_at(tab, point_in(boxes[i], depth: depth)) == tips
    }

    last = [arrival, room.title]
  }

  click_there(tab)
  expect tab.texts(here_and_now) == last
}

test "wherever the pointer rests in the timetable, the tip and the click are that spot's" {
  set_time_limit(120s)
  (width, height) = each((1366, 650), (1920, 1080))
  turn = each(0, 14, 29)
  tab = open_window(width, height)
  for i, courtier in Courtier.all {
    spot = css(`#lane-` + courtier.name + ` [data-tip^="` + time_of(turn) + `"]`)
    expect rest_on(tab, spot) == ["{time_of(turn)}, {courtier.usual_room_at(turn).title}"]
    if i % 2 == 1 {
      click_there(tab)
      expect tab.value("Suppose you were seen by") == courtier.name
      expect tab.value("Time to look at") == "{turn}"
    }
  }
}

test "a tip doesn't outlast the moment that it was about" {
  is_walking = each(true, false)
  tab = open_window(1280, 800)
  if is_walking { tab.click("Go to the Chapel") }
  tab.hover("Go to the Laundry")
  wait(400ms)
  if not is_walking {
    expect tab.texts(role(:tooltip)) == ["Arrive at 11:06"]
    open_tab("/").click("Wait")
  }

  wait(3s)
  right = tab.attribute("Go to the Laundry", "data-tip")
  expect right == if is_walking { "Arrive at 11:26" } else { "Arrive at 11:08" }
  expect tab.texts(role(:tooltip)).all(tip => tip == right)
}

test "the keyboard's tip goes when the pointer rests on a room that has none" {
  tab = open_window(1280, 800)
  tab.press_in("Go to the Clock Tower", "tab")
  wait(1s)
  expect tab.texts(role(:tooltip)) == ["Arrive at 11:08"]
  expect rest_on(tab, css(".here .floor")) == List<Text>()
}
