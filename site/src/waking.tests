// Where the keyboard is when a new hour begins.
import test_tabs { css }
import ./steps { click_each, open_as_insider }

with test_tabs

const now = css(".clock time, .clock span:first-child, .scene h2")

test "one key too many after waking doesn't end the new hour, and the letters work at once" {
  (waking, time, room, later) = each(
    ("Wake at eleven", "11:00", "Courtyard", "11:02"),
    ("Retrace to 11:02, Kitchen", "11:02", "Kitchen", "11:04"),
  )
  is_by_mouse = each(false, true)
  tab = open_as_insider()
  click_each(tab, ["Kitchen", "Wine Cellar"])
  tab.press_in("Wait for the bell", "enter")
  if is_by_mouse { tab.click(waking) } else { tab.press_in(waking, "enter") }
  tab.press(if is_by_mouse { "space" } else { "enter" })
  expect tab.texts(now) == [time, "Loop 5", room] and tab.count(css("dialog")) == 0
  tab.press("x")
  expect tab.texts(now) == [later, "Loop 5", room]
}
