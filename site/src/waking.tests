// Where the keyboard is when a new hour begins.
import test_tabs { css, open_tab, wait }
import ./rules/game { Game, Move }
import ./rules/save
import ./rules/solutions { insider, played, waits }
import ./steps { click_each, open_as_insider, store_text, stored_text }

with test_tabs

const now = css(".clock time, .clock span:first-child, .scene h2")

test "one key too many after waking doesn't end the new hour, and the letters work at once" {
  (waking, time, room, later) = each(
    ("Wake at eleven", "11:00", "Courtyard", "11:02"),
    ("Retrace to 11:02, Kitchen", "11:02", "Kitchen", "11:04"),
  )
  is_by_mouse = each(false, true)
  tab = open_as_insider()
  click_each(tab, ["Kitchen", "Wine Cellar"])
  tab.press_in("Wait for the bell", "enter")
  if is_by_mouse { tab.click(waking) } else { tab.press_in(waking, "enter") }
  tab.press(if is_by_mouse { "space" } else { "enter" })
  expect tab.texts(now) == [time, "Loop 5", room] and tab.count(css("dialog")) == 0
  tab.press("x")
  expect tab.texts(now) == [later, "Loop 5", room]
}

type Beginning =
  | waking
  | retracing
  | living_again
  | starting_over
  | waking_elsewhere
  | starting_over_elsewhere
  | catching_up
  | dropping_unsaved_moves

// Each of these controls makes a move, and is still there in the new hour. A first loop is tried,
// since starting over then leaves the loop's number as it was.
test "however an hour begins, and wherever the focus was, Enter and Space make no move" {
  set_time_limit(120s)
  beginning = Beginning.all[each(0..Beginning.all.size)]
  control = each("Wait", "Wait for the bell", "Go to the Chapel")
  tab = steps.open_muted()
  start = Game(remembered: insider().remembered)
  steps.load(tab, played(start, [Move.walk(:kitchen)] + waits(1)))
  tab.focus(control)

  // The hour is ended from another tab, which leaves the focus where it is.
  ended = played(
    start,
    if beginning == :living_again {
      solutions.by_an_errand
    } else {
      [Move.walk(:kitchen)] + waits(29)
    },
  )
  if beginning is :waking | :retracing | :living_again | :waking_elsewhere {
    store_text(tab, save.text_of(ended))
  }

  match beginning {
    :waking => tab.click("Wake at eleven")
    :retracing => tab.click("Retrace to 11:00, Courtyard")
    :living_again => tab.click("Live it once more")
    :starting_over => steps.start_over(tab)
    :waking_elsewhere => open_tab("/").click("Wake at eleven")
    :starting_over_elsewhere => steps.start_over(open_tab("/"))
    :catching_up | :dropping_unsaved_moves => {
      if beginning == :dropping_unsaved_moves {
        tab.set_storage_full(true)
        tab.press("x")
        tab.set_storage_full(false)
      }

      store_text(tab, save.text_of(ended.after_bell()), is_heard: false)
      tab.press("enter")
    }
  }

  wait(1s)
  before = stored_text(tab)
  for press in ["enter", "space", "enter"] { tab.press(press) }
  wait(2s)
  expect tab.texts(css(".clock time")) == ["11:00"] and stored_text(tab) == before
  expect tab.count(css("dialog")) == 0

  tab.press("x")
  tab.press_in("Wait", "enter")
  expect tab.texts(css(".clock time")) == ["11:04"]
}

test "within an hour, the focus stays where you put it" {
  (tab, other) = (open_as_insider(), open_tab("/"))
  tab.press_in("Wait", "enter")
  click_each(other, ["Kitchen", "Wine Cellar", "Take back"])
  tab.press("space")
  expect tab.texts(now) == ["11:06", "Loop 4", "Kitchen"] and tab.is_focused("Wait")
}
