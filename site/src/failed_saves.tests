// Tabs that go on playing after the browser has failed to save.
import test_tabs { BrowserTab, css, open_tab }
import ./steps { click_each, open_as_insider }

with test_tabs

const here_and_now = css(".clock time, .scene h2")
const dropped = "unsaved moves were dropped"
const best_time = "Your best time is 11:30. That’s the earliest possible."

// Walks to the Kitchen while storage is full, and then frees it.
fn fail_to_save(tab: BrowserTab) {
  tab.set_storage_full(true)
  click_each(tab, ["Kitchen", "Dismiss"])
  tab.set_storage_full(false)
}

fn win_from_the_kitchen(tab: BrowserTab) {
  tab.click("Chat about the dead mouse")
  steps.send(tab, "Pia", "Laundry")
  steps.follow_pia_and_win(tab)
}

test "a tab that failed to save catches up with another, says so, and saves again" {
  (first, second) = (open_as_insider(), open_tab("/"))
  fail_to_save(first)
  second.click("Wait")
  first.click("Chat about the dead mouse")
  expect first.texts(here_and_now) == ["11:02", "Courtyard"]
  expect first.has_text(css(".news"), dropped)

  first.click("Kitchen")
  expect not first.screen().contains(dropped)
  first.reload()
  for tab in [first, second] { expect tab.texts(here_and_now) == ["11:04", "Kitchen"] }
}

test "if no other tab has moved, the next choice saves everything, and a win is kept" {
  (first, second) = (open_as_insider(), open_tab("/"))
  fail_to_save(first)
  win_from_the_kitchen(first)
  first.reload()
  for tab in [first, second] { expect tab.texts(css(".journal .best")) == [best_time] }
}

test "a win after catching up is kept" {
  (first, second) = (open_as_insider(), open_tab("/"))
  fail_to_save(first)
  second.click("Wait")
  click_each(first, ["Wait", "Take back", "Kitchen"])
  win_from_the_kitchen(first)
  first.reload()
  expect first.texts(css(".journal .best")) == [best_time]
}
