// Tabs that go on playing after the browser has failed to save.
import random
import test_tabs { BrowserTab, css, open_tab, wait }
import ../rules/clock
import ../rules/game { Game }
import ../rules/palace
import ../rules/save
import ../rules/solutions { played, read_the_menu, waits }
import ../steps { click_each, here_and_now, open_as_insider, store_text, stored_text }

with test_tabs

const dropped = "unsaved moves were dropped"
const best_time = "Your best time is 11:30. That’s the earliest possible."

// Walks to the Kitchen while storage is full, and then frees it.
fn fail_to_save(tab: BrowserTab) {
  tab.set_storage_full(true)
  click_each(tab, ["Kitchen", "Dismiss"])
  tab.set_storage_full(false)
}

fn win_from_the_kitchen(tab: BrowserTab) {
  tab.click("Chat about the dead mouse")
  steps.send(tab, "Pia", "Laundry")
  steps.follow_pia_and_win(tab)
}

test "the game goes on when the browser can't save it" {
  tab = open_tab("/")
  tab.set_storage_full(true)
  click_each(tab, ["Kitchen", "Wine Cellar"])
  expect tab.texts(css(".scene h2")) == ["Wine Cellar"]
}

test "a tab that failed to save catches up with another, says so, and saves again" {
  (first, second) = (open_as_insider(), open_tab("/"))
  fail_to_save(first)
  second.click("Wait")
  first.click("Chat about the dead mouse")
  expect first.texts(here_and_now) == ["11:02", "Courtyard"]
  expect first.has_text(css(".news"), dropped)

  first.click("Kitchen")
  expect not first.screen().contains(dropped)
  first.reload()
  for tab in [first, second] { expect tab.texts(here_and_now) == ["11:04", "Kitchen"] }
}

test "a tab that catches up with a challenge says in that dialog that its moves were dropped" {
  (first, second) = (open_as_insider(), open_tab("/"))
  fail_to_save(first)
  click_each(second, ["Kitchen", "Wine Cellar", "Take the tunnel"])
  first.click("Chat about the dead mouse")
  expect first.texts(css(".accuser small")) == ["Count Sabato"]
  expect first.has_text(css(".charge"), "At 11:04")
  expect first.texts(css("dialog .trouble"))
    == ["Another tab has changed the game, so this tab’s unsaved moves were dropped."]

  first.click("A lucky guess")
  for tab in [first, second] {
    expect tab.is_visible("Arrested for knowing too much") and tab.count(css(".trouble")) == 0
  }
}

test "if no other tab has moved, the next choice saves everything, and a win is kept" {
  (first, second) = (open_as_insider(), open_tab("/"))
  fail_to_save(first)
  win_from_the_kitchen(first)
  first.reload()
  for tab in [first, second] { expect tab.texts(css(".journal .best")) == [best_time] }
}

test "a win after catching up is kept" {
  (first, second) = (open_as_insider(), open_tab("/"))
  fail_to_save(first)
  second.click("Wait")
  click_each(first, ["Wait", "Take back", "Kitchen"])
  win_from_the_kitchen(first)
  first.reload()
  expect first.texts(css(".journal .best")) == [best_time]
}

test "a win that was never saved is kept by the bell, once the browser can save again" {
  tab = open_as_insider()
  tab.set_storage_full(true)
  steps.win_by_an_errand(tab)
  tab.set_storage_full(false)
  tab.click("Live it once more")
  tab.reload()
  expect tab.texts(css(".clock time")) == ["11:00"] and tab.is_visible("Loop 5")
  expect tab.texts(css(".journal .best")) == [best_time]
}

// A game that a tab couldn't save, and the one that the browser had then.
data Unsaved { game: Game, instead_of: Game }

// The label of some choice that this game offers, and the game that it should lead to.
fn some_choice(game: Game, pick: Int) -> (Text, Game) {
  if game.is_over() { return ("Wake at eleven", game.after_bell()) }
  exits = palace.exits(game.hour.room)
  room = exits[pick / 8 % exits.size]
  match pick % 8 {
    0 => ("Wait for the bell", played(game, waits(clock.noon - game.hour.turn)))
    1 | 2 if game.can_take_back() => ("Take back", game.taken_back())
    3 | 4 => ("Wait", played(game, [:wait]))
    else => ("{room.title}", played(game, [:walk(room)]))
  }
}

test "however saves fail, every tab goes back to one game, and keeps what it does from then on" {
  set_time_limit(120s)
  var rng = random.new(each(0..10))
  tabs = [steps.open_muted(), open_tab("/"), open_tab("/")]
  tabs[0].click("Wait")
  var saved = played(Game(), [:wait])
  var unsaved: List<Unsaved?> = [none, none, none]
  var is_full = false
  for _ in 0..40 {
    i = rng.below(tabs.size)
    tab = tabs[i]
    if rng.below(3) == 0 {
      is_full = not is_full
      tab.set_storage_full(is_full)
    }

    if rng.below(12) == 0 {
      tab.reload()
      unsaved[i] = none
    }

    (label, next) = some_choice(unsaved[i]?.game else saved, rng.below(1000))
    tab.click(label)
    is_overtaken = unsaved[i] is some(own) and own.instead_of != saved
    unsaved[i] = none
    if not is_overtaken {
      if is_full and stored_text(tab) != save.text_of(next) {
        unsaved[i] = Unsaved { game: next, instead_of: saved }
      } else {
        saved = next
      }
    }

    expect stored_text(tab) == save.text_of(saved)
    front = css(if tab.count(css("dialog")) == 0 { ".scene" } else { "dialog" })
    expect tab.has_text(front, dropped) == is_overtaken
    for j, each_tab in tabs {
      hour = (unsaved[j]?.game else saved).hour
      expect each_tab.texts(here_and_now) == [clock.time_of(hour.turn), hour.room.title]
    }
  }
}

test "storage that was cleared or damaged has no game to catch up with, so the tab saves its own" {
  text: Text? = each(none, some("not a save"))
  tab = open_as_insider()
  fail_to_save(tab)
  store_text(tab, text)
  tab.click("Wait")
  expect not tab.screen().contains(dropped)
  tab.reload()
  expect tab.texts(here_and_now) == ["11:04", "Kitchen"] and tab.count(css(".secret")) == 6
  expect steps.unread_text(tab) == text
}

test "whatever a tab was about to do, catching up does none of it, heard of or not" {
  choice: List<Text> = each(
    ["Go to the Chapel"],
    ["Wait for the bell"],
    ["Send Pia on an errand", "Choose the Chapel", "Send Pia"],
  )
  tab = open_as_insider()
  fail_to_save(tab)
  newest = save.text_of(played(solutions.insider(), read_the_menu))
  store_text(tab, newest, is_heard: each(true, false))
  click_each(tab, choice)
  wait(3s)
  expect tab.texts(here_and_now) == ["11:04", "Kitchen"] and tab.has_text(css(".news"), dropped)
  expect stored_text(tab) == newest and tab.count(css(".dispatch")) == 0
}

test "starting over is saved with the next move, if it couldn't be at the time" {
  tab = open_as_insider()
  fail_to_save(tab)
  store_text(tab, "\{}")
  tab.set_storage_full(true)
  steps.start_over(tab)
  tab.set_storage_full(false)
  tab.click("Guardroom")
  tab.reload()
  expect tab.texts(here_and_now) == ["11:02", "Guardroom"] and tab.count(css(".secret")) == 0
}

test "a damaged save that can't be replaced keeps its notice, in the room's panel alone" {
  tab = steps.open_muted()
  steps.load_text(tab, "not a save")
  tab.set_storage_full(true)
  tab.click("Wait for the bell")
  expect tab.has_text(css(".news"), "Your saved game couldn’t be read")
  expect tab.is_visible("Wake at eleven") and tab.count(css("dialog .trouble")) == 0
}
