import test_tabs { css, open_tab, role, wait }
import ./steps { click_each, here_and_now }

with test_tabs

test "the first hour in README.md plays as it's shown there" {
  tab = steps.open_muted()
  expect tab.texts(here_and_now) == ["11:00", "Courtyard"]
  click_each(tab, ["Guardroom", "Force the Captain’s locker"])
  expect tab.texts(here_and_now) == ["11:04", "Guardroom"]
  expect tab.texts(css(".secret h3")) == ["The watchword"]

  click_each(tab, ["Courtyard", "Kitchen", "Back Stairs", "Long Gallery", "Antechamber"])
  tab.click("Give the watchword")
  charge = "At 11:14, in the Antechamber, you gave the watchword. "
    + "Nothing that Captain Brandt has seen or been told explains how you knew about the watchword."
  expect tab.is_visible("How did you know that?") and tab.texts(css(".charge")) == [charge]
  tab.click("A lucky guess")
  expect tab.has_text(css(".lesson"), "how an honest person might have known")

  click_each(tab, ["Sit out the hour", "Wake at eleven"])
  expect tab.texts(here_and_now) == ["11:00", "Courtyard"] and tab.is_visible("Loop 2")
  expect tab.texts(css(".secret h3")) == ["The watchword", "The poisoned cup"]
}

test "the plan names only the rooms that you've been in or beside" {
  tab = open_tab("/")
  expect tab.texts(css(".nameplate .long")) == ["Great Hall", "Kitchen", "Courtyard", "Guardroom"]
  tab.click("Go to the Kitchen")
  expect tab.texts(css(".nameplate.unvisited .long"))
    == ["Back Stairs", "Great Hall", "Wine Cellar", "Guardroom"]
}

test "a long walk takes two minutes a room, as its tip says" {
  tab = open_tab("/")
  tab.click("Go to the Kitchen")
  tab.click("Go to the Wine Cellar")
  expect tab.attribute("Go to the Guardroom", "data-tip") == "Arrive at 11:10"
  tab.click("Go to the Guardroom")
  wait(2s)
  expect tab.texts(css(".here .long")) == ["Guardroom"]
  expect tab.texts(css(".clock time")) == ["11:10"]
  expect tab.texts(css(".clock span")) == ["Loop 1", "50 minutes to the bell"]
}

test "a room's tip says when the bell will ring first, and a walk there ends at noon" {
  tab = steps.open_as_insider()
  tab.type("Time to look at", "27")
  tab.click("Wait until then")
  expect tab.texts(here_and_now) == ["11:54", "Courtyard"]
  expect tab.attribute("Go to the Wine Cellar", "data-tip") == "Arrive at 11:58"
  expect tab.attribute("Go to the Laundry", "data-tip") == "The bell will ring first"

  tab.click("Go to the Chapel")
  wait(2s)
  expect tab.texts(here_and_now) == ["12:00", "Hedge Maze"] and tab.is_visible("The Duke is dead")
}

test "the plan shows whoever is in your room or the next" {
  tab = open_tab("/")
  expect tab.texts(css(".token text")) == ["Pia", "Tam", "Roux", "You"]
  tab.click("Go to the Guardroom")
  expect tab.texts(css(".token text")) == ["You"]
  tab.click("Go to the Courtyard")
  tab.click("Go to the Kitchen")
  expect tab.is_visible(role(:img, "Count Sabato, in the Kitchen"))
}

test "the bell stays muted after a reload" {
  tab = open_tab("/")
  tab.click("Mute the bell")
  tab.reload()
  expect tab.is_visible("Unmute the bell")
}

test "the page fits a phone" {
  tab = steps.open_second_loop()
  tab.resize(360, 740)
  expect not tab.overflows_horizontally(css("html"))
  steps.slip_at_the_door(tab)
  expect not tab.overflows_horizontally(css("dialog"))
}

test "random clicking, typing and reloading never breaks the page" {
  set_time_limit(120s)
  steps.open_fourth_loop().run_random_steps(150)
}

test "random steps never break the page, starting from an errand that's half chosen" {
  set_time_limit(120s)
  tab = steps.open_as_insider()
  steps.propose(tab, "Tam", "Chapel")
  tab.run_random_steps(60)
}
