import test_tabs { css, open_tab }
import ../steps { click_each, open_second_loop, sleep_through }

with test_tabs

test "the goal follows what you know" {
  tab = steps.open_muted()
  expect tab.texts(css(".aim")) == ["Explore, and find a way in to the Duke."]
  click_each(tab, ["Guardroom", "Force the Captain’s locker"])
  expect tab.texts(css(".aim")) == ["See what noon brings."]
  sleep_through(tab)
  expect tab.texts(css(".aim")) == ["Warn the Duke of the poison."]
  steps.warn_of_poison(tab)
  expect tab.texts(css(".aim")) == ["See what noon brings."]
  sleep_through(tab)
  expect tab.texts(css(".aim")) == ["Warn him of both the poison and the chandelier."]
  steps.warn_of_poison(tab)
  steps.warn_of_chandelier(tab)
  sleep_through(tab)
  expect tab.texts(css(".aim")) == ["Give him all three warnings in one hour."]
}

test "the goal moves on for someone who got in by the bookcase" {
  tab = steps.open_muted()
  click_each(tab, ["Kitchen", "Back Stairs", "Long Gallery", "Music Room", "Clock Tower"])
  tab.click("Turn the telescope on the palace")
  sleep_through(tab)
  click_each(tab, ["Give me a hint", "Another hint", "Spell it out"])
  expect tab.has_text(css(".hint"), "get the watchword from the Guardroom")
  click_each(tab, ["Kitchen", "Chat about the dead mouse", "Back Stairs", "Long Gallery", "Wait"])
  click_each(tab, ["Wait", "Read the joiner’s bill", "Library", "Go through the bookcase"])
  tab.click("Warn him of the poison")
  expect tab.texts(css(".aim")) == ["See what noon brings."]
}

test "hints come one at a time, and a new goal hides them" {
  tab = open_tab("/")
  click_each(tab, ["Give me a hint", "Spell it out"])
  expect tab.count(css(".hint")) == 2 and tab.count(css(".goal button")) == 0
  click_each(tab, ["Guardroom", "Force the Captain’s locker"])
  expect tab.count(css(".hint")) == 0
}

test "starting over asks first" {
  tab = open_second_loop()
  click_each(tab, ["How to play", "Start over", "Cancel"])
  expect tab.count(css(".secret")) == 2
  click_each(tab, ["Start over", "Burn it"])
  expect tab.count(css("dialog")) == 0
  tab.reload()
  expect tab.count(css(".secret")) == 0 and tab.is_visible("Loop 1")
}

test "the help gives the rule for an unseen deed" {
  tab = open_tab("/")
  tab.click("How to play")
  expect tab.has_text(
    css("dialog"),
    "had a story for that secret when you used it, the file stays open",
  )
}

test "the help explains errands" {
  tab = open_tab("/")
  tab.click("How to play")
  expect tab.has_text(css("dialog"), "Once in an hour, you can send Pia or Tam on an errand")
  expect tab.has_text(css("dialog"), "stay 4 minutes")
}

test "the help explains taking back, and lists its key" {
  tab = open_tab("/")
  tab.click("How to play")
  expect tab.has_text(css("dialog"), "“Take back”, or Z, undoes your last move")
  expect tab.has_text(css(".keys"), "Take back")
}

test "behind the inquiry, the notebook says that you've given the warnings" {
  tab = steps.open_with_secrets()
  steps.win_by_the_tunnel(tab)
  expect tab.texts(css(".aim")) == ["You’ve given him all three warnings."]
  expect tab.count(css(".goal button")) == 0
  tab.click("Live it once more")
  expect tab.texts(css(".aim")) == ["Beat 11:44, and stay above suspicion."]
  click_each(tab, ["Give me a hint", "Another hint", "Another hint", "Spell it out"])
  expect tab.has_text(css(".hint"), "In an earlier hour, ask Pia’s plans and visit the Laundry.")
}
