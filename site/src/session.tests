// What cuts short a walk, or an errand that you haven't sent. saving/ has the tests of the save.
import test_tabs { css, open_tab, wait }
import ./steps { click_each, open_as_insider }

with test_tabs

test "a long walk stops when you do something else, here or in another tab" {
  tab = open_tab("/")
  walker = open_tab("/")
  click_each(tab, ["Kitchen", "Back Stairs", "Long Gallery"])
  walker.click("Go to the Guardroom")
  (if each(true, false) { walker } else { tab }).click("Wait")
  wait(3s)
  expect tab.texts(css(".scene h2")) == ["Back Stairs"]
    and tab.texts(css(".clock time")) == ["11:10"]
}

test "a walk that the bell interrupts doesn't go on in the next hour" {
  tab = steps.open_muted()
  click_each(tab, ["Guardroom", "Courtyard", "Kitchen", "Back Stairs"])
  tab.type("Time to look at", "29")
  click_each(tab, ["Wait until then", "Go to the Guardroom", "Wake at eleven"])
  wait(3s)
  expect tab.texts(css(".clock time")) == ["11:00"]
}

test "an errand that isn't confirmed is dropped by any move, here or in another tab" {
  tab = open_as_insider()
  other = open_tab("/")
  steps.propose(tab, "Tam", "Chapel")
  (if each(true, false) { tab } else { other }).click("Kitchen")
  expect tab.count(css(".route, .dispatch")) == 0
  tab.click("Send Pia on an errand")
  expect tab.is_disabled("Send Pia")
}
