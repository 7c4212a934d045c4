import test_tabs { css, open_tab, wait }
import ./steps { click_each, open_second_loop, slip_at_the_door }

with test_tabs

test "a reload keeps the hour, and is no escape from an interrogation" {
  tab = open_second_loop()
  slip_at_the_door(tab)
  tab.reload()
  expect tab.is_visible("How did you know that?")
  click_each(tab, ["I was reading the breakfast menu", "Send for Pia"])
  tab.reload()
  expect tab.texts(css(".clock span")) == ["Loop 2", "40 minutes to the bell"]
  expect tab.texts(css(".scene h2")) == ["Duke’s Study"]
}

test "two tabs play one game" {
  first = steps.open_muted()
  second = open_tab("/")
  first.click("Kitchen")
  second.click("Read the breakfast menu")
  first.click("Wait for the bell")
  second.click("Wake at eleven")
  expect first.texts(css(".clock span")) == ["Loop 2", "60 minutes to the bell"]
  expect first.count(css("dialog")) == 0 and first.count(css(".loose-ends p")) == 1
}

test "a long walk stops when you do something else, here or in another tab" {
  tab = open_tab("/")
  walker = open_tab("/")
  click_each(tab, ["Kitchen", "Back Stairs", "Long Gallery"])
  walker.click("Go to the Guardroom")
  (if each(true, false) { walker } else { tab }).click("Wait")
  wait(3s)
  expect tab.texts(css(".scene h2")) == ["Back Stairs"]
    and tab.texts(css(".clock time")) == ["11:10"]
}

test "a walk that the bell interrupts doesn't go on in the next hour" {
  tab = steps.open_muted()
  click_each(tab, ["Guardroom", "Courtyard", "Kitchen", "Back Stairs"])
  tab.type("Time to look at", "29")
  click_each(tab, ["Wait until then", "Go to the Guardroom", "Wake at eleven"])
  wait(3s)
  expect tab.texts(css(".clock time")) == ["11:00"]
}

test "a damaged save starts a new game" {
  tab = open_tab("/")
  tab.store(:local, "how-did-you-know-that", `{"moves": 7}`)
  tab.reload()
  tab.click("Kitchen")
  expect tab.texts(css(".clock time")) == ["11:02"]
}

test "the game goes on when the browser can't save it" {
  tab = open_tab("/")
  tab.set_storage_full(true)
  click_each(tab, ["Kitchen", "Wine Cellar"])
  expect tab.texts(css(".scene h2")) == ["Wine Cellar"]
}
