import test_tabs { css, open_tab }
import ../steps { click_each, open_second_loop, slip_at_the_door }

with test_tabs

const charge = "At 11:10, in the Antechamber, you gave the watchword. "
  + "Nothing that Captain Brandt has seen or been told explains how you knew about the watchword."

test "a challenge names the fact and the moment, and Escape doesn't get you out of it" {
  tab = open_second_loop()
  slip_at_the_door(tab)
  expect tab.texts(css(".charge")) == [charge]
  tab.press("escape")
  tab.press("escape")
  tab.press("enter")
  expect tab.is_visible("How did you know that?") and tab.is_visible("True, at 11:02")
}

test "a witness gets you through, ten minutes later" {
  tab = open_second_loop()
  slip_at_the_door(tab)
  click_each(tab, ["I was reading the breakfast menu", "Change your story"])
  click_each(tab, ["I was reading the breakfast menu", "Send for Roux"])
  expect tab.count(css("dialog")) == 0
  expect tab.is_visible("Madame Roux bears you out, but you’re kept waiting until 11:20.")
  expect tab.texts(css(".scene h2")) == ["Duke’s Study"]
    and tab.texts(css(".clock time")) == ["11:20"]
}

test "the wrong witness gets you arrested, and you can retrace your steps to just before the slip" {
  tab = open_second_loop()
  slip_at_the_door(tab)
  click_each(tab, ["I was reading the breakfast menu", "Send for Tam"])
  expect tab.texts(css(".charge")) == [charge]
  expect tab.has_text(
    css(".speech"),
    "Tam the page knows nothing of your reading the breakfast menu",
  )
  expect tab.texts(css(".lesson li"))
    == ["Read the breakfast menu, in the Kitchen.", "Read the standing orders, in the Guardroom."]

  click_each(tab, ["Sit out the hour", "Retrace to 11:10, Antechamber"])
  expect tab.texts(css(".clock span")) == ["Loop 3", "50 minutes to the bell"]
  click_each(tab, ["Wait", "Wait", "Give the watchword"])
  expect tab.texts(css(".news small")) == ["Captain Brandt and Pia the maid can explain it."]
}

test "the slider chooses how much of the hour is repeated" {
  tab = open_second_loop()
  slip_at_the_door(tab)
  click_each(tab, ["A lucky guess", "Sit out the hour"])
  tab.type("Moves to repeat", "2")
  tab.click("Retrace to 11:04, Kitchen")
  expect tab.texts(css(".scene h2")) == ["Kitchen"] and tab.texts(css(".clock time")) == ["11:04"]
}

test "retracing is offered only if you did something besides waiting" {
  tab = steps.open_muted()
  click_each(tab, ["Wait", "Wait for the bell"])
  expect tab.texts(css("dialog button")) == ["Wake at eleven"]
  expect tab.count(css("dialog input")) == 0

  click_each(tab, ["Wake at eleven", "Wait", "Guardroom", "Wait for the bell"])
  expect tab.texts(css("dialog button")) == ["Wake at eleven", "Retrace to 11:02, Courtyard"]
  expect tab.count(css("dialog input")) == 1
}

test "the bell teaches how the Duke died, once" {
  tab = open_tab("/")
  tab.click("Wait for the bell")
  expect tab.has_text(css(".learned"), "The wine for the noon toast is poisoned.")
  expect tab.has_text(css("dialog"), "The cry goes round the palace: poison!")
  click_each(tab, ["Wake at eleven", "Wait for the bell"])
  expect tab.is_visible("The Duke is dead") and tab.count(css(".learned")) == 0
}

test "each warning brings a new death" {
  tab = open_second_loop()
  steps.warn_of_poison(tab)
  tab.click("Wait for the bell")
  expect tab.is_visible("The Duke is dead again") and tab.has_text(css(".learned"), "chandelier")
  expect tab.has_text(css("dialog"), "The chandelier’s rope was cut.")
  tab.click("Wake at eleven")
  steps.warn_of_poison(tab)
  steps.warn_of_chandelier(tab)
  tab.click("Wait for the bell")
  expect tab.is_visible("The Duke is dead, in person") and tab.has_text(css(".learned"), "Sabato")
  expect tab.has_text(css("dialog"), "draws a dagger")
  tab.click("Wake at eleven")
  steps.warn_of_poison(tab)
  steps.warn_of_chandelier(tab)
  tab.click("Wait for the bell")
  expect tab.is_visible("The Duke is dead, in person") and tab.count(css(".learned")) == 0
}

test "the interrogation says whether there's time to send for a witness" {
  (turn, notice) = each(
    ("25", "A footman takes 10 minutes to fetch a signed note."),
    ("26", "There isn’t time to send for a witness before noon."),
  )
  tab = steps.open_fourth_loop()
  steps.warn_of_poison(tab)
  tab.click("Throne Room")
  tab.type("Time to look at", turn)
  click_each(tab, ["Wait until then", "Denounce the Count", "I was reading the breakfast menu"])
  expect tab.is_visible(notice)
}
