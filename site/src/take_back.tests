// Taking moves back, on the page.
import test_tabs { BrowserTab, css, open_tab, wait }
import ./steps { click_each, here_and_now, in_inquiry, open_as_insider, send, stored_text }

with test_tabs

const nobody = "Nobody can explain it in this hour."

const new_best: List<Text> = [
  "Above suspicion",
  "11:30 is a new best time. That’s the earliest possible.",
]

fn who_explains(tab: BrowserTab, fact: Str) -> Text {
  tab.texts(css("#secret-{fact} :is(.holders, .pencil > p:not(.outlook))")).join(" ")
}

fn expect_nothing_to_take_back(tab: BrowserTab) {
  before = (tab.screen(), stored_text(tab))
  expect tab.is_disabled("Take back")
  tab.press("z")
  expect (tab.screen(), stored_text(tab)) == before
}

test "each press undoes one move, as far as eleven" {
  tab = open_as_insider()
  expect_nothing_to_take_back(tab)
  click_each(tab, ["Kitchen", "Chat about the dead mouse"])
  expect tab.texts(here_and_now) == ["11:04", "Kitchen"]
  expect who_explains(tab, "poison") == "Pia and Roux can explain it."

  tab.click("Take back")
  expect tab.texts(here_and_now) == ["11:02", "Kitchen"] and who_explains(tab, "poison") == nobody
  tab.click("This hour")
  expect tab.texts(css(".diary span")) == ["Set off for the Kitchen."]

  tab.press("z")
  expect tab.texts(here_and_now) == ["11:00", "Courtyard"] and tab.is_visible("Loop 4")
  expect_nothing_to_take_back(tab)
}

test "gossip is taken back, but a slip stands, and so does its note" {
  tab = open_as_insider()
  click_each(tab, ["Kitchen", "Read the breakfast menu", "Back Stairs", "Long Gallery"])
  click_each(tab, ["Antechamber", "Wait", "Wait"])
  expect tab.texts(here_and_now) == ["11:14", "Antechamber"]
  expect who_explains(tab, "watchword") == "Brandt, Pia, Roux and Sabato can explain it."
  tab.click("Take back")
  expect tab.texts(here_and_now) == ["11:12", "Antechamber"]
  expect who_explains(tab, "watchword") == "Pia, Roux and Sabato can explain it."

  tab.click("Give the watchword")
  expect tab.texts(css(".accuser small")) == ["Captain Brandt"]
  expect tab.has_text(css(".charge"), "11:12") and tab.has_text(css(".charge"), "Antechamber")
  expect_nothing_to_take_back(tab)

  click_each(tab, ["I was reading the breakfast menu", "Send for Roux"])
  expect tab.texts(here_and_now) == ["11:22", "Duke’s Study"]
  expect_nothing_to_take_back(tab)
  click_each(tab, ["Wait", "Take back"])
  expect tab.texts(here_and_now) == ["11:22", "Duke’s Study"]
  expect_nothing_to_take_back(tab)
}

test "an errand that's taken back was never sent" {
  tab = open_as_insider()
  click_each(tab, ["Kitchen", "Chat about the dead mouse"])
  usual = tab.texts(css("#lane-maid text"))
  send(tab, "Pia", "Stables")
  expect tab.count(css(".away")) > 0 and tab.texts(css("#lane-maid text")) != usual
  expect who_explains(tab, "poison") == "Pia, Roux and Sabato can explain it."

  tab.click("Take back")
  expect tab.texts(here_and_now) == ["11:04", "Kitchen"]
  expect who_explains(tab, "poison") == "Pia and Roux can explain it."
  expect tab.count(css(".away, .away-key")) == 0 and tab.texts(css("#lane-maid text")) == usual

  send(tab, "Pia", "Laundry")
  steps.follow_pia_and_win(tab)
  expect tab.texts(in_inquiry) == new_best
  expect tab.texts(css("dialog .errand"))
    == ["At 11:04 you sent Pia the maid on an errand to the Laundry. Nobody thinks anything of it."]
  expect_nothing_to_take_back(tab)
}

test "the inquiry knows nothing of a deed that was taken back" {
  tab = open_as_insider()
  click_each(tab, ["Kitchen", "Wine Cellar", "Wait", "Take the tunnel"])
  expect tab.texts(here_and_now) == ["11:08", "Stables"]
  expect tab.texts(css(".news .warning"))
    == ["Nobody saw you, but nobody could explain it to an inquiry."]

  click_each(tab, ["Take back", "Take back", "Take back"])
  expect tab.texts(here_and_now) == ["11:02", "Kitchen"] and tab.count(css(".warning")) == 0
  tab.click("Chat about the dead mouse")
  send(tab, "Pia", "Laundry")
  steps.follow_pia_and_win(tab)
  expect tab.texts(in_inquiry) == new_best
  expect tab.has_text(css("dialog"), "bookcase") and not tab.has_text(css("dialog"), "tunnel")
}

test "a warning that's taken back was never given" {
  tab = open_as_insider()
  steps.warn_of_poison(tab)
  expect tab.texts(here_and_now) == ["11:18", "Duke’s Study"]
  expect tab.texts(css("#secret-poison .stamp")) == ["Warned"]

  tab.click("Take back")
  expect tab.texts(here_and_now) == ["11:16", "Duke’s Study"] and tab.count(css(".stamp")) == 0
  expect tab.is_enabled("Warn him of the poison")
  tab.click("Wait for the bell")
  expect tab.has_text(css("dialog"), "The cry goes round the palace: poison!")
  expect_nothing_to_take_back(tab)
}

test "a long walk goes back a step at a time, in every tab and after a reload" {
  tab = open_as_insider()
  second = open_tab("/")
  tab.click("Go to the Laundry")
  wait(2s)
  expect tab.texts(here_and_now) == ["11:06", "Laundry"]

  tab.click("Take back")
  for it in [tab, second] { expect it.texts(here_and_now) == ["11:04", "Back Stairs"] }
  tab.reload()
  expect tab.texts(here_and_now) == ["11:04", "Back Stairs"]
  second.click("Take back")
  for it in [tab, second] { expect it.texts(here_and_now) == ["11:02", "Kitchen"] }
}

test "a retraced move can be taken back" {
  tab = open_as_insider()
  click_each(tab, ["Kitchen", "Chat about the dead mouse", "Back Stairs", "Wait for the bell"])
  click_each(tab, ["Retrace to 11:04, Kitchen", "Take back"])
  expect tab.texts(here_and_now) == ["11:02", "Kitchen"] and tab.is_visible("Loop 5")
  expect who_explains(tab, "poison") == nobody
}

test "a press also stops a walk, cancels an errand, and brings the plan back to the present" {
  is_by_key = each(true, false)
  (start, sign) = each(
    ("Go to the Chapel", ".here"),
    ("Send Pia on an errand", ".dispatch"),
    ("Time to look at", ".banner"),
  )
  tab = open_as_insider()
  click_each(tab, ["Kitchen", "Wait"])
  if start == "Time to look at" { tab.type(start, "20") } else { tab.click(start) }
  expect tab.count(css(sign)) == 1

  if is_by_key { tab.press("z") } else { tab.click("Take back") }
  wait(3s)
  expect tab.texts(here_and_now)
    == [if start == "Go to the Chapel" { "11:04" } else { "11:02" }, "Kitchen"]
  expect tab.count(css(".dispatch, .banner")) == 0
}

test "with nothing to take back, Z leaves an errand and the plan as they are" {
  tab = open_as_insider()
  tab.type("Time to look at", "20")
  expect_nothing_to_take_back(tab)
  expect tab.count(css(".banner")) == 1
  steps.propose(tab, "Tam", "Chapel")
  expect_nothing_to_take_back(tab)
  expect tab.count(css(".route")) == 1
}

test "the keys still work once the list or the button that had the focus has gone" {
  tab = open_as_insider()
  click_each(tab, ["Kitchen", "Wait", "Send Pia on an errand"])
  expect tab.is_focused("Where should Pia go?")
  tab.press("ctrl+z")
  expect tab.texts(here_and_now) == ["11:04", "Kitchen"]
  tab.press("z")
  expect tab.texts(here_and_now) == ["11:02", "Kitchen"]
  for key in ["x", "z"] { tab.press(key) }
  tab.press_in("Take back", "enter")
  expect tab.is_disabled("Take back")
  tab.press("d")
  expect tab.texts(here_and_now) == ["11:02", "Guardroom"]
}

test "the notebook keeps what a move taught you, through a reload and a bell" {
  tab = steps.open_muted()
  click_each(tab, ["Ask Tam’s plans", "Guardroom", "Force the Captain’s locker"])
  click_each(tab, ["Take back", "Take back", "Take back"])
  tab.reload()
  expect tab.texts(here_and_now) == ["11:00", "Courtyard"] and tab.is_visible("Loop 1")
  expect tab.texts(css(".secret h3")) == ["The watchword"]
  expect tab.texts(css(".nameplate:not(.unvisited) .long")) == ["Courtyard", "Guardroom"]
  expect tab.count(css("#lane-page .spot")) == 30
  steps.sleep_through(tab)
  expect tab.texts(css(".secret h3")) == ["The watchword", "The poisoned cup"]
}

test "a long wait goes back two minutes at a time, in a save from before taking back" {
  text = `{"bells":1,"remembered":{"facts":["poison"],"leads":[],"rooms":[],"sightings":[],`
    + `"best_time":22},"moves":[{"walk":"kitchen"},{"consult":"mouse"}]}`
  tab = open_tab("/")
  steps.load_text(tab, text)
  tab.type("Time to look at", "4")
  click_each(tab, ["Wait until then", "Take back"])
  expect tab.texts(here_and_now) == ["11:06", "Kitchen"]
  click_each(tab, ["Take back", "Take back"])
  expect tab.texts(here_and_now) == ["11:02", "Kitchen"] and who_explains(tab, "poison") == nobody
  expect tab.texts(css(".journal .best")) == ["Your best time is 11:44."]
}
