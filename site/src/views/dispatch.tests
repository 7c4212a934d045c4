import test_tabs { css, wait }
import ../rules/game { Move }
import ../rules/solutions { insider, played, waits }
import ../steps { click_each, open_as_insider, propose, send, sleep_through, stored_text }

with test_tabs

const time = css(".clock time")

test "the page shows an errand before you confirm it, and cancelling costs nothing" {
  tab = open_as_insider()
  before = stored_text(tab)
  propose(tab, "Tam", "Antechamber")
  expect tab.texts(css(".preview p")) == [
    "Great Hall → Orangery → Hall of Mirrors → Antechamber",
    "Tam arrives at 11:08.",
    "Your notebook says that he’d meet Vesper and Brandt before he’s back on his round.",
  ]
  expect tab.attribute(css(".route polyline"), "points")
    == "481,531 481,381 671,381 671,231 481,231"

  tab.click("Cancel")
  expect tab.texts(time) == ["11:00"] and tab.count(css(".route, .dispatch")) == 0
  expect stored_text(tab) == before

  send(tab, "Tam", "Antechamber")
  expect tab.texts(time) == ["11:02"] and tab.count(css(".route, .dispatch")) == 0
  expect tab.texts(css(".news p, .news small"))
    == ["Tam sets off for the Antechamber.", "Tam arrives at 11:08."]

  tab.click("Kitchen")
  expect not tab.is_visible("Send Pia on an errand")
  expect tab.texts(css(".obstacle")) == ["You’ve already sent this hour’s errand."]
}

test "a newcomer has to ask Tam's plans, and can send him only where they've been" {
  tab = steps.open_muted()
  expect not tab.is_visible("Send Tam on an errand")
  expect tab.texts(css(".obstacle")) == ["To send him on an errand, ask his plans first."]
  click_each(tab, ["Ask Tam’s plans", "Guardroom"])
  sleep_through(tab)

  tab.click("Send Tam on an errand")
  expect tab.texts(css(".dispatch option:not([value=''])")) == ["Guardroom"]
  expect tab.texts(css(".room.open .long")) == ["Guardroom"]
  expect tab.is_disabled("Send Tam")
  click_each(tab, ["Choose the Guardroom", "Send Tam", "Guardroom"])
  for (now, is_watched) in [("11:04", true), ("11:06", true), ("11:08", false)] {
    expect tab.texts(time) == [now] and tab.is_disabled("Force the Captain’s locker") == is_watched
    tab.click("Wait")
  }
}

test "the page says when there's nowhere to send someone" {
  tab = steps.open_muted()
  tab.click("Ask Tam’s plans")
  sleep_through(tab)
  expect tab.texts(css(".obstacle"))
    == ["You can send him only to another room that you’ve been in."]
}

test "a late errand says whether the bell comes first" {
  tab = steps.open_muted()
  steps.load(
    tab,
    played(insider(), [Move.walk(:kitchen), :walk(:back_stairs), :walk(:laundry)] + waits(25)),
  )
  propose(tab, "Pia", "Kitchen")
  expect tab.texts(css(".preview p"))[1..] == [
    "Pia arrives at 12:00.",
    "Your notebook says that she’d meet nobody before she’s back on her round.",
  ]
  tab.click("Choose the Courtyard")
  expect tab.texts(css(".preview p"))[1] == "The bell rings before Pia arrives."
}

test "choosing a servant stops a long walk" {
  tab = open_as_insider()
  click_each(tab, ["Go to the Laundry", "Send Pia on an errand"])
  wait(2s)
  expect tab.texts(time) == ["11:02"] and tab.is_visible("Send Pia")
}

test "an errand can be cancelled and sent by the keyboard alone" {
  tab = open_as_insider()
  tab.press_in("Send Tam on an errand", "enter")
  expect tab.is_focused("Where should Tam go?")
  tab.press("escape")
  expect tab.count(css(".dispatch")) == 0 and tab.is_focused("Send Tam on an errand")

  for key in ["enter", "down", "tab", "enter"] { tab.press(key) }
  expect tab.texts(css(".news p")) == ["Tam sets off for the Antechamber."]
  expect tab.is_focused("This room")
}

test "on a phone, the way and the button that confirms it are in view together" {
  tab = open_as_insider()
  tab.resize(360, 640)
  tab.click("Kitchen")
  tab.tap("Send Pia on an errand")
  tab.tap("Choose the Chapel")
  (top, bottom) = (tab.bounding_box(css(".masthead")), tab.bounding_box(css(".time-bar")))
  for box in tab.bounding_boxes(css(".route, .dispatch")) {
    expect box.y >= top.y + top.height and box.y + box.height <= bottom.y
  }

  expect not tab.overflows_horizontally(css("html"))
  tab.tap("Send Pia")
  expect tab.texts(css(".news p")) == ["Pia sets off for the Chapel."]
}
