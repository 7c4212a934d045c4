// Whole hours with an errand in them, played on the page.
import test_tabs { BrowserTab, css, role }
import ./rules/clock
import ./steps { click_each, here_and_now, open_as_insider, send }

with test_tabs

test "the timetable and the plan show where Pia really goes, and mark her turns away" {
  tab = open_as_insider()
  steps.send_pia_to_the_laundry(tab)
  away: List<Text> = [
    "Back Stairs", "Laundry", "Laundry", "Laundry", "Back Stairs", "Long Gallery", "Antechamber",
    "Duke’s Study",
  ]
  for i, room in ["Kitchen"] + away + ["Throne Room"] {
    turn = 2 + i
    is_away = 1 <= i <= away.size
    tip = "{clock.time_of(turn)}, {room}{if is_away { ", away from the usual round" } else { "" }}"
    expect tab.count(css("#lane-maid [data-tip='{tip}']")) == 1

    tab.type("Time to look at", "{turn}")
    expect tab.is_visible(role(:img, "Pia the maid, in the {room}"))
    expect tab.count(css(".token[aria-label^=Pia] .away")) == if is_away { 1 } else { 0 }
  }

  expect tab.count(css("#lane-maid .away")) == 8 and tab.count(css(".timetable .away")) == 8
  expect tab.texts(css(".key li")).has("Away from the usual round")
}

test "the forecasts follow an errand" {
  tab = open_as_insider()
  steps.send_pia_to_the_laundry(tab)
  expect tab.texts(css("#secret-poison .outlook")) == ["Duke Ottavio will have heard by 11:20."]
  tab.click(css(`#lane-count [data-tip="11:10, Laundry"]`))
  expect tab.has_text(
    css(".prediction"),
    "In the Laundry at 11:10, you’d be seen by Pia and Sabato. Word would reach Brandt by 11:18, Ottavio by 11:20",
  )
}

test "an errand wins the hour, and the diary and the inquiry mention it" {
  tab = open_as_insider()
  tab.click("This hour")
  steps.win_by_an_errand(tab)
  expect tab.texts(css(".verdict strong")) == ["Above suspicion"]
  expect tab.texts(css(".clock time")) == ["11:30"]
  expect tab.texts(css("dialog .provenance")).last()
    == "Pia saw you reading the laundry list at 11:10. Pia told Ottavio at 11:20."
  expect tab.texts(css("dialog .errand"))
    == ["At 11:04 you sent Pia the maid on an errand to the Laundry. Nobody thinks anything of it."]
  expect tab.texts(css(".diary time"))[2] == "11:04"
  expect tab.texts(css(".diary span"))[2] == "Sent Pia the maid on an errand to the Laundry."
}

fn send_pia_with_the_menu(tab: BrowserTab, room: Str) {
  click_each(tab, ["Kitchen", "Read the breakfast menu"])
  send(tab, "Pia", room)
  click_each(tab, ["Back Stairs", "Long Gallery", "Antechamber"])
}

test "a servant who's away doesn't tell the Captain, but can still be your witness" {
  tab = open_as_insider()
  send_pia_with_the_menu(tab, "Stables")
  click_each(tab, ["Wait", "Give the watchword"])
  expect tab.texts(css(".accuser small")) == ["Captain Brandt"]
  expect tab.has_text(css(".charge"), "At 11:14, in the Antechamber")

  click_each(tab, ["I was reading the breakfast menu", "Send for Pia"])
  expect tab.texts(here_and_now) == ["11:24", "Duke’s Study"]
  expect tab.texts(css("#secret-watchword .holders"))
    == ["Brandt, Pia, Tam, Roux, Vesper, Anselm and Sabato can explain it."]

  tab.click("Antechamber")
  expect tab.texts(here_and_now) == ["11:26", "Antechamber"]
  expect tab.texts(css(".company strong")).has("Pia the maid")
  expect not tab.is_visible("Chat about Pia’s dusting")
}

test "Pia tells the Captain early, and dusts early, on her way to the Throne Room" {
  tab = open_as_insider()
  send_pia_with_the_menu(tab, "Throne Room")
  expect tab.texts(here_and_now) == ["11:12", "Antechamber"]
  click_each(tab, ["Give the watchword", "Throne Room"])
  expect tab.count(css("dialog")) == 0 and tab.texts(here_and_now) == ["11:16", "Throne Room"]
  expect tab.is_visible("Chat about Pia’s dusting")
}

test "a servant challenges you from the far end of the tunnel, for as long as she's there" {
  waits = each(4, 6)
  tab = open_as_insider()
  tab.click("Kitchen")
  send(tab, "Pia", "Stables")
  tab.click("Wine Cellar")
  for _ in 0..waits { tab.click("Wait") }
  tab.click("Take the tunnel")
  if waits == 4 {
    expect tab.texts(css(".accuser small")) == ["Pia the maid"]
    expect tab.has_text(css(".charge"), "At 11:14, in the Wine Cellar, you opened the tunnel.")
  } else {
    expect tab.count(css("dialog")) == 0 and tab.has_text(css(".news"), "Nobody saw you")
  }
}

test "an errand outlasts a reload, and the bell only if you retrace past it" {
  (moves, waking) = each(
    ("0", "Wake at eleven"),
    ("2", "Retrace to 11:04, Kitchen"),
    ("3", "Retrace to 11:06, Kitchen"),
  )
  tab = open_as_insider()
  usual = tab.texts(css("#lane-maid .stay text"))
  steps.send_pia_to_the_laundry(tab)
  tab.reload()
  expect tab.texts(here_and_now) == ["11:06", "Kitchen"]
  expect tab.is_visible(role(:img, "Pia the maid, in the Back Stairs"))

  tab.click("Wait for the bell")
  tab.type("Moves to repeat", moves)
  tab.click(waking)
  if moves == "3" {
    expect tab.is_visible(role(:img, "Pia the maid, in the Back Stairs"))
    expect tab.count(css("#lane-maid .away")) == 8
    click_each(tab, ["Back Stairs", "Laundry"])
    expect tab.texts(css(".obstacle")) == ["You’ve already sent this hour’s errand."]
  } else {
    expect tab.texts(css("#lane-maid .stay text")) == usual
    expect tab.count(css(`#lane-maid [data-tip="11:08, Kitchen"]`)) == 1
    expect tab.count(css(".away, .away-key")) == 0
    expect tab.is_visible("Send {if moves == "0" { "Tam" } else { "Pia" }} on an errand")
  }
}
