import test_tabs { BrowserTab, css }
import ../rules/game { Move }
import ../rules/solutions { played, veteran, waits }
import ../steps { click_each, open_fourth_loop }

with test_tabs

test "the inquiry gives every miracle of a spotless hour its explanation" {
  tab = open_fourth_loop()
  steps.win_by_the_tunnel(tab)
  expect tab.texts(css("dialog h3")) == [
    "11:10, Wine Cellar: you opened the tunnel",
    "11:22, Antechamber: you gave the watchword",
    "11:26, Duke’s Study: you said that the wine was poisoned",
    "11:28, Duke’s Study: you said that the chandelier would fall",
    "11:42, Duke’s Study: you called the Count a traitor",
  ]
  expect tab.texts(css("dialog .provenance")) == [
    "Tam saw you chatting about Tam’s boots at 11:00.",
    "Pia saw you reading the breakfast menu at 11:04. Pia told Brandt at 11:14.",
    "Pia saw you chatting about the dead mouse at 11:06. Pia told Ottavio at 11:16.",
    "Ottavio saw you chatting about Pia’s dusting at 11:24.",
    "Tam saw you reading the stable slate at 11:12. Tam told Vesper at 11:16. Vesper told Ottavio at 11:42.",
  ]
  expect tab.texts(css(".excuse")) == [
    "“Straw on one boot and claret on the other. I put my feet together.”",
    "“It’s always whatever His Grace had for breakfast.”",
    "“The mouse had the same wine, and a smaller glass.”",
    "“Rope doesn’t shed. Not unless it’s encouraged.”",
    "“He ordered the mourning plumes rather early.”",
  ]
  expect tab.texts(css(".chain span")) == ["11:14", "11:16", "11:16", "11:42"]
  expect tab.texts(css("dialog summary"))
    == ["Also satisfied: Pia the maid", "Also satisfied: Lady Vesper and Count Sabato"]
  expect tab.is_visible("Above suspicion") and tab.has_text(css(".verdict"), "took you 4 loops")

  tab.click("Live it once more")
  expect tab.texts(css(".clock time")) == ["11:00"] and tab.count(css(".secret")) == 5
}

test "a win that needed a witness is noted as one" {
  tab = open_fourth_loop()
  steps.warn_of_poison(tab)
  steps.warn_of_chandelier(tab)
  expect tab.count(css(".stamp")) == 2
  click_each(tab, [
    "Antechamber",
    "Long Gallery",
    "Back Stairs",
    "Laundry",
    "Read the laundry list",
  ])
  click_each(tab, [
    "Back Stairs", "Long Gallery", "Antechamber", "Give the watchword", "Throne Room",
  ])
  click_each(tab, ["Denounce the Count", "I was reading the laundry list", "Send for Pia"])
  expect tab.texts(css("dialog .provenance")).last()
    == "Pia saw you reading the laundry list at 11:34. Pia sent a note to Ottavio at 11:56."
  expect tab.texts(css(".verdict strong")) == ["Cleared, with a note on file"]
  expect tab.has_text(css(".verdict"), "you were questioned once.")
}

test "the verdict counts every challenge, and such a win sets no best time" {
  tab = steps.open_as_insider()
  click_each(tab, ["Kitchen", "Read the breakfast menu", "Chat about the dead mouse"])
  click_each(tab, ["Back Stairs", "Long Gallery", "Antechamber", "Give the watchword"])
  click_each(tab, ["I was reading the breakfast menu", "Send for Roux"])
  expect tab.texts(css(".clock time")) == ["11:22"]

  click_each(tab, ["Warn him of the poison", "Chat about Pia’s dusting"])
  click_each(tab, ["Warn him of the chandelier", "Antechamber", "Long Gallery", "Back Stairs"])
  click_each(tab, ["Laundry", "Read the laundry list", "Back Stairs", "Long Gallery"])
  click_each(tab, ["Antechamber", "Give the watchword", "Throne Room", "Denounce the Count"])
  click_each(tab, ["I was reading the laundry list", "Send for Pia"])
  expect tab.texts(css(".clock time")) == ["11:58"]
  expect tab.texts(css(".verdict strong")) == ["Cleared, with a note on file"]
  expect tab.has_text(css(".verdict"), "you were questioned 2 times")
  expect tab.count(css(".best")) == 0
}

test "the inquiry has nothing to quote for an unseen deed with no story" {
  tab = steps.open_muted()
  steps.load(tab, played(veteran(), solutions.with_the_file_open()))
  expect tab.texts(css("dialog h3"))[0] == "11:06, Wine Cellar: you opened the tunnel"
  expect tab.texts(css("dialog .provenance"))[0]
    == "Nobody saw it, and nobody had a story for it at the time."
  expect tab.texts(css("dialog h3"))[1] == "11:46, Library: you opened the bookcase"
  expect tab.texts(css("dialog .provenance"))[1]
    == "Anselm saw you chatting about Father Anselm’s cough at 11:20."
}

// At 11:06 the Count has left the Wine Cellar, and Tam hasn't reached the Stables.
fn take_the_tunnel_unseen(tab: BrowserTab) {
  click_each(tab, ["Kitchen", "Chat about the dead mouse", "Wine Cellar", "Take the tunnel"])
}

fn give_all_warnings(tab: BrowserTab) {
  click_each(tab, ["Warn him of the poison", "Warn him of the chandelier", "Denounce the Count"])
}

test "an unseen deed with no story keeps the file open, and one that's arranged later is no help" {
  afterward = each("Wait", "Chat about Tam’s boots")
  tab = steps.open_with_secrets()
  take_the_tunnel_unseen(tab)
  expect tab.count(css("dialog")) == 0
  warning = tab.texts(css(".news small"))

  click_each(tab, ["Wait", afterward, "Read the stable slate", "Wait", "Hedge Maze", "Orangery"])
  click_each(tab, ["Hall of Mirrors", "Antechamber", "Chat about Father Anselm’s cough"])
  click_each(tab, ["Wait", "Wait", "Wait", "Hall of Mirrors", "Read the steward’s notice"])
  click_each(tab, ["Antechamber", "Long Gallery", "Library", "Go through the bookcase"])
  tab.click("Throne Room")
  give_all_warnings(tab)
  expect tab.is_visible("The Duke lives")
  expect tab.texts(css(".verdict strong")) == ["The file stays open"]
  expect tab.has_text(
    css(".verdict"),
    "Nobody can explain how you knew about the tunnel at 11:06 in the Wine Cellar. It can be done better",
  )
  expect warning == ["Nobody saw you, but nobody could explain it to an inquiry."]
}

test "an unexplained deed keeps the file open even if you were also challenged" {
  tab = steps.open_with_secrets()
  take_the_tunnel_unseen(tab)
  click_each(tab, ["Read the stable slate", "Hedge Maze", "Orangery", "Hall of Mirrors"])
  click_each(tab, ["Antechamber", "Wait", "Wait", "Wait", "Chat about Father Anselm’s cough"])
  click_each(tab, ["Wait", "Chat about Pia’s dusting", "Long Gallery", "Library"])
  click_each(tab, ["Go through the bookcase", "I was chatting about Father Anselm’s cough"])
  tab.click("Send for Brandt")
  expect tab.texts(css(".clock time")) == ["11:44"]
  tab.click("Throne Room")
  give_all_warnings(tab)
  expect tab.texts(css(".verdict strong")) == ["The file stays open"]
}

test "for an unseen deed, the inquiry quotes the earliest story that anyone had" {
  tab = steps.open_with_secrets()
  click_each(tab, ["Chat about Tam’s boots", "Kitchen", "Read the breakfast menu"])
  click_each(tab, ["Chat about the dead mouse", "Wine Cellar", "Take the tunnel"])
  tab.click("Read the stable slate")
  for _ in 0..2 {
    tab.click("Take the tunnel")
    expect tab.texts(css(".news small")) == ["Nobody saw you."]
  }

  click_each(tab, ["Hedge Maze", "Orangery", "Hall of Mirrors", "Antechamber", "Wait"])
  click_each(tab, ["Chat about Pia’s dusting", "Give the watchword", "Warn him of the poison"])
  click_each(tab, ["Throne Room", "Wait", "Wait", "Wait", "Wait", "Warn him of the chandelier"])
  tab.click("Denounce the Count")
  expect tab.texts(css(".verdict strong")) == ["Above suspicion"]
  expect tab.texts(css("dialog h3"))[1..3]
    == ["11:14, Stables: you opened the tunnel", "11:16, Wine Cellar: you opened the tunnel"]
  expect tab.texts(css("dialog .provenance"))[1..3]
    == List.filled(2, "Tam saw you chatting about Tam’s boots at 11:00.")
}

test "the verdict names each unexplained deed, and no other" {
  // By 11:14 Tam has left the Stables, and nobody has heard of his boots.
  to_and_fro = [Move.walk(:kitchen), :walk(:cellar), :wait, :use(:tunnel), :consult(:slate)]
    + waits(2)
    + [Move.use(:tunnel), :walk(:kitchen), :consult(:mouse), :consult(:menu)]
  upstairs: List<Move> = [
    :walk(:back_stairs), :walk(:gallery), :walk(:antechamber), :consult(:dusting), :use(:watchword),
    :plead(:cite(:menu, :cook)), :wait, :use(:traitor), :walk(:throne_room), :use(:chandelier),
    :use(:poison), :plead(:cite(:mouse, :cook)),
  ]
  tab = steps.open_muted()
  steps.load(tab, played(veteran(), to_and_fro + upstairs))
  expect tab.has_text(
    css(".verdict"),
    "knew about the tunnel at 11:06 in the Wine Cellar or the tunnel at 11:14 in the Stables. It can",
  )
}
