import test_tabs { css, open_tab, wait }
import ../rules/game { Game }
import ../rules/notebook { Notebook }
import ../rules/solutions {
  early_at_the_door, first_warning, kitchen_to_study, played, read_the_menu, stop_before, veteran,
  waits,
}
import ../steps

with test_tabs

test "a notice says what it says, and who saw you read it" {
  tab = open_tab("/")
  tab.click("Kitchen")
  expect tab.texts(css(".company strong")) == ["Pia the maid", "Madame Roux"]
  expect tab.texts(css(".choice strong"))
    == ["Read the breakfast menu", "Chat about the dead mouse"]
  tab.click("Read the breakfast menu")
  expect tab.texts(css(".news small")) == [
    "Seen by Pia the maid and Madame Roux. You don’t yet know anything that this would explain.",
  ]

  tab.click("Wait")
  expect tab.texts(css(".gossip")) == ["Pia tells Sabato that you were reading the breakfast menu."]
  expect tab.count(css(".news blockquote")) == 0
}

test "the locker can be forced once, and not while the page is there" {
  tab = open_tab("/")
  tab.click("Guardroom")
  for _ in 0..12 { tab.click("Wait") }
  expect tab.is_disabled("Force the Captain’s locker")
  expect tab.is_visible("Not in front of Tam the page")
  for _ in 0..4 { tab.click("Wait") }
  tab.click("Force the Captain’s locker")
  expect tab.has_text(css(".news"), "MARMALADE")
  expect tab.texts(css(".choice strong")) == ["Read the standing orders"]
}

test "what you find by prying is the secret that goes in the notebook" {
  (room, prying, word) = each(
    ("Guardroom", "Force the Captain’s locker", "watchword"),
    ("Chapel", "Pick the lock of the vestry chest", "tunnel"),
    ("Clock Tower", "Turn the telescope on the palace", "bookcase"),
  )
  tab = steps.open_muted()
  steps.load(tab, played(Game(remembered: Notebook { rooms: Set.of(Room.all) }), waits(1)))
  tab.click("Go to the {room}")
  wait(2s)
  tab.click(prying)
  expect tab.has_text(css(".news blockquote p"), word)
  expect tab.count(css(".secret")) == 1 and tab.has_text(css(".secret h3"), word)
}

test "the exits point the right way, and a hidden way warns of its far end" {
  tab = steps.open_fourth_loop()
  expect tab.texts(css(".scene footer .row:first-child button"))
    == ["↑ Great Hall", "← Kitchen", "→ Guardroom"]
  steps.click_each(tab, ["Kitchen", "Wine Cellar"])
  expect tab.texts(css(".miracle small")) == ["In front of Count Sabato and anyone in the Stables"]
}

// The Count is in the Kitchen only at 11:06, so he's gone by the time that you've read the menu.
test "you're told who is watching before you act, and who saw it afterward" {
  tab = steps.open_muted()
  steps.load(tab, played(veteran(), [Move.walk(:kitchen)] + waits(2)))
  watchers = "Pia the maid, Madame Roux and Count Sabato"
  expect tab.texts(css(".choice small")) == List.filled(2, "In front of {watchers}")
  steps.click_each(tab, ["Read the breakfast menu", "This hour"])
  expect tab.texts(css(".news small"))
    == ["Seen by {watchers}. This could explain your knowing about the watchword."]
  expect tab.texts(css(".diary span"))[1] == "Reading the breakfast menu. In front of {watchers}."

  steps.load(tab, played(veteran(), stop_before(first_warning, :use(:poison))))
  [bookcase, poison, chandelier, traitor] =
    tab.texts(css(".miracle small")) else panic("four secrets can be used here")
  expect bookcase == "In front of Duke Ottavio, Pia the maid and anyone in the Library"
  for warning in [poison, chandelier, traitor] {
    expect warning == "In front of Duke Ottavio and Pia the maid"
  }
}

test "a hidden way's report counts whoever was at the far end" {
  tab = steps.open_muted()
  steps.load(tab, played(veteran(), stop_before(solutions.by_the_tunnel(), :use(:tunnel))))
  tab.click("Take the tunnel")
  expect tab.texts(css(".news small")) == ["Tam the page can explain it."]

  steps.load(tab, played(veteran(), [:walk(:kitchen), :walk(:cellar), :wait]))
  tab.click("Take the tunnel")
  expect tab.texts(css(".news small"))
    == ["Nobody saw you, but nobody could explain it to an inquiry."]
}

test "you overhear gossip only in your own room" {
  stays_behind = each(true, false)
  tab = steps.open_muted()
  steps.load(tab, played(veteran(), early_at_the_door))
  tab.click(if stays_behind { "Wait" } else { "Hall of Mirrors" })
  expect tab.texts(css(".gossip"))
    == if stays_behind {
      [
        "Pia tells Brandt that you were reading the breakfast menu.",
        "Pia tells Brandt that you were chatting about the dead mouse.",
      ]
    } else {
      List<Text>()
    }
}

test "a note that's read in your room isn't taken for gossip" {
  tab = steps.open_muted()
  after_the_maid = waits(3) + [Move.consult(:mouse)]
  steps.load(tab, played(veteran(), read_the_menu + after_the_maid + kitchen_to_study))
  tab.click("Warn him of the poison")
  steps.click_each(tab, ["I was chatting about the dead mouse", "Send for Roux"])
  expect tab.has_text(css("#secret-poison .holders"), "Ottavio")
  expect tab.texts(css(".company strong")).has("Duke Ottavio")
  expect tab.count(css(".gossip")) == 0
}

test "Tab doesn't put the focus on a choice that's hidden behind the exits" {
  tab = steps.open_muted()
  tab.resize(1280, 720)
  steps.load(tab, played(veteran(), solutions.to_a_crowded_study()))
  tab.press_in("Denounce the Count", "tab")
  chat = "Chat about Lady Vesper’s youth"
  expect tab.is_focused(chat)
  expect not tab.bounding_box(chat).overlaps(tab.bounding_box(css(".scene footer")))
}
