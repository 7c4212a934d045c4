import test_tabs { css, open_tab }
import ../steps

with test_tabs

test "a notice says what it says, and who saw you read it" {
  tab = open_tab("/")
  tab.click("Kitchen")
  expect tab.texts(css(".company strong")) == ["Pia the maid", "Madame Roux"]
  expect tab.texts(css(".choice strong"))
    == ["Read the breakfast menu", "Chat about the dead mouse"]
  tab.click("Read the breakfast menu")
  expect tab.texts(css(".news small")) == [
    "Seen by Pia the maid and Madame Roux. You don’t yet know anything that this would explain.",
  ]

  tab.click("Wait")
  expect tab.texts(css(".gossip")) == ["Pia tells Sabato that you were reading the breakfast menu."]
  expect tab.count(css(".news blockquote")) == 0
}

test "the locker can be forced once, and not while the page is there" {
  tab = open_tab("/")
  tab.click("Guardroom")
  for _ in 0..12 { tab.click("Wait") }
  expect tab.is_disabled("Force the Captain’s locker")
  expect tab.is_visible("Not in front of Tam the page")
  for _ in 0..4 { tab.click("Wait") }
  tab.click("Force the Captain’s locker")
  expect tab.has_text(css(".news"), "MARMALADE")
  expect tab.texts(css(".choice strong")) == ["Read the standing orders"]
}

test "the exits point the right way, and a hidden way warns of its far end" {
  tab = steps.open_fourth_loop()
  expect tab.texts(css(".scene footer .row:first-child button"))
    == ["↑ Great Hall", "← Kitchen", "→ Guardroom"]
  steps.click_each(tab, ["Kitchen", "Wine Cellar"])
  expect tab.texts(css(".miracle small")) == ["In front of Count Sabato and anyone in the Stables"]
}
