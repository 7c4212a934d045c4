// Steps that the page tests share.
import test_tabs { BrowserTab, open_tab }

pub fn click_each(tab: BrowserTab, labels: [Str]) {
  for label in labels { tab.click(label) }
}

pub fn sleep_through(tab: BrowserTab) { click_each(tab, ["Wait for the bell", "Wake at eleven"]) }

// The start of a second hour, for someone who knows the watchword and about the poison.
pub fn open_second_loop() -> BrowserTab {
  tab = open_tab("/")
  click_each(tab, ["Guardroom", "Force the Captain’s locker"])
  sleep_through(tab)
  tab
}

// Reads the menu, and gives the watchword at 11:10, before the maid has come up.
pub fn slip_at_the_door(tab: BrowserTab) {
  click_each(tab, [
    "Kitchen",
    "Read the breakfast menu",
    "Back Stairs",
    "Long Gallery",
    "Antechamber",
    "Give the watchword",
  ])
}
