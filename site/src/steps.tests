// Steps that the page tests share.
import test_tabs { BrowserTab, open_tab }
import ./rules/game { Game }
import ./rules/save
import ./rules/solutions

pub fn click_each(tab: BrowserTab, labels: [Str]) {
  for label in labels { tab.click(label) }
}

// Sound needs a real browser, which is much slower than the simulated one.
pub fn open_muted() -> BrowserTab {
  tab = open_tab("/")
  tab.click("Mute the bell")
  tab
}

// Comes back to a game that was saved earlier.
pub fn load(tab: BrowserTab, game: Game) {
  tab.store(:local, "how-did-you-know-that", save.text_of(game))
  tab.reload()
}

pub fn open_with_secrets() -> BrowserTab {
  tab = open_muted()
  load(tab, solutions.knowing_all())
  tab
}

// For someone who has every secret, every room and everyone's plans.
pub fn open_as_insider() -> BrowserTab {
  tab = open_muted()
  load(tab, solutions.insider())
  tab
}

pub fn propose(tab: BrowserTab, servant: Str, room: Str) {
  tab.click("Send {servant} on an errand")
  tab.type("Where should {servant} go?", room)
}

pub fn send(tab: BrowserTab, servant: Str, room: Str) {
  propose(tab, servant, room)
  tab.click("Send {servant}")
}

pub fn sleep_through(tab: BrowserTab) { click_each(tab, ["Wait for the bell", "Wake at eleven"]) }

// The start of a second hour, for someone who knows the watchword and about the poison.
pub fn open_second_loop() -> BrowserTab {
  tab = open_muted()
  click_each(tab, ["Guardroom", "Force the Captain’s locker"])
  sleep_through(tab)
  tab
}

// Reads the menu, and gives the watchword at 11:10, before the maid has come up.
pub fn slip_at_the_door(tab: BrowserTab) {
  click_each(tab, [
    "Kitchen",
    "Read the breakfast menu",
    "Back Stairs",
    "Long Gallery",
    "Antechamber",
    "Give the watchword",
  ])
}

// Reads the menu after the maid has left, is challenged at 11:18, and has the cook's note at 11:28.
pub fn wait_for_the_cooks_note(tab: BrowserTab) {
  click_each(tab, ["Kitchen", "Wait", "Wait", "Wait", "Wait", "Read the breakfast menu"])
  click_each(tab, ["Back Stairs", "Long Gallery", "Antechamber", "Give the watchword"])
  click_each(tab, ["I was reading the breakfast menu", "Send for Roux"])
}

pub fn warn_of_poison(tab: BrowserTab) {
  click_each(tab, [
    "Kitchen",
    "Read the breakfast menu",
    "Chat about the dead mouse",
    "Back Stairs",
  ])
  click_each(tab, [
    "Long Gallery",
    "Antechamber",
    "Wait",
    "Give the watchword",
    "Warn him of the poison",
  ])
}

pub fn warn_of_chandelier(tab: BrowserTab) {
  click_each(tab, [
    "Throne Room",
    "Chat about Pia’s dusting",
    "Duke’s Study",
    "Warn him of the chandelier",
  ])
}

// The start of a fourth hour, for someone who knows every secret but the bookcase.
pub fn open_fourth_loop() -> BrowserTab {
  tab = open_second_loop()
  warn_of_poison(tab)
  click_each(tab, [
    "Antechamber", "Hall of Mirrors", "Orangery", "Hedge Maze", "Cloister", "Chapel",
  ])
  tab.click("Pick the lock of the vestry chest")
  sleep_through(tab)
  warn_of_poison(tab)
  warn_of_chandelier(tab)
  sleep_through(tab)
  tab
}

pub fn win_by_the_tunnel(tab: BrowserTab) {
  click_each(tab, ["Chat about Tam’s boots", "Kitchen", "Read the breakfast menu"])
  click_each(tab, [
    "Chat about the dead mouse",
    "Wine Cellar",
    "Take the tunnel",
    "Read the stable slate",
  ])
  click_each(tab, [
    "Hedge Maze", "Orangery", "Hall of Mirrors", "Antechamber", "Give the watchword",
  ])
  click_each(tab, [
    "Chat about Pia’s dusting",
    "Warn him of the poison",
    "Warn him of the chandelier",
  ])
  for _ in 0..6 { tab.click("Wait") }
  tab.click("Denounce the Count")
}

pub fn send_pia_to_the_laundry(tab: BrowserTab) {
  click_each(tab, ["Kitchen", "Chat about the dead mouse"])
  send(tab, "Pia", "Laundry")
}

pub fn win_by_an_errand(tab: BrowserTab) {
  send_pia_to_the_laundry(tab)
  follow_pia_and_win(tab)
}

pub fn follow_pia_and_win(tab: BrowserTab) {
  click_each(tab, [
    "Back Stairs",
    "Laundry",
    "Read the laundry list",
    "Back Stairs",
    "Long Gallery",
  ])
  click_each(tab, ["Read the joiner’s bill", "Library", "Go through the bookcase"])
  click_each(tab, ["Warn him of the poison", "Chat about Pia’s dusting"])
  click_each(tab, ["Warn him of the chandelier", "Denounce the Count"])
}
