// Steps that the page tests share, and the parts of the page that many of them read.
import test_tabs { BrowserTab, css, open_tab }
import ./rules/game { Game }
import ./rules/save
import ./rules/solutions

// This is spelled out apart from the page's own, so that the tests fail if that one changes.
const save_key = "how-did-you-know-that"

pub const here_and_now = css(".clock time, .scene h2")
pub const in_inquiry = css("dialog .verdict strong, dialog .best")

pub fn click_each(tab: BrowserTab, labels: [Str]) {
  for label in labels { tab.click(label) }
}

// Sound needs a real browser, which is much slower than the simulated one.
pub fn open_muted() -> BrowserTab {
  tab = open_tab("/")
  tab.click("Mute the bell")
  tab
}

pub fn stored_text(tab: BrowserTab) -> Text? { tab.stored(:local, save_key) }

// The text of a save that couldn't be read, once the page has set it aside.
pub fn unread_text(tab: BrowserTab) -> Text? { tab.stored(:local, "{save_key}.unread") }

// Writes or clears the save, as another tab would. A tab that's frozen doesn't hear of it.
pub fn store_text(tab: BrowserTab, text: Str?, is_heard: Bool = true) {
  tab.store(:local, save_key, text, is_heard: is_heard)
}

// Comes back to a game that was saved earlier.
pub fn load(tab: BrowserTab, game: Game) { load_text(tab, save.text_of(game)) }

pub fn load_text(tab: BrowserTab, text: Str) {
  store_text(tab, text)
  tab.reload()
}

pub fn open_with_secrets() -> BrowserTab {
  tab = open_muted()
  load(tab, solutions.knowing_only_secrets())
  tab
}

// For someone who has every secret, every room and everyone's plans.
pub fn open_as_insider() -> BrowserTab {
  tab = open_muted()
  load(tab, solutions.insider())
  tab
}

pub fn propose(tab: BrowserTab, servant: Str, room: Str) {
  tab.click("Send {servant} on an errand")
  tab.type("Where should {servant} go?", room)
}

pub fn send(tab: BrowserTab, servant: Str, room: Str) {
  propose(tab, servant, room)
  tab.click("Send {servant}")
}

pub fn sleep_through(tab: BrowserTab) { click_each(tab, ["Wait for the bell", "Wake at eleven"]) }

pub fn start_over(tab: BrowserTab) { click_each(tab, ["How to play", "Start over", "Burn it"]) }

// The start of a second hour, for someone who knows the watchword and about the poison.
pub fn open_second_loop() -> BrowserTab {
  tab = open_muted()
  click_each(tab, ["Guardroom", "Force the Captain’s locker"])
  sleep_through(tab)
  tab
}

// Reads the menu, and gives the watchword at 11:10, before the maid has come up.
pub fn slip_at_the_door(tab: BrowserTab) {
  click_each(tab, [
    "Kitchen",
    "Read the breakfast menu",
    "Back Stairs",
    "Long Gallery",
    "Antechamber",
    "Give the watchword",
  ])
}

// Reads the menu after the maid has left, is challenged at 11:18, and has the cook's note at 11:28.
pub fn wait_for_the_cooks_note(tab: BrowserTab) {
  click_each(tab, ["Kitchen", "Wait", "Wait", "Wait", "Wait", "Read the breakfast menu"])
  click_each(tab, ["Back Stairs", "Long Gallery", "Antechamber", "Give the watchword"])
  click_each(tab, ["I was reading the breakfast menu", "Send for Roux"])
}

pub fn warn_of_poison(tab: BrowserTab) {
  click_each(tab, [
    "Kitchen",
    "Read the breakfast menu",
    "Chat about the dead mouse",
    "Back Stairs",
  ])
  click_each(tab, [
    "Long Gallery",
    "Antechamber",
    "Wait",
    "Give the watchword",
    "Warn him of the poison",
  ])
}

pub fn warn_of_chandelier(tab: BrowserTab) {
  click_each(tab, [
    "Throne Room",
    "Chat about Pia’s dusting",
    "Duke’s Study",
    "Warn him of the chandelier",
  ])
}

// The start of a fourth hour, for someone who knows every secret but the bookcase.
pub fn open_fourth_loop() -> BrowserTab {
  tab = open_second_loop()
  warn_of_poison(tab)
  click_each(tab, [
    "Antechamber", "Hall of Mirrors", "Orangery", "Hedge Maze", "Cloister", "Chapel",
  ])
  tab.click("Pick the lock of the vestry chest")
  sleep_through(tab)
  warn_of_poison(tab)
  warn_of_chandelier(tab)
  sleep_through(tab)
  tab
}

// Arranges a story for everything but the chandelier, and reaches the Orangery at 11:18.
pub fn tunnel_to_the_orangery(tab: BrowserTab) {
  click_each(tab, ["Chat about Tam’s boots", "Kitchen", "Read the breakfast menu"])
  click_each(tab, ["Chat about the dead mouse", "Wine Cellar", "Take the tunnel"])
  click_each(tab, ["Read the stable slate", "Hedge Maze", "Orangery"])
}

// Goes on from the Orangery, and leaves only the Count to denounce.
pub fn go_in_and_warn_twice(tab: BrowserTab) {
  click_each(tab, ["Hall of Mirrors", "Antechamber", "Give the watchword"])
  click_each(tab, ["Chat about Pia’s dusting", "Warn him of the poison"])
  tab.click("Warn him of the chandelier")
}

// The Duke hears of the slate only at 11:42, from Lady Vesper.
pub fn win_by_the_tunnel(tab: BrowserTab) {
  tunnel_to_the_orangery(tab)
  go_in_and_warn_twice(tab)
  for _ in 0..6 { tab.click("Wait") }
  tab.click("Denounce the Count")
}

pub fn send_pia_to_the_laundry(tab: BrowserTab) {
  click_each(tab, ["Kitchen", "Chat about the dead mouse"])
  send(tab, "Pia", "Laundry")
}

pub fn win_by_an_errand(tab: BrowserTab) {
  send_pia_to_the_laundry(tab)
  follow_pia_and_win(tab)
}

pub fn follow_pia_and_win(tab: BrowserTab) {
  click_each(tab, [
    "Back Stairs",
    "Laundry",
    "Read the laundry list",
    "Back Stairs",
    "Long Gallery",
  ])
  click_each(tab, ["Read the joiner’s bill", "Library", "Go through the bookcase"])
  click_each(tab, ["Warn him of the poison", "Chat about Pia’s dusting"])
  click_each(tab, ["Warn him of the chandelier", "Denounce the Count"])
}
