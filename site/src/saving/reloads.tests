// What a reload brings back, from a good save, a damaged one or an old one.
import test_tabs { css, open_tab }
import ../rules/clock
import ../rules/game { Move }
import ../rules/save
import ../rules/solutions { first_warning, played, veteran, waits, watchword_slip }
import ../steps { click_each, here_and_now, open_second_loop, slip_at_the_door, store_text }

with test_tabs

test "a reload keeps the hour, and is no escape from an interrogation" {
  tab = open_second_loop()
  slip_at_the_door(tab)
  tab.reload()
  expect tab.is_visible("How did you know that?")
  click_each(tab, ["I was reading the breakfast menu", "Send for Pia"])
  tab.reload()
  expect tab.texts(css(".clock span")) == ["Loop 2", "40 minutes to the bell"]
  expect tab.texts(css(".scene h2")) == ["Duke’s Study"]
}

test "all that an hour taught outlasts the bell, however it ended and however it's retraced" {
  is_arrested = each(true, false)
  waking = each("Wake at eleven", "Retrace to 11:02, Kitchen")
  can_save = each(true, false)
  tab = open_second_loop()
  tab.set_storage_full(not can_save)
  click_each(tab, ["Kitchen", "Ask Roux’s plans", "Chat about the dead mouse", "Back Stairs"])
  click_each(tab, ["Long Gallery", "Music Room", "Clock Tower", "Turn the telescope on the palace"])
  click_each(tab, ["Music Room", "Long Gallery", "Antechamber"])
  if is_arrested {
    click_each(tab, ["Give the watchword", "A lucky guess", "Sit out the hour"])
  } else {
    tab.click("Wait for the bell")
  }

  tab.type("Moves to repeat", "1")
  tab.click(waking)
  if can_save { tab.reload() }
  expect tab.is_visible("Loop 3")
  expect tab.texts(css(".secret h3")) == ["The watchword", "The bookcase door", "The poisoned cup"]
  expect tab.texts(css("#secret-poison li")) == ["Chat about the dead mouse, with Madame Roux"]
  expect tab.count(css("#secret-watchword li:not(.wanting)")) == if is_arrested { 2 } else { 0 }
  expect tab.texts(css("#lane-cook .stay text")) == ["Kitchen"]
  expect tab.count(css("#lane-cook .spot")) == 30
  expect tab.count(css(".nameplate:not(.unvisited)")) == 8
  expect tab.texts(css(".pencil")) == List.filled(3, "Nobody can explain it in this hour.")
}

test "a damaged save starts a new game, and says so" {
  tab = open_tab("/")
  steps.load_text(tab, `{"moves": 7}`)
  expect tab.has_text(css(".news"), "Your saved game couldn’t be read")
  tab.click("Kitchen")
  expect tab.texts(css(".clock time")) == ["11:02"]
}

test "a save comes back with its secrets, or else the page says so and keeps its text" {
  whole = save.text_of(played(veteran(), first_warning))
  text = each(
    whole,
    "{whole[..whole.size / 2]}",
    whole.replace("wait", "dance"),
    whole.replace("tunnel", "trapdoor"),
    whole.replace(`["maid",0]`, `["maid",31]`),
    whole.replace(`"bells":3`, `"bells":-1`),
  )
  tab = open_tab("/")
  steps.load_text(tab, text)
  is_lost = tab.count(css(".secret")) < 6
  expect is_lost == (text != whole)
  expect tab.has_text(css(".scene"), "couldn’t be read") == is_lost

  tab.click("Wait")
  expect not tab.has_text(css(".scene"), "couldn’t be read")
  if is_lost { expect steps.unread_text(tab) == text }
}

test "a saved hour that's cut short says so, until the next move" {
  tab = steps.open_muted()
  text =
    save.text_with(solutions.knowing_only_secrets(), [:walk(:guardroom), :walk(:chapel), :wait])
  store_text(tab, text)
  for _ in 0..2 {
    tab.reload()
    expect tab.texts(here_and_now) == ["11:02", "Guardroom"]
    expect tab.count(css(".secret")) == 6
    expect tab.has_text(css(".news"), "the hour has gone back to 11:02")
  }

  tab.click("Wait")
  expect not tab.screen().contains("gone back")
  tab.reload()
  expect not tab.screen().contains("gone back") and tab.texts(css(".clock time")) == ["11:04"]
}

// A dialog covers the rest of the page, so the notice has to be in whichever is open.
test "the page says when it has dropped saved moves, and only then, wherever the hour stops" {
  // Each has the presses that keep the notice, and the one that ends it.
  stops: List<(List<Move>, List<Text>, Text)> = [
    ([], ["This hour"], "Wait"),
    (first_warning, ["Unmute the bell"], "Go to the Antechamber"),
    (first_warning, [], "Take back"),
    (watchword_slip, ["I was reading the breakfast menu"], "Send for Roux"),
    (watchword_slip, [], "A lucky guess"),
    (watchword_slip + [Move.plead(:lucky_guess)], ["Sit out the hour"], "Wake at eleven"),
    (waits(30), [], "Wake at eleven"),
    (first_warning + waits(21), [], "Retrace to 11:16, Duke’s Study"),
    (solutions.by_the_tunnel(), [], "Live it once more"),
  ]
  (moves, idle_presses, next_move) = stops[each(0..stops.size)]
  dropped = each(List<Move>(), [Move.walk(:chapel)], [Move.pry, :wait])
  kept = played(veteran(), moves)
  tab = steps.open_muted()
  steps.load_text(tab, save.text_with(kept, dropped))

  notice = "the hour has gone back to {clock.time_of(kept.hour.turn)}."
  front = css(if kept.hour.can_act() { ".scene" } else { "dialog" })
  expect tab.has_text(front, notice) == not dropped.is_empty()
  click_each(tab, idle_presses)
  expect tab.has_text(front, notice) == not dropped.is_empty()
  tab.click(next_move)
  expect not tab.screen().contains("gone back")
}

// This was saved when a note counted from the challenge. The Duke then told the Count of it at
// 11:40, in time for the second use of the bookcase. Now he's only just reading it.
test "a save from before notes were dated still opens, and says where it now stops" {
  text = `{"bells":1,"remembered":{"facts":["bookcase"],"leads":[],"rooms":[],"sightings":[]},`
    + `"moves":[{"walk":"great_hall"},{"walk":"orangery"},`
    + `"wait","wait","wait","wait","wait","wait","wait","wait",{"consult":"draught"},`
    + `{"walk":"mirror_hall"},{"walk":"antechamber"},{"walk":"gallery"},{"walk":"library"},`
    + `{"use":"bookcase"},{"plead":{"cite":["draught","dowager"]}},`
    + `{"use":"bookcase"},{"walk":"gallery"}]}`
  tab = open_tab("/")
  steps.load_text(tab, text)
  expect tab.texts(css(".accuser small")) == ["Count Sabato"]
  expect tab.has_text(css("dialog"), "the hour has gone back to 11:40.")
  expect tab.texts(css(".secret h3")) == ["The bookcase door"]
}
