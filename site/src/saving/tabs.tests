// Several tabs on one game, some of which have missed what another did.
import test_tabs { css, open_tab, wait }
import ../rules/clock
import ../rules/game { Game, Move }
import ../rules/save
import ../rules/solutions {
  early_at_the_door, first_warning, insider, played, slip_vouched_for, stop_before, tunnel_slip,
  veteran, waits, watchword_slip,
}
import ../steps { open_as_insider, store_text, stored_text }

with test_tabs

test "two tabs play one game" {
  first = steps.open_muted()
  second = open_tab("/")
  first.click("Kitchen")
  second.click("Read the breakfast menu")
  first.click("Wait for the bell")
  second.click("Wake at eleven")
  expect first.texts(css(".clock span")) == ["Loop 2", "60 minutes to the bell"]
  expect first.count(css("dialog")) == 0 and first.count(css(".loose-ends p")) == 1
}

test "a tab that has missed some moves doesn't wait past the time that you picked" {
  tab = steps.open_muted()
  tab.type("Time to look at", "12")
  newest = save.text_of(played(Game(), waits(10)))
  store_text(tab, newest, is_heard: false)
  tab.click("Wait until then")
  expect tab.texts(css(".clock time"))[0] <= "11:24"
}

test "a tab that has missed some moves doesn't send the errand that it showed" {
  tab = open_as_insider()
  steps.propose(tab, "Tam", "Chapel")
  newest = save.text_of(played(insider(), waits(12)))
  store_text(tab, newest, is_heard: false)
  tab.click("Send Tam")
  expect tab.texts(css(".clock time")) == ["11:24"] and stored_text(tab) == newest
}

// Each newer game is one that would accept the old page's move, or has a slip that has to stand.
test "a control that was drawn for an older game only brings the page up to date" {
  cases: List<(List<Move>, Text, List<Move>)> = [
    ([], "Wait", waits(2)),
    ([], "Wait for the bell", first_warning),
    ([], "Kitchen", waits(2)),
    ([], "Go to the Laundry", waits(2)),
    ([], "Chat about Tam’s boots", waits(12)),
    ([], "Ask Tam’s plans", waits(12)),
    (stop_before(first_warning, :use(:watchword)), "Give the watchword", early_at_the_door),
    (waits(1), "Take back", waits(3)),
    (early_at_the_door, "Take back", watchword_slip),
    (watchword_slip, "A lucky guess", tunnel_slip),
    (waits(30), "Wake at eleven", solutions.by_the_tunnel()),
    (first_warning + waits(21), "Retrace to 11:16, Duke’s Study", solutions.by_the_tunnel()),
    (solutions.by_the_tunnel(), "Live it once more", first_warning + waits(21)),
  ]
  (shown, control, missed) = cases[each(0..cases.size)]
  tab = steps.open_muted()
  steps.load(tab, played(veteran(), shown))
  newest = played(veteran().after_bell(), missed)
  store_text(tab, save.text_of(newest), is_heard: false)
  tab.click(control)
  wait(2s)
  expect tab.texts(css(".clock time")) == [clock.time_of(newest.hour.turn)]
  expect stored_text(tab) == save.text_of(newest)
}

// A tab that catches up jumps straight from one game to another, with none of the steps between.
test "nothing that was half chosen in one game carries over into another" {
  second_slip = slip_vouched_for + [Move.use(:traitor)]
  guess = [Move.plead(:lucky_guess)]
  cases: List<(List<Move>, Text, List<Move>)> = [
    (waits(1), css(`#lane-page [data-tip="11:00, Courtyard"]`), [:walk(:kitchen)]),
    (watchword_slip, "I was reading the breakfast menu", second_slip),
    (watchword_slip + guess, "Sit out the hour", tunnel_slip + guess),
    (first_warning + waits(21), css("dialog h2"), waits(30)),
  ]
  (before, control, after) = cases[each(0..cases.size)]
  tab = steps.open_muted()
  steps.load(tab, played(veteran(), before))
  tab.click(control)
  store_text(tab, save.text_of(played(veteran(), after)))
  caught_up = tab.screen()
  tab.reload()
  expect caught_up == tab.screen()
}
