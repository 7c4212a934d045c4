import test_tabs { BrowserTab, css }
import ../rules/solutions { first_warning, played, veteran, waits }
import ../steps { load, open_muted }

with test_tabs

const to_cellar: List<Move> = [:walk(:kitchen), :walk(:cellar)]

const to_stables: List<Move> = [
  :walk(:great_hall), :walk(:orangery), :walk(:hedge_maze), :walk(:stables),
]

const to_gallery: List<Move> = [:walk(:kitchen), :walk(:back_stairs), :walk(:gallery)]

// Makes a slip after some moves, and reads the charge in the interrogation and again at the arrest.
fn expect_charge(
  tab: BrowserTab,
  moves: List<Move>,
  slip: Str,
  accuser: Str,
  moment: Str,
  fact: Str,
) {
  charge =
    "{moment} Nothing that {accuser} has seen or been told explains how you knew about {fact}."
  load(tab, played(veteran(), moves))
  for (step, heading) in [
    (slip, "How did you know that?"),
    ("A lucky guess", "Arrested for knowing too much"),
  ] {
    tab.click(step)
    expect tab.texts(css(".accuser h2")) == [heading]
    expect tab.texts(css(".accuser small")) == [accuser]
    expect tab.texts(css(".charge")) == [charge]
  }
}

test "a challenge names each fact, with its own time and room" {
  tab = open_muted()
  expect_charge(
    tab,
    to_gallery + [Move.walk(:antechamber)],
    "Give the watchword",
    "Captain Brandt",
    "At 11:08, in the Antechamber, you gave the watchword.",
    "the watchword",
  )
  expect_charge(
    tab,
    to_cellar,
    "Take the tunnel",
    "Count Sabato",
    "At 11:04, in the Wine Cellar, you opened the tunnel.",
    "the tunnel",
  )
  expect_charge(
    tab,
    first_warning,
    "Go through the bookcase",
    "Duke Ottavio",
    "At 11:18, in the Duke’s Study, you opened the bookcase.",
    "the bookcase door",
  )
  expect_charge(
    tab,
    first_warning[..2] + [Move.wait] + first_warning[3..8],
    "Warn him of the poison",
    "Duke Ottavio",
    "At 11:16, in the Duke’s Study, you said that the wine was poisoned.",
    "the poisoned cup",
  )
  expect_charge(
    tab,
    first_warning + waits(1),
    "Warn him of the chandelier",
    "Duke Ottavio",
    "At 11:20, in the Duke’s Study, you said that the chandelier would fall.",
    "the cut chandelier rope",
  )
  expect_charge(
    tab,
    first_warning + [Move.walk(:throne_room)] + waits(19),
    "Denounce the Count",
    "Duke Ottavio",
    "At 11:58, in the Throne Room, you called the Count a traitor.",
    "the Count’s treason",
  )
}

test "someone at the far end of a hidden way names your room, and not their own" {
  tab = open_muted()
  expect_charge(
    tab,
    to_cellar + waits(2),
    "Take the tunnel",
    "Tam the page",
    "At 11:08, in the Wine Cellar, you opened the tunnel.",
    "the tunnel",
  )
  expect_charge(
    tab,
    to_stables + waits(15),
    "Take the tunnel",
    "Tam the page",
    "At 11:38, in the Stables, you opened the tunnel.",
    "the tunnel",
  )
  expect_charge(
    tab,
    to_gallery + [Move.walk(:library)],
    "Go through the bookcase",
    "Duke Ottavio",
    "At 11:08, in the Library, you opened the bookcase.",
    "the bookcase door",
  )
  expect_charge(
    tab,
    first_warning + waits(14),
    "Go through the bookcase",
    "Father Anselm",
    "At 11:46, in the Duke’s Study, you opened the bookcase.",
    "the bookcase door",
  )
}
