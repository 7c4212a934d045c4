import test_tabs { BrowserTab, css }
import ../rules/secrets { Fact }
import ../rules/solutions {
  first_warning, kitchen_to_study, played, read_the_menu, to_cellar, to_stables, veteran, waits,
}
import ../steps { click_each, load, open_muted }

with test_tabs

const to_gallery: List<Move> = [:walk(:kitchen), :walk(:back_stairs), :walk(:gallery)]

// In the Study at 11:16, with a story for the watchword and none for anything else.
fn to_study() -> List<Move> { read_the_menu + [Move.wait] + kitchen_to_study }

// Makes a slip after some moves, and reads the charge in the interrogation and again at the arrest.
fn expect_charge(
  tab: BrowserTab,
  moves: List<Move>,
  slip: Str,
  accuser: Str,
  moment: Str,
  fact: Str,
) {
  charge =
    "{moment} Nothing that {accuser} has seen or been told explains how you knew about {fact}."
  load(tab, played(veteran(), moves))
  for (step, heading) in [
    (slip, "How did you know that?"),
    ("A lucky guess", "Arrested for knowing too much"),
  ] {
    tab.click(step)
    expect tab.texts(css(".accuser h2")) == [heading]
    expect tab.texts(css(".accuser small")) == [accuser]
    expect tab.texts(css(".charge")) == [charge]
  }
}

test "a challenge names each fact, with its own time and room" {
  tab = open_muted()
  expect_charge(
    tab,
    to_gallery + [Move.walk(:antechamber)],
    "Give the watchword",
    "Captain Brandt",
    "At 11:08, in the Antechamber, you gave the watchword.",
    "the watchword",
  )
  expect_charge(
    tab,
    to_cellar,
    "Take the tunnel",
    "Count Sabato",
    "At 11:04, in the Wine Cellar, you opened the tunnel.",
    "the tunnel",
  )
  expect_charge(
    tab,
    first_warning,
    "Go through the bookcase",
    "Duke Ottavio",
    "At 11:18, in the Duke’s Study, you opened the bookcase.",
    "the bookcase door",
  )
  expect_charge(
    tab,
    to_study(),
    "Warn him of the poison",
    "Duke Ottavio",
    "At 11:16, in the Duke’s Study, you said that the wine was poisoned.",
    "the poisoned cup",
  )
  expect_charge(
    tab,
    first_warning + waits(1),
    "Warn him of the chandelier",
    "Duke Ottavio",
    "At 11:20, in the Duke’s Study, you said that the chandelier would fall.",
    "the cut chandelier rope",
  )
  expect_charge(
    tab,
    first_warning + [Move.walk(:throne_room)] + waits(19),
    "Denounce the Count",
    "Duke Ottavio",
    "At 11:58, in the Throne Room, you called the Count a traitor.",
    "the Count’s treason",
  )
}

test "someone at the far end of a hidden way names your room, and not their own" {
  tab = open_muted()
  expect_charge(
    tab,
    to_cellar + waits(2),
    "Take the tunnel",
    "Tam the page",
    "At 11:08, in the Wine Cellar, you opened the tunnel.",
    "the tunnel",
  )
  expect_charge(
    tab,
    to_stables + waits(15),
    "Take the tunnel",
    "Tam the page",
    "At 11:38, in the Stables, you opened the tunnel.",
    "the tunnel",
  )
  expect_charge(
    tab,
    to_gallery + [Move.walk(:library)],
    "Go through the bookcase",
    "Duke Ottavio",
    "At 11:08, in the Library, you opened the bookcase.",
    "the bookcase door",
  )
  expect_charge(
    tab,
    first_warning + waits(14),
    "Go through the bookcase",
    "Father Anselm",
    "At 11:46, in the Duke’s Study, you opened the bookcase.",
    "the bookcase door",
  )
}

test "an arrest says how you might have known the fact that gave you away" {
  tab = open_muted()
  lessons: List<(List<Move>, Fact, List<Text>)> = [
    (
      to_cellar,
      :tunnel,
      [
        "Chat about Tam’s boots, with Tam the page.",
        "Chat about Lady Vesper’s youth, with Lady Vesper.",
      ],
    ),
    (
      to_study(),
      :bookcase,
      [
        "Chat about Father Anselm’s cough, with Father Anselm.",
        "Read the joiner’s bill, in the Long Gallery.",
      ],
    ),
    (
      to_study(),
      :poison,
      ["Chat about the dead mouse, with Madame Roux.", "Read the cellar book, in the Wine Cellar."],
    ),
    (
      to_study(),
      :chandelier,
      [
        "Chat about Pia’s dusting, with Pia the maid, once she has reached the Throne Room, usually at 11:18.",
        "Read the steward’s notice, in the Hall of Mirrors.",
      ],
    ),
    (
      to_study(),
      :traitor,
      ["Read the stable slate, in the Stables.", "Read the laundry list, in the Laundry."],
    ),
  ]
  for (moves, fact, lesson) in lessons {
    load(tab, played(veteran(), moves + [Move.use(fact), :plead(:lucky_guess)]))
    expect tab.texts(css(".lesson li")) == lesson
  }
}

test "an arrest says what was wrong with your answer" {
  tab = open_muted()
  retorts: List<(Size, Plea, Text)> = [
    (0, :lucky_guess, "“A lucky guess. Let’s see if you can guess where you’re going next.”"),
    (0, :the_truth, "“The same hour, over and over? Then you’ll know the way to the cells.”"),
    (0, :cite(:menu, :cook), "“And what has that to do with the breakfast menu?”"),
    (
      0,
      :cite(:slate, :count),
      "The footman comes back empty-handed. Count Sabato never repeats anything.",
    ),
    (
      16,
      :cite(:slate, :page),
      "The footman comes back. Tam the page knows nothing of your reading the stable slate in this hour.",
    ),
    (
      17,
      :cite(:slate, :page),
      "“It’s too near noon to send for anyone. You can explain from a cell.”",
    ),
  ]
  for (delay, plea, retort) in retorts {
    approach = if delay == 0 {
      to_study()
    } else {
      to_study() + [Move.walk(:throne_room)] + waits(delay)
    }

    load(tab, played(veteran(), approach + [Move.use(:traitor), :plead(plea)]))
    expect tab.texts(css(".speech")) == [retort]
  }
}

test "the answers say which are true of this hour, and the diary says which you gave" {
  tab = open_muted()
  last_hour = played(veteran(), [Move.walk(:guardroom), :consult(:orders)] + waits(28))
  load(tab, last_hour.after_bell())
  steps.slip_at_the_door(tab)
  expect tab.texts(css(".answers small"))
    == ["True, at 11:02", "Not in this hour", "True, unfortunately"]
  click_each(tab, ["I was reading the breakfast menu", "Send for Roux", "This hour"])
  expect tab.texts(css(".diary span"))[5..]
    == ["Gave the watchword.", "Was challenged, and named Madame Roux as a witness."]
}
