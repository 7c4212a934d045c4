import test_tabs { css, open_tab }
import ../rules/court { Courtier }
import ../rules/game { Game, Move }
import ../rules/solutions { played, waits }
import ../words/narration { listed }
import ../steps { click_each, here_and_now, open_second_loop, sleep_through }

with test_tabs

test "the notebook survives the bell, and the cover stories don't" {
  tab = open_second_loop()
  expect tab.texts(css("#secret-poison li")) == ["You’ve found no innocent way to know this."]
  click_each(tab, ["Kitchen", "Wait", "Wait", "Wait", "Chat about the dead mouse", "Wait", "Wait"])
  expect tab.texts(css("#secret-poison .holders")) == ["Brandt, Pia and Roux can explain it."]
  expect tab.texts(css("#secret-watchword .pencil")) == ["Nobody can explain it in this hour."]
  tab.click(css("#secret-poison summary"))
  expect tab.texts(css(".provenance"))[0]
    == "Pia saw you chatting about the dead mouse at 11:08. Pia told Brandt at 11:14."

  sleep_through(tab)
  expect tab.texts(css(".secret h3")) == ["The watchword", "The poisoned cup"]
  expect tab.texts(css("#secret-poison li")) == ["Chat about the dead mouse, with Madame Roux"]
  expect tab.texts(css("#secret-poison .pencil")) == ["Nobody can explain it in this hour."]
}

test "a lead doesn't give away a secret that you haven't found" {
  tab = open_tab("/")
  tab.click("Chat about Tam’s boots")
  expect tab.texts(css(".loose-ends small")) == ["Tam’s boots, with Tam the page"]
  expect tab.is_visible("You know 0 of the palace’s 6 secrets.")
    and not tab.screen().contains("tunnel")
}

test "the diary lists this hour's doings" {
  tab = steps.open_muted()
  tab.click("This hour")
  expect tab.is_visible("You’ve done nothing worth noting yet.")
  click_each(tab, ["Wait", "Guardroom", "Read the standing orders"])
  expect tab.texts(css(".diary time")) == ["11:02", "11:04"]
  expect tab.texts(css(".diary span"))
    == ["Set off for the Guardroom.", "Reading the standing orders. Nobody is watching."]
  sleep_through(tab)
  expect tab.count(css(".diary li")) == 0
}

test "asking plans and prying each get a remark in the panel, and a line in the diary" {
  tab = open_tab("/")
  tab.click("Ask Tam’s plans")
  expect tab.texts(css(".news small")) == ["Tam’s whole hour goes in your timetable."]
  click_each(tab, ["Guardroom", "Force the Captain’s locker"])
  expect tab.texts(css(".news small"))
    == ["It goes in your notebook. You could hardly tell anyone how you found out."]

  tab.click("This hour")
  expect tab.texts(css(".diary time")) == ["11:00", "11:02", "11:04"]
  expect tab.texts(css(".diary span")) == [
    "Asked Tam the page about the morning.",
    "Set off for the Guardroom.",
    "Pried about in the Guardroom.",
  ]
}

test "the diary has a slip at a hidden way, and an answer with no witness, at the same time" {
  tab = steps.open_as_insider()
  click_each(tab, ["This hour", "Kitchen", "Back Stairs", "Long Gallery", "Library"])
  expect tab.texts(here_and_now) == ["11:08", "Library"]
  expect tab.texts(css(".miracle :is(strong, small)"))
    == ["Go through the bookcase", "In front of anyone in the Duke’s Study"]

  tab.click("Go through the bookcase")
  expect tab.texts(css(".accuser small")) == ["Duke Ottavio"]
  tab.click("A lucky guess")
  expect tab.texts(css(".diary li:nth-last-child(-n + 2) > *"))
    == ["11:08", "Opened the bookcase.", "11:08", "Was challenged, and had no witness."]
}

test "the notebook says when word will reach the Captain, once it knows both routines" {
  tab = open_second_loop()
  click_each(tab, ["Kitchen", "Ask Pia’s plans", "Read the breakfast menu"])
  expect tab.texts(css(".outlook")) == [
    "Your timetable doesn’t show it reaching Captain Brandt. It may yet: ask Brandt’s and Roux’s plans.",
  ]
  click_each(tab, ["Back Stairs", "Long Gallery", "Antechamber", "Ask Brandt’s plans"])
  expect tab.count(css(".outlook")) == 0

  sleep_through(tab)
  click_each(tab, ["Kitchen", "Read the breakfast menu"])
  expect tab.texts(css(".outlook")) == ["Captain Brandt will have heard by 11:14."]
}

test "a danger's outlook is about the Duke" {
  tab = open_second_loop()
  steps.warn_of_poison(tab)
  sleep_through(tab)
  click_each(tab, ["Kitchen", "Ask Pia’s plans", "Chat about the dead mouse"])
  expect tab.texts(css(".outlook")) == ["Duke Ottavio will have heard by 11:16."]
}

test "a hidden way has no outlook, since nobody is sure to see you use it" {
  tab = steps.open_as_insider()
  click_each(tab, ["Chat about Tam’s boots", "Kitchen", "Read the breakfast menu", "Back Stairs"])
  click_each(tab, ["Wait", "Long Gallery", "Read the joiner’s bill"])
  expect tab.count(css(":is(#secret-tunnel, #secret-bookcase) .holders")) == 2
  expect tab.texts(css(".outlook")) == List<Text>()
}

test "a note isn't repeated before it arrives" {
  tab = steps.open_with_secrets()
  steps.wait_for_the_cooks_note(tab)
  holders = css("#secret-watchword .holders")
  expect tab.texts(here_and_now) == ["11:28", "Duke’s Study"]
  expect tab.texts(holders) == ["Brandt and Roux can explain it."]
  tab.click(css("#secret-watchword summary"))
  expect tab.texts(css(".provenance"))[0]
    == "Roux saw you reading the breakfast menu at 11:10. Roux sent a note to Brandt at 11:28."

  tab.click("Wait")
  expect tab.texts(holders) == ["Brandt and Roux can explain it."]
  for _ in 0..4 { tab.click("Wait") }
  expect tab.texts(css(".clock time")) == ["11:38"]
  expect tab.texts(holders) == ["Brandt, Tam, Roux and Sabato can explain it."]
}

test "gossip that gets there before the note is the account that's kept" {
  tab = steps.open_with_secrets()
  steps.slip_at_the_door(tab)
  click_each(tab, ["I was reading the breakfast menu", "Send for Roux"])
  expect tab.texts(here_and_now) == ["11:20", "Duke’s Study"]
  expect tab.texts(css("#secret-watchword .holders"))
    == ["Ottavio, Brandt, Pia, Roux and Sabato can explain it."]
  tab.click(css("#secret-watchword summary"))
  expect tab.texts(css(".provenance"))[1]
    == "Pia saw you reading the breakfast menu at 11:02. Pia told Brandt at 11:14."
}

test "where the timetable has gaps, the outlook says whose plans to ask" {
  tab = steps.open_with_secrets()
  click_each(tab, ["Kitchen", "Ask Pia’s plans", "Read the breakfast menu"])
  expect tab.texts(css("#secret-watchword .holders")) == ["Pia, Roux and Sabato can explain it."]
  expect tab.texts(css(".outlook")) == [
    "Your timetable doesn’t show it reaching Captain Brandt. It may yet: ask Brandt’s and Roux’s plans.",
  ]
}

// The Count alone sees you read the cellar book, and the cook alone sees you read the menu, so no
// timetable shows either story arriving. Tam's plans aren't known.
test "the outlook names whoever needs the story or would pass it on, unless their hour is known" {
  var remembered = solutions.knowing_only_secrets().remembered, unknown = List<Courtier>()
  for courtier in [Courtier.duke, :captain, :cook, :count] {
    if each(true, false) { unknown.push(courtier) }

    // A gap in the past is no reason to ask, and one in the last turn is.
    remembered.note_routine(courtier)
    _ = remembered.sightings.swap_remove((courtier, if unknown.has(courtier) { 29 } else { 3 }))
  }

  moves: List<Move> = [:walk(:kitchen), :walk(:cellar), :consult(:cellar_book), :walk(:kitchen)]
  tab = steps.open_muted()
  steps.load(tab, played(Game(remembered: remembered), moves + waits(1) + [Move.consult(:menu)]))
  cases: List<(Text, Courtier, List<Courtier>)> = [
    ("watchword", :captain, [:captain, :cook]),
    ("poison", :duke, [:duke]),
  ]
  for (fact, listener, relevant) in cases {
    names = relevant.filter(it => unknown.has(it)).map(it => "{it.short_title}’s")
    advice = if names.is_empty() { "" } else { " It may yet: ask {listed(names)} plans." }
    expect tab.texts(css("#secret-{fact} .outlook"))
      == ["Your timetable doesn’t show it reaching {listener.title}.{advice}"]
  }
}
