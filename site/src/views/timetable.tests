import test_tabs { css, open_tab, role }
import ../rules/court { Courtier }
import ../rules/game { Game }
import ../rules/notebook { Notebook }
import ../rules/palace { Room }
import ../steps { click_each, sleep_through }

with test_tabs

test "a lane has only what you've seen, until you ask" {
  tab = open_tab("/")
  expect tab.texts(css("#lane-page text")) == ["Tam", "Co"]
  expect tab.texts(css("#lane-duke text")) == ["Ottavio", "Not met"]
  click_each(tab, ["Kitchen", "Ask Pia’s plans"])
  expect tab.texts(css("#lane-maid .stay text"))
    == ["Kitchen", "BS", "LG", "An", "DS", "TR", "DS", "An", "LG", "BS", "Laundry"]

  // Her three turns in the Throne Room start at 11:18, which is nine turns of 22 from the edge.
  expect tab.attribute(css(`#lane-maid [data-tip="11:18, Throne Room"]`), "x") == "278"
}

test "all eight are named, even someone who has a story but whom you haven't met" {
  tab = steps.open_with_secrets()
  click_each(tab, ["Kitchen", "Read the breakfast menu"])
  for _ in 0..10 { tab.click("Wait") }
  expect tab.has_text(css("#secret-watchword .holders"), "Anselm")
  expect tab.texts(css(".timetable .name"))
    == ["Ottavio", "Brandt", "Pia", "Tam", "Roux", "Vesper", "Anselm", "Sabato"]
  expect tab.texts(css("#lane-chaplain text")) == ["Anselm", "Not met"]
  expect tab.attribute(css("#lane-chaplain .stranger"), "x") == "410"
  expect tab.count(css("#lane-cook .stranger")) == 0
}

// What comes later in an SVG is drawn on top.
test "the past is shaded up to the present, over the stays and under their names" {
  tab = steps.open_as_insider()
  click_each(tab, ["Wait", "Wait", "Wait"])
  expect tab.count(css(`.past[x="80"][width="66"]`)) == 8 and tab.count(css(".past")) == 8
  expect tab.count(css(".past ~ .stay text")) == tab.count(css(".stay text")) > 0
  expect tab.count(css(".past ~ .stay rect")) == 0
  tab.click("Take back")
  expect tab.count(css(`.past[width="44"]`)) == 8
}

test "picking a spot traces the gossip from it" {
  tab = open_tab("/")
  click_each(tab, ["Ask Tam’s plans", "Great Hall", "Orangery", "Ask Vesper’s plans"])
  tab.click(css(`#lane-page [data-tip="11:10, Stables"]`))
  expect tab.texts(css(".prediction"))
    == ["In the Stables at 11:10, you’d be seen by Tam. Word would reach Vesper by 11:16."]

  // The threads start just inside 11:10 and 11:16, in the fourth lane and the sixth.
  expect tab.count(css(".rumor circle")) == 2
  expect tab.count(css(`.rumor circle[cx="192"][cy="101"], .rumor circle[cx="258"][cy="145"]`)) == 2
  expect tab.is_visible(role(:img, "Tam the page, in the Stables"))

  tab.type("Suppose you were seen by", "Roux")
  expect tab.texts(css(".prediction")) == ["You don’t know where Roux is at 11:10."]
  tab.click("Wait")
  expect tab.has_text(css(".prediction"), "Pick a spot")
}

test "picking a spot shows that time on the plan, and says if word would go no further" {
  tab = steps.open_as_insider()
  tab.click(css(`#lane-cook [data-tip="11:50, Kitchen"]`))
  expect tab.texts(css(".banner")) == ["11:50, from your notebook"]
  expect tab.texts(css(".clock time")) == ["11:00"]
  expect tab.texts(css(".prediction")) == [
    "In the Kitchen at 11:50, you’d be seen by Roux. As far as you know, it would go no further.",
  ]
}

test "looking ahead takes no time, and ends with the next move" {
  tab = steps.open_muted()
  tab.click("Ask Tam’s plans")
  sleep_through(tab)
  tab.type("Time to look at", "20")
  expect tab.is_visible(role(:img, "Tam the page, in the Wine Cellar"))
  expect tab.texts(css(".clock time")) == ["11:00"]
  tab.click("Back to now")
  expect tab.is_visible(role(:img, "Tam the page, in the Courtyard"))

  tab.type("Time to look at", "12")
  tab.click("Wait until then")
  expect tab.texts(css(".clock time")) == ["11:24"] and tab.count(css(".banner")) == 0
  expect tab.texts(css(".company strong")) == ["Tam the page"]
}

test "starting over forgets who you were asking about" {
  tab = steps.open_second_loop()
  steps.warn_of_poison(tab)
  sleep_through(tab)
  tab.type("Suppose you were seen by", "Ottavio")
  steps.start_over(tab)
  expect tab.has_text(css(".prediction"), "Pick a spot")
}

test "a short stay in the Courtyard can be matched to the plan without hovering" {
  tab = open_tab("/")
  [label] = tab.texts(css("#lane-page .stay text")) else panic("Tam has been seen once")
  expect label == "Courtyard" or tab.texts(css(".key li")).has("{label} Courtyard")
}

// Gaps in the notebook cut the stays to every length that a label might depend on.
test "every label fits its stay, and names that room as the plan does, or else by the key" {
  set_time_limit(120s)
  longest = each(1, 2, 3, 4, 30)
  var notebook = Notebook { rooms: Set.of(Room.all) }
  for courtier in Courtier.all {
    for turn in 0..noon {
      if turn % (longest + 1) < longest { notebook.sightings.add((courtier, turn)) }
    }
  }

  tab = steps.open_muted()
  steps.load(tab, Game(remembered: notebook))
  rooms =
    Courtier.all.flat_map(courtier => forecast.stays(notebook, courtier, none)).map(it => it.room)
  labels = tab.texts(css(".stay text"))
  on_plan = tab.texts(css(".nameplate .long"))
  expect labels.size == rooms.size

  var needed = Set<Text>()
  for i, room in rooms {
    expect on_plan.has(room.title)
    if labels[i] != room.title { needed.add("{labels[i]} {room.title}") }
  }

  key = tab.texts(css(".key li"))
  expect key.sorted() == needed.keys().sorted()
  expect Set.of(key.map(line => "{line.cut(' ').0}")).size == key.size

  blocks = tab.bounding_boxes(css(".stay rect:not(.spot)"))
  for i, text in tab.bounding_boxes(css(".stay text")) { expect text.width <= blocks[i].width }
}

test "a phone's plan calls each room by a part of its name that no other room has" {
  for room in Room.all {
    part = room.short_title.replace(".", "")
    expect Room.all.filter(other => other.title.contains(part)) == [room]
  }
}
