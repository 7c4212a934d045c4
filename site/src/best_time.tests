import test_tabs { css, open_tab }
import ./steps { click_each, in_inquiry, open_as_insider }

with test_tabs

const in_notebook = css(".journal .best")

test "only an earlier win above suspicion is a new best time" {
  set_time_limit(120s)
  tab = open_as_insider()
  steps.tunnel_to_the_orangery(tab)
  steps.go_in_and_warn_twice(tab)
  tab.click("Denounce the Count")
  expect tab.texts(css(".accuser small, .clock time")) == ["11:30", "Duke Ottavio"]
  click_each(tab, ["I was reading the stable slate", "Send for Tam"])
  expect tab.texts(css(".clock time")) == ["11:40"]
  expect tab.texts(in_inquiry) == ["Cleared, with a note on file"] and tab.count(in_notebook) == 0

  tab.click("Live it once more")
  expect tab.count(in_notebook) == 0
  expect tab.texts(css(".aim")) == ["Give him all three warnings in one hour."]
  steps.win_by_the_tunnel(tab)
  expect tab.texts(in_inquiry) == ["Above suspicion", "11:44 is a new best time."]
  expect tab.texts(in_notebook) == ["Your best time is 11:44."]

  tab.click("Live it once more")
  expect tab.texts(css(".aim")) == ["Beat 11:44, and stay above suspicion."]
  steps.tunnel_to_the_orangery(tab)
  expect tab.texts(css(".clock time")) == ["11:18"]
  steps.send(tab, "Tam", "Duke’s Study")
  steps.go_in_and_warn_twice(tab)
  tab.click("Denounce the Count")
  for _ in 0..2 {
    expect tab.texts(in_inquiry) == ["Above suspicion", "11:34 is a new best time."]
    expect tab.texts(in_notebook) == ["Your best time is 11:34."]
    tab.reload()
  }

  tab.click("Live it once more")
  steps.win_by_the_tunnel(tab)
  expect tab.texts(in_inquiry) == ["Above suspicion", "Your best time is 11:34."]
  expect tab.texts(in_notebook) == ["Your best time is 11:34."]
}

test "11:30 is the earliest possible, a tie is no new best, and starting over forgets it" {
  best = "Your best time is 11:30. That’s the earliest possible."
  tab = open_as_insider()
  steps.win_by_an_errand(tab)
  expect tab.texts(in_inquiry)
    == ["Above suspicion", "11:30 is a new best time. That’s the earliest possible."]
  expect tab.texts(in_notebook) == [best]

  tab.click("Live it once more")
  expect tab.has_text(css(".aim"), "can’t be beaten") and tab.count(css(".goal button")) == 0
  steps.win_by_an_errand(tab)
  expect tab.texts(in_inquiry) == ["Above suspicion", best]

  tab.click("Live it once more")
  steps.start_over(tab)
  expect tab.count(in_notebook) == 0
}

// This is how the version before best times saved a win at 11:44.
test "an older save opens, and the win that it stopped at counts" {
  text = `{"bells":3,"remembered":{"facts":["watchword","tunnel","poison","chandelier","traitor"],`
    + `"leads":[],"rooms":[],"sightings":[]},"moves":[{"consult":"boots"},{"walk":"kitchen"},`
    + `{"consult":"menu"},{"consult":"mouse"},{"walk":"cellar"},{"use":"tunnel"},`
    + `{"consult":"slate"},{"walk":"hedge_maze"},{"walk":"orangery"},{"walk":"mirror_hall"},`
    + `{"walk":"antechamber"},{"use":"watchword"},{"consult":"dusting"},{"use":"poison"},`
    + `{"use":"chandelier"},"wait","wait","wait","wait","wait","wait",{"use":"traitor"}]}`
  tab = open_tab("/")
  steps.load_text(tab, text)
  expect tab.texts(in_inquiry) == ["Above suspicion", "11:44 is a new best time."]
  expect tab.count(css(".trouble, .errand")) == 0
  tab.click("Live it once more")
  tab.reload()
  expect tab.texts(in_notebook) == ["Your best time is 11:44."]
}
