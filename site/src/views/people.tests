import test_tabs { BrowserTab, css }
import ../steps { click_each, open_muted, sleep_through }

with test_tabs

fn position(tab: BrowserTab, name: Str) -> Text? {
  tab.attribute(css(".token", text: name), "style")
}

test "everyone stands in their own room" {
  tab = open_muted()

  // The Kitchen's middle is at x = 291, and the Courtyard's at 481.
  expect position(tab, "Pia") == "translate: 268px 539px;"
  expect position(tab, "Roux") == "translate: 314px 539px;"
  expect position(tab, "You") == "translate: 458px 539px;"
  expect position(tab, "Tam") == "translate: 504px 539px;"
}

test "someone who's out of sight is faint, and a dot marks whoever has a story" {
  tab = open_muted()
  tab.click("Ask Tam’s plans")
  sleep_through(tab)
  click_each(tab, ["Kitchen", "Read the breakfast menu", "Wait"])
  expect tab.texts(css(".remembered text")) == ["Tam"]

  // The Count came in just too late to see it, and has been told.
  expect tab.count(css(".seal")) == 3
  expect tab.count(css(`[aria-label$="in the Kitchen"] .seal`)) == 3

  // The Kitchen is too crowded for names.
  expect tab.texts(css(".token text")) == ["Tam", "You"]
}

test "looking back, a dot marks only those who had a story by then" {
  tab = open_muted()
  click_each(tab, ["Kitchen", "Read the breakfast menu", "Wait", "Wait"])
  tab.type("Time to look at", "0")
  expect tab.texts(css(".token text")).has("Pia") and tab.count(css(".seal")) == 0
  tab.type("Time to look at", "1")
  expect tab.count(css(".seal")) == 2
}
