import test_tabs { css, open_tab }
import ../steps

with test_tabs

test "the plan shows only the doors, notices and hidden ways that you've found" {
  tab = open_tab("/")
  expect (tab.count(css(".doorway")), tab.count(css(".notice"))) == (3, 0)
  steps.click_each(tab, ["Kitchen", "Back Stairs", "Long Gallery", "Music Room", "Clock Tower"])
  expect (tab.count(css(".doorway")), tab.count(css(".notice"))) == (11, 2)
  expect tab.count(css(".hidden-way")) == 0 and tab.count(css(".keyhole")) == 1
  tab.click("Turn the telescope on the palace")
  expect tab.count(css(".hidden-way")) == 1 and tab.count(css(".bookcase")) == 1
  expect tab.count(css(".keyhole")) == 0
}
