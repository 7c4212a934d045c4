import test_tabs { css, open_tab }

with test_tabs

test "the keys walk through doors, and not through walls" {
  tab = open_tab("/")
  for key in ["s", "a", "w", "d", "x"] { tab.press(key) }
  expect tab.texts(css(".scene h2")) == ["Back Stairs"]
    and tab.texts(css(".clock time")) == ["11:06"]
}

test "the keys do nothing in a dialog or a list of names" {
  tab = open_tab("/")
  tab.press_in("Suppose you were seen by", "a")
  tab.click("How to play")
  tab.press("a")
  expect tab.texts(css(".clock time")) == ["11:00"]
}
