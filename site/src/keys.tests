import test_tabs { css, open_tab }
import ./rules/solutions { played, veteran }
import ./steps

with test_tabs

test "the keys walk through doors, and not through walls" {
  tab = open_tab("/")
  for key in ["s", "a", "w", "d", "x"] { tab.press(key) }
  expect tab.texts(css(".scene h2")) == ["Back Stairs"]
    and tab.texts(css(".clock time")) == ["11:06"]
}

test "the keys do nothing in a dialog or a list of names" {
  tab = open_tab("/")
  tab.press_in("Suppose you were seen by", "a")
  tab.click("How to play")
  tab.press("a")
  expect tab.texts(css(".clock time")) == ["11:00"]
}

// The notebook's page is left out, since it takes the focus too and is taller than the window.
test "every control is in plain view when Tab reaches it, in each layout and either direction" {
  set_time_limit(120s)
  (width, height) = each((1280, 720), (1000, 600), (360, 640))
  key = each("tab", "shift+tab")
  tab = steps.open_muted()
  tab.resize(width, height)
  steps.load(tab, played(veteran(), solutions.to_a_crowded_study()))

  focused = css(":focus:not([role=tabpanel])")
  var reached = 0, hidden = List<Text>()
  tab.press_in("How to play", key)
  while not tab.is_focused("How to play") {
    if tab.count(focused) == 1 {
      reached += 1
      box = tab.bounding_box(focused)
      bars = tab.bounding_boxes(css(":is(.masthead, .scene footer, .time-bar):not(:focus-within)"))
      is_in_window = box.y.round() >= 0.0 and (box.y + box.height).round() <= F64(height)
      if not is_in_window or bars.any(bar => bar.overlaps(box)) {
        hidden.push(tab.name_of(focused))
      }
    }

    tab.press(key)
  }

  expect hidden == List<Text>()
  expect reached >= tab.count(css("button, input, select, summary, [role=button]")) - 2
}
