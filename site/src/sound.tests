import test_tabs { open_tab }
import ./steps { sleep_through }

type Ear {}

Ear is Speaker {
  fn ring(self) {}
}

test "the bell tolls once at each noon, unless it's muted" with test_tabs, Speaker = Ear {} {
  tab = open_tab("/")
  tab.click("Wait")
  expect Speaker.ring.calls.size == 0
  sleep_through(tab)
  expect Speaker.ring.calls.size == 1

  tab.click("Mute the bell")
  sleep_through(tab)
  expect Speaker.ring.calls.size == 1

  tab.click("Unmute the bell")
  sleep_through(tab)
  expect Speaker.ring.calls.size == 2
}
