// The scheduler's line and a called truck's notice give the day, whenever it isn't the clock's.
import test_tabs { css }

import ./browsing { open_paused }

with test_tabs

test "the scheduler's line and a truck's notice give their day once it isn't today" {
  tab = open_paused()
  for name in ["A1", "A2", "B1", "B2", "C1", "C2"] {
    tab.click("Coil {name}")
    tab.click("Hold")
  }

  for _ in 0..6 { tab.click("+1 hour") }
  expect tab.texts(css(".turn")) == ["At 17:18 the scheduler took A1 (39 kg), ahead of A2 (39 kg)."]
  for _ in 0..2 { tab.click("Call truck to door A") }
  expect tab.is_visible("A truck will reach door A at 23:37.")
  expect tab.is_visible("A truck will reach door A at 00:22 on day 3.")
  tab.click("+1 hour")
  expect tab.texts(css(".turn"))
    == ["At 17:18 on day 2 the scheduler took A1 (39 kg), ahead of A2 (39 kg)."]
}
