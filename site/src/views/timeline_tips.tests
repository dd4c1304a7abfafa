// The timeline's tips and its focus, while the clock runs. A minute takes 500 ms at the first
// speed.
import test_tabs { BrowserTab, css, role, wait }

import ../browsing { open_paused }

with test_tabs

fn clock_and_tips(tab: BrowserTab) -> List<Text> {
  tab.texts(css(".clock")) + tab.texts(role(:tooltip))
}

test "the focus stays on a defrost as the clock runs, and its tip keeps up" {
  tab = open_paused()
  tab.click("Run")
  tab.click(css("#coil-lane-0 .heading"))
  tab.press("tab")
  wait(9100ms)
  expect clock_and_tips(tab) == ["Day 2 17:40", "Defrost, 17:18 to 17:40"]
  wait(6s)
  expect clock_and_tips(tab) == ["Day 2 17:52", "Defrost, 17:18 to 17:45"]
  expect tab.is_focused(role(:img, "Defrost, 17:18 to 17:45"))
}

test "a tip keeps up under a resting pointer" {
  tab = open_paused()
  tab.click("Run")
  tab.point_at(role(:img, "Defrost, 17:18 to 17:22"), 1.0, 5.0)
  wait(9100ms)
  expect clock_and_tips(tab) == ["Day 2 17:40", "Defrost, 17:18 to 17:40"]
}
