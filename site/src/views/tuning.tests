import test_tabs { css }

import ../browsing { open_paused, score }

with test_tabs

test "the console follows the weather, and the timers don't" {
  tab = open_paused()
  tab.click("Dry")
  tab.click("+1 day")
  dry = score(tab, "Defrosts").filter_map(cell => cell.to_int())
  tab.click("Muggy")
  tab.click("+1 day")
  muggy = score(tab, "Defrosts").filter_map(cell => cell.to_int())
  expect muggy[0] > dry[0] + 5
  expect (dry[1], muggy[1]) == (24, 24)
}

test "the timers follow their settings, and the page says so when they win" {
  tab = open_paused()
  tab.click("Dry")
  tab.type(css("#threshold"), "15")
  tab.type(css("#timer-hours"), "12")
  tab.type(css("#timer-gas"), "10")
  tab.click("+1 day")
  tab.click("+1 day")
  expect score(tab, "Defrosts")[1] == "12"
  expect tab.count(css("[aria-label=\"Timers' defrost, 14:00 to 14:22\"]")) == 1
  expect tab.texts(css(".verdict.losing"))
    == ["0.4% more electricity than a twin warehouse that defrosts by the clock"]
}

test "a lower threshold makes coils due at once" {
  tab = open_paused()
  tab.type(css("#threshold"), "15")
  expect tab.texts(css(".standing"))[2..] == ["Eligible", "Eligible", "Not due", "Door is open"]
}

test "starting over asks first, and then undoes every override" {
  tab = open_paused()
  opening = tab.screen()
  tab.click("Hold")
  tab.click("Prop door A")
  tab.type("Jam a valve", "Refrigerant valve shut")
  tab.type(css("#threshold"), "60")
  tab.click("+1 hour")
  tab.click("Start over")
  tab.click("Cancel")
  expect tab.texts(css(".clock")) == ["Day 2 18:22"]
  tab.click("Start over")
  tab.click("Reset")
  expect tab.screen() == opening
  expect (tab.value(css("#threshold")), tab.value("Jam a valve")) == ("35", "free")
}

test "starting over resets the weather and the timers, but not the speed or what's being looked at" {
  tab = open_paused()
  tab.click("Muggy")
  tab.type(css("#timer-hours"), "12")
  tab.type(css("#timer-gas"), "10")
  for control in ["1 h/s", "Pause", "Coil B2", "Twin on timers", "+1 hour", "Start over", "Reset"] {
    tab.click(control)
  }

  expect tab.texts(css(".clock, .play")) == ["Day 2 17:22", "Run"]
  expect tab.texts(css(".segmented [aria-pressed=true]")) == ["1 h/s", "Damp"]
  expect (tab.value(css("#timer-hours")), tab.value(css("#timer-gas"))) == ("6", "25")
  expect tab.texts(css("[role=tab][aria-selected=true]")) == ["Twin on timers"]
  expect tab.texts(css("#inspector > header > *"))
    == ["Coil B2", "In the console's freezer, not the twin"]
}
