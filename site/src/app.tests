import test_tabs { BrowserTab, css, open_tab, role, wait }

import ./browsing { isolate_and_repair, open_paused, said_of }

with test_tabs

test "the clock runs at the chosen speed, and stops when it's paused" {
  tab = open_tab("/")
  wait(5100ms)
  expect tab.texts(css(".clock")) == ["Day 2 17:32"]
  tab.click("Pause")
  wait(5s)
  expect tab.texts(css(".clock")) == ["Day 2 17:32"]
  tab.click("10 min/s")
  wait(1050ms)
  expect tab.texts(css(".clock")) == ["Day 2 17:42"]
  tab.click("1 h/s")
  wait(1050ms)
  expect tab.texts(css(".clock")) == ["Day 2 18:42"]
}

test "the clock can skip ahead" {
  tab = open_paused()
  tab.click("+1 hour")
  tab.click("+1 day")
  expect tab.texts(css(".clock")) == ["Day 3 18:22"]
}

test "nothing is missed while the tab is hidden" {
  tab = open_tab("/")
  tab.hide()
  wait(20s)
  tab.show()
  expect tab.texts(css(".clock")) == ["Day 2 17:22"]
}

test "the clock waits while the guide is being read" {
  tab = open_tab("/")
  tab.click("How it works")
  wait(20s)
  expect tab.is_visible("Why coils take turns")
  tab.click("Close")
  wait(1100ms)
  expect tab.texts(css(".clock")) == ["Day 2 17:24"]
}

test "the keys work the clock and the selected coil" {
  tab = open_tab("/")
  for key in ["p", "n", "n", "d", "d"] { tab.press(key) }
  expect tab.is_visible("B1 is already defrosting.")
  tab.press("e")
  expect tab.texts(css(".tag"))[2] == "B1 Draining"
  tab.press("h")
  wait(2s)
  expect tab.texts(css(".clock")) == ["Day 2 18:22"]
  tab.press("?")
  expect tab.is_visible("Why coils take turns")
}

test "the next coil after the last is the first" {
  tab = open_paused()
  tab.click("Coil C2")
  tab.press("n")
  expect tab.texts(css("#inspector h2")) == ["Coil A1"]
}

test "README.md's example runs as shown, however long the page ran before it was paused" {
  tab = open_tab("/")
  wait(7s)
  for control in ["Pause", "Start over", "Reset"] { tab.click(control) }
  expect tab.texts(css(".clock, #bay-0 [aria-pressed=true] .tag")) == ["Day 2 17:22", "A1 Melting"]
  tab.type("Jam a valve", "Gas valve won't open")
  tab.click("+1 hour")
  expect tab.texts(css(".tag"))[0] == "A1 No gas"
  isolate_and_repair(tab)
  expect said_of(tab, "A1")
    == "Its repair will end at 20:22. A defrost will follow, if enough other coils are cooling to supply it. It can't be returned while it's being worked on."
  for _ in 0..2 { tab.click("+1 hour") }
  expect tab.texts(css(".tag"))[0] == "A1 Pumping out"
}

test "random use doesn't break the page" {
  set_time_limit(120s)
  open_paused().run_random_steps(60)
}

test "the page fits a phone, a tablet and a laptop" {
  set_time_limit(120s)
  tab = open_paused()
  for width in [360, 800, 1150] {
    tab.resize(width, 800)
    expect not tab.overflows_horizontally(css("html"))
  }
}

// Reads the focused block's tip and its neighbors', by the arrow keys.
fn read_row_of_tips(tab: BrowserTab) -> List<Text> {
  var tips = List<Text>()
  tab.press("home")
  loop {
    tip = tab.attribute(css(".block:focus"), "aria-label") else panic("it has no label")
    if tips.last() == tip { return tips }
    if not tips.is_empty() { expect tab.texts(role(:tooltip)) == [tip] }
    tips.push(tip)
    tab.press("right")
  }
}

test "the keyboard reaches every tip and every chart on the page" {
  set_time_limit(120s)
  tab = open_paused()
  tab.click("Coil B1")
  tab.click("Defrost now")
  tab.click("+1 hour")

  var tips = 0, charts = 0
  while not tab.is_focused(css("#timer-gas")) {
    tab.press("tab")
    if tab.count(css(".block:focus")) == 1 { tips += read_row_of_tips(tab).size }
    if tab.count(css("figure :focus")) == 1 {
      tab.press("home")
      expect tab.texts(css("figure:focus-within li"))[0] == "18:25"
      charts += 1
    }
  }

  expect (tips, charts) == (tab.count(css(".block")), tab.count(css("figure")))
  expect tips > 0 and charts > 0
}
