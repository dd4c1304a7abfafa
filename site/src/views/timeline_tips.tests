// The timeline's tips and its focus, while the clock runs. A minute takes 500 ms at the first
// speed.
import random
import test_tabs { BrowserTab, css, open_blank_tab, role, wait }

import ../browsing { labels_in, lane_of, open_paused, row_names, start_time }

with test_tabs

fn clock_and_tips(tab: BrowserTab) -> List<Text> {
  tab.texts(css(".clock")) + tab.texts(role(:tooltip))
}

fn tab_into_row(tab: BrowserTab, coil: Int) {
  tab.click(css("#coil-lane-{coil} .heading"))
  tab.press("tab")
}

test "the focus stays on a defrost as the clock runs, and its tip keeps up" {
  tab = open_paused()
  tab.click("Run")
  tab_into_row(tab, 0)
  wait(9100ms)
  expect clock_and_tips(tab) == ["Day 2 17:40", "Defrost, 17:18 to 17:40"]
  wait(6s)
  expect clock_and_tips(tab) == ["Day 2 17:52", "Defrost, 17:18 to 17:45"]
  expect tab.is_focused(role(:img, "Defrost, 17:18 to 17:45"))
}

test "a tip keeps up under a resting pointer" {
  tab = open_paused()
  tab.click("Run")
  tab.point_at(role(:img, "Defrost, 17:18 to 17:22"), 1.0, 5.0)
  wait(9100ms)
  expect clock_and_tips(tab) == ["Day 2 17:40", "Defrost, 17:18 to 17:40"]
}

test "when a focused booking starts, its tip goes, and the keys still work in its row" {
  tab = open_paused()
  tab.click("Run")
  tab_into_row(tab, 1)
  expect tab.texts(role(:tooltip)) == ["Booked, 17:44 to 18:10"]
  wait(12100ms)
  expect clock_and_tips(tab) == ["Day 2 17:46"] and tab.is_focused(css("#coil-lane-1 .track"))
  tab.press("p")
  tab.press("left")
  tab.press("right")
  wait(1s)
  expect clock_and_tips(tab) == ["Day 2 17:46", "Defrost, 17:45 to 17:46"]
}

test "the keys still work when a row's last block has gone" {
  tab = open_paused()
  tab.type(css("#timer-hours"), "24")
  tab.click("Coil B1")
  tab.click("Hold")
  tab_into_row(tab, 2)
  for key in ["h", "h", "h", "right", "h"] { tab.press(key) }
  expect clock_and_tips(tab) == ["Day 2 21:22"] and tab.count(css("#coil-lane-2 .block")) == 0
  expect tab.is_focused(css("#coil-lane-2 .track"))
}

test "the focus stays on one of several isolations that began in the same minute" {
  tab = open_paused()
  for key in ["i", "i", "i", "i", "i"] { tab.press(key) }
  tab_into_row(tab, 0)
  tab.press("end")

  // Isolating another coil, a day later, forgets the first two.
  for _ in 0..25 { tab.press("h") }
  for key in ["n", "i"] { tab.press(key) }
  expect tab.is_focused(role(:img, "Isolated, Day 2 17:22 to Day 3 18:22"))
}

test "the focus stays on a repair that's brought forward" {
  tab = open_paused()
  for key in ["i", "r", "n", "i", "r", "n", "i", "r"] { tab.press(key) }
  tab.click("Coil A2")
  tab.focus(role(:img, "Repair, 21:22 to 23:22"))
  tab.press("i")
  expect tab.is_focused(css("#coil-lane-2 [aria-label=\"Repair, 19:22 to 21:22\"]"))
}

test "a tip under the pointer goes when its block does" {
  tab = open_paused()
  tab.click("Run")
  tab.hover(role(:img, "Booked, 17:44 to 18:10"))
  wait(400ms)
  expect tab.texts(role(:tooltip)) == ["Booked, 17:44 to 18:10"]
  wait(11200ms)
  expect clock_and_tips(tab) == ["Day 2 17:45"]
}

test "one tip shows at a time, just under its block" {
  set_time_limit(120s)
  tab = open_paused()
  tab.resize(1280, 1100)
  tab_into_row(tab, 0)
  for label in [
    "Truck, 17:03 to 17:35",
    "Timers' defrost, 13:00 to 13:37",
    "Booked, 19:41 to 20:07",
  ] {
    tab.hover(role(:img, label))
    wait(1s)
    expect tab.texts(role(:tooltip)) == [label]
    (block, tip) = (tab.bounding_box(role(:img, label)), tab.bounding_box(role(:tooltip)))
    expect tip.x < block.x < tip.x + tip.width and 0.0 < tip.y - block.y - block.height < 16.0
  }
}

test "a touch brings up no tip" {
  tab = open_blank_tab()
  tab.add_touch_screen()
  tab.visit("/")
  tab.tap(role(:img, "Truck, 17:03 to 17:35"))
  wait(1100ms)
  expect clock_and_tips(tab) == ["Day 2 17:24"]
}

// None of these moves the focus.
const keys = ["h", "n", "d", "e", "i", "i", "r"]

fn focused_label(tab: BrowserTab) -> Text? {
  block = css(".block:focus")
  if tab.count(block) == 0 { none } else { tab.attribute(block, "aria-label") }
}

// A block is known by its kind and its start, except that a coil's one repair can be brought
// forward.
fn is_same_block(label: Str, other: Str) -> Bool {
  if label.starts_with("Repair") { return other.starts_with("Repair") }
  label.cut(',').0 == other.cut(',').0 and start_time(label) == start_time(other)
}

// Presses a key, or else lets up to two hours pass at the fastest speed.
fn check_a_step(tab: BrowserTab, row: Str, edit rng: random.Rng) {
  (was, had_tip) = (focused_label(tab), tab.count(role(:tooltip)) == 1)
  is_key = rng.below(2) == 0
  if is_key { tab.press(keys[rng.below(keys.size)]) } else { wait(100ms * (1 + rng.below(20))) }

  (focused, tips) = (focused_label(tab), tab.texts(role(:tooltip)))
  expect tab.count(css("{lane_of(row)} :focus")) == 1
  expect tips.size <= 1 and tips.all(tip => tip == focused)
  old_label = was else return
  if old_label.starts_with("Booked") { return }
  if labels_in(tab, row).any(label => is_same_block(old_label, label)) {
    expect focused is some(label) and is_same_block(old_label, label)
    if had_tip and not is_key { expect tips.size == 1 }
  } else {
    expect tips == []
  }
}

test "whatever happens, the focus keeps to its block or else its row, and a tip is true" {
  set_time_limit(120s)
  place = each(0..9)
  (row, lane) = (row_names[place], lane_of(row_names[place]))
  var rng = random.new(place)
  tab = open_paused()
  tab.click("1 h/s")
  for _ in 0..5 {
    // A tip opens as the focus comes to its block, if the keyboard was the last thing used.
    tab.click(if row.starts_with("Door") { role(:button, "1 h/s") } else { css("{lane} .heading") })
    tab.press(keys[rng.below(keys.size)])
    tab.focus(css("{lane} .block:nth-child({2 + rng.below(tab.count(css("{lane} .block")))})"))
    expect tab.texts(role(:tooltip)).first() == focused_label(tab)
    for _ in 0..4 { check_a_step(tab, row, edit rng) }
  }
}
