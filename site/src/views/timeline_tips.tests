// The timeline's tips and its focus, while the clock runs. A minute takes 500 ms at the first
// speed.
import random
import test_tabs { BrowserTab, css, role, wait }

import ../browsing { open_paused }

with test_tabs

fn clock_and_tips(tab: BrowserTab) -> List<Text> {
  tab.texts(css(".clock")) + tab.texts(role(:tooltip))
}

test "the focus stays on a defrost as the clock runs, and its tip keeps up" {
  tab = open_paused()
  tab.click("Run")
  tab.click(css("#coil-lane-0 .heading"))
  tab.press("tab")
  wait(9100ms)
  expect clock_and_tips(tab) == ["Day 2 17:40", "Defrost, 17:18 to 17:40"]
  wait(6s)
  expect clock_and_tips(tab) == ["Day 2 17:52", "Defrost, 17:18 to 17:45"]
  expect tab.is_focused(role(:img, "Defrost, 17:18 to 17:45"))
}

test "a tip keeps up under a resting pointer" {
  tab = open_paused()
  tab.click("Run")
  tab.point_at(role(:img, "Defrost, 17:18 to 17:22"), 1.0, 5.0)
  wait(9100ms)
  expect clock_and_tips(tab) == ["Day 2 17:40", "Defrost, 17:18 to 17:40"]
}

// None of these moves the focus.
const keys = ["h", "n", "d", "e", "i", "i", "r"]

fn labels_in(tab: BrowserTab, lane: Str) -> List<Text> {
  var labels = List<Text>()
  for position in 2..=tab.count(css("{lane} .block")) + 1 {
    labels.push(label_of(tab, "{lane} .block:nth-child({position})") else panic("it has no label"))
  }

  labels
}

fn label_of(tab: BrowserTab, selector: Str) -> Text? {
  if tab.count(css(selector)) == 0 { none } else { tab.attribute(css(selector), "aria-label") }
}

// A block is known by its kind and its start, except that a coil's one repair can be brought
// forward.
fn is_same_block(label: Str, other: Str) -> Bool {
  if label.starts_with("Repair") { return other.starts_with("Repair") }
  starts = [label, other].map(one => one[(one.find(':') else panic("it has no time")) - 2..][..5])
  label.cut(',').0 == other.cut(',').0 and starts[0] == starts[1]
}

// Presses a key, or else lets up to two hours pass at the fastest speed.
fn check_a_step(tab: BrowserTab, lane: Str, edit rng: random.Rng) {
  (was, had_tip) = (label_of(tab, ".block:focus"), tab.count(role(:tooltip)) == 1)
  is_key = rng.below(2) == 0
  if is_key { tab.press(keys[rng.below(keys.size)]) } else { wait(100ms * (1 + rng.below(20))) }

  (focused, tips) = (label_of(tab, ".block:focus"), tab.texts(role(:tooltip)))
  expect tab.count(css("{lane} :focus")) == 1
  expect tips.size <= 1 and tips.all(tip => tip == focused)
  old_label = was else return
  if old_label.starts_with("Booked") { return }
  if labels_in(tab, lane).any(label => is_same_block(old_label, label)) {
    expect focused is some(label) and is_same_block(old_label, label)
    if had_tip and not is_key { expect tips.size == 1 }
  } else {
    expect tips == []
  }
}

test "whatever happens, the focus keeps to its block or else its row, and a tip is true" {
  set_time_limit(120s)
  row = each(0..9)
  var rng = random.new(row)
  tab = open_paused()
  tab.click("1 h/s")

  // The axis comes first, and each bay has its door's row and then its coils'.
  lane = ".lane:nth-child({row + 2})"
  for _ in 0..5 {
    if row % 3 != 0 { tab.click(css("{lane} .heading")) }

    // The focus brings up a tip only if the keyboard was the last thing used.
    tab.press(keys[rng.below(keys.size)])
    tab.focus(css("{lane} .block:nth-child({2 + rng.below(tab.count(css("{lane} .block")))})"))
    expect tab.texts(role(:tooltip)).first() == label_of(tab, ".block:focus")
    for _ in 0..4 { check_a_step(tab, lane, edit rng) }
  }
}
