import test_tabs { BrowserTab, css }

import ../browsing {
  flip_isolate, isolate_and_repair, open_paused, open_with_a1_denied_gas, open_with_a1_leaking,
  open_with_a1s_defrost_dropped, said_of, stage_of, starve,
}

with test_tabs

const nothing_yet = "No alarm has been raised, and no coil has been isolated."

fn logged(tab: BrowserTab) -> List<Text> {
  tab.texts(css("#log tr:has(.row-link) td")).chunks(3).map(cells => cells.join(" "))
}

test "the log has a leak and its repair, newest first" {
  tab = open_with_a1_leaking()
  isolate_and_repair(tab)
  tab.click("+1 day")
  expect logged(tab) == [
    "Day 2 20:22 A1 Returned",
    "Day 2 20:22 A1 Repaired",
    "Day 2 18:23 A1 \"Gas leak\" cleared",
    "Day 2 18:22 A1 Isolated",
    "Day 2 17:37 A1 \"Gas leak\" raised",
  ]
}

test "\"No gas\" is cleared as the repair ends, and not before" {
  tab = open_with_a1_denied_gas()
  isolate_and_repair(tab)
  for _ in 0..2 { tab.click("+1 hour") }
  expect logged(tab) == [
    "Day 2 20:22 A1 Returned",
    "Day 2 20:22 A1 \"No gas\" cleared",
    "Day 2 20:22 A1 Repaired",
    "Day 2 18:22 A1 Isolated",
    "Day 2 17:23 A1 \"No gas\" raised",
  ]
}

test "a repair's defrost that's refused is logged above the return" {
  tab = open_with_a1s_defrost_dropped()
  expect logged(tab)[..4] == [
    "Day 2 20:22 A1 Defrost dropped: too few coils cooling",
    "Day 2 20:22 A1 Returned",
    "Day 2 20:22 A1 \"No gas\" cleared",
    "Day 2 20:22 A1 Repaired",
  ]
}

test "on a phone, the whole of a dropped defrost's entry can be read" {
  set_time_limit(120s)
  tab = open_with_a1s_defrost_dropped()
  tab.resize(360, 800)
  (log, entry) = (tab.bounding_box(css("#log")), tab.bounding_boxes(css("#log .what"))[0])
  expect entry.x + entry.width < log.x + log.width
}

test "a return by the switch drops no defrost, though the coil shows \"No gas\"" {
  tab = open_with_a1_denied_gas()
  flip_isolate(tab, ["A1", "A1"])
  expect logged(tab)
    == ["Day 2 18:22 A1 Returned", "Day 2 18:22 A1 Isolated", "Day 2 17:23 A1 \"No gas\" raised"]
}

test "\"Starved\" wipes \"No gas\", so the repair has no defrost to start or to drop" {
  tab = open_with_a1_denied_gas()
  starve(tab, ["A1"])
  tab.click("+1 hour")
  isolate_and_repair(tab)
  expect said_of(tab, "A1")
    == "Its repair will end at 21:22. It can't be returned while it's being worked on."
  for _ in 0..2 { tab.click("+1 hour") }
  expect stage_of(tab, "A1") == "Draining"
  expect logged(tab) == [
    "Day 2 21:22 A1 Returned",
    "Day 2 21:22 A1 Repaired",
    "Day 2 19:23 A1 \"Starved\" cleared",
    "Day 2 19:22 A1 Isolated",
    "Day 2 18:23 A1 \"Starved\" raised",
    "Day 2 18:23 A1 \"No gas\" cleared",
    "Day 2 17:23 A1 \"No gas\" raised",
  ]
}

test "a jam that has raised no alarm leaves no trace in the log, even when it's repaired" {
  tab = open_paused()
  tab.click("Coil C1")
  tab.type("Jam a valve", each("No jam", "Gas valve won't open", "Gas valve won't close"))
  tab.click("+1 hour")
  expect logged(tab) == [] and tab.is_visible(nothing_yet)
  isolate_and_repair(tab)
  for _ in 0..2 { tab.click("+1 hour") }
  expect logged(tab)
    == ["Day 2 20:22 C1 Returned", "Day 2 20:22 C1 Repaired", "Day 2 18:22 C1 Isolated"]
}

test "picking an entry selects its coil, by pointer or by keyboard" {
  tab = open_paused()
  flip_isolate(tab, ["B2", "C1", "A2"])
  tab.click("B2, Day 2 17:22, Isolated")
  expect tab.texts(css("#inspector h2, #log [aria-current]")) == ["Coil B2", "B2"]
  tab.press("shift+tab")
  tab.press("enter")
  expect tab.texts(css("#inspector h2, #log [aria-current]")) == ["Coil C1", "C1"]
}

test "on a phone, a full log fits, and the keyboard reaches the oldest of its hundred entries" {
  set_time_limit(120s)
  tab = open_paused()
  tab.resize(360, 800)

  // The first of these 101 entries is dropped.
  flip_isolate(tab, ["C2", "B2"])
  tab.click("Coil A2")
  for _ in 0..99 { tab.press("i") }
  expect logged(tab).size == 100 and not tab.overflows_horizontally(css("html"))
  tab.focus(css("#timer-gas"))
  while tab.count(css("#log .row-link:focus")) == 0 { tab.press("tab") }
  for _ in 0..99 { tab.press("tab") }
  tab.press("enter")
  expect tab.texts(css("#inspector h2")) == ["Coil B2"]
  expect logged(tab).last() == "Day 2 17:22 B2 Isolated"
}

test "starting over empties the log, and undoes every isolation and repair" {
  tab = open_paused()
  opening = tab.screen()
  isolate_and_repair(tab)
  tab.click("Coil B1")
  isolate_and_repair(tab)
  tab.click("+1 hour")
  tab.click("Coil A1")
  expect logged(tab).size == 2
  tab.click("Start over")
  tab.click("Reset")
  expect tab.screen() == opening and tab.is_visible(nothing_yet)
  for _ in 0..4 { tab.click("+1 hour") }
  expect logged(tab) == []
}
