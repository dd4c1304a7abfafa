// Repairing a coil, as the operator sees it. The page opens at 17:22, with A1 melting.
import test_tabs { BrowserTab, css }

import ./browsing { open_paused, run_until, said_of, stage_of }
import ./isolating { flip_isolate, has_block, open_with_a1_leaking, twins_tags }

with test_tabs

pub fn isolate_and_repair(tab: BrowserTab) {
  tab.click("Isolate")
  tab.click("Repair")
}

fn expect_stage(tab: BrowserTab, time: Str, coil: Int, stage: Str) {
  run_until(tab, time)
  name = ["A1", "A2", "B1", "B2", "C1", "C2"][coil]
  expect stage_of(tab, name) == stage and twins_tags(tab)[coil] == "{name} {stage}"
}

fn expect_repair_to_end(tab: BrowserTab, name: Str, time: Str) {
  expect said_of(tab, name).contains("will end at {time}.")
}

test "a leaking coil is repaired in two hours, and then drains, chills and rests" {
  tab = open_with_a1_leaking()
  isolate_and_repair(tab)
  expect_repair_to_end(tab, "A1", "20:22")
  expect has_block(tab, 0, "Booked, 06:29")
  for _ in 0..2 {
    expect tab.texts(css(".tag"))[0] == "A1 Under repair" and tab.count(css(".jammed")) == 1
    tab.click("+1 hour")
  }

  expect tab.value("Jam a valve") == "free" and not tab.is_checked("Isolate")
  tab.click("Twin on timers")
  expect tab.count(css(".jammed")) == 0
  tab.click("Console's freezer")
  expect_stage(tab, "20:22", 0, "Draining")
  expect_stage(tab, "20:27", 0, "Draining")
  expect_stage(tab, "20:28", 0, "Chilling")
  expect_stage(tab, "20:30", 0, "Chilling")
  expect_stage(tab, "20:31", 0, "Cooling")
}

test "repairs go in the order asked, and a return withdraws one that's waiting" {
  tab = open_paused()
  flip_isolate(tab, ["B1", "C1", "C2"])
  for name in ["C1", "B1", "C2"] {
    tab.click("Coil {name}")
    tab.click("Repair")
    expect tab.is_disabled("Repair")
  }

  for (name, time) in [("C1", "19:22"), ("B1", "21:22"), ("C2", "23:22")] {
    expect_repair_to_end(tab, name, time)
  }

  expect tab.texts(css(".standing"))[2..]
    == ["Awaiting repair", "Not due", "Under repair", "Awaiting repair"]
  expect twins_tags(tab)[4..] == ["C1 Under repair", "C2 Awaiting repair"]
  tab.click("+1 hour")
  expect said_of(tab, "C1").ends_with("It can't be returned while it's being worked on.")
  expect tab.is_disabled("Isolate")
  flip_isolate(tab, ["B1"])
  expect_repair_to_end(tab, "C2", "21:22")
  expect_stage(tab, "18:30", 2, "Chilling")
  expect_stage(tab, "18:31", 2, "Cooling")
  tab.click("+1 hour")
  expect stage_of(tab, "C1") == "Cooling" and stage_of(tab, "C2") == "Under repair"
  for _ in 0..2 { tab.click("+1 hour") }
  expect_stage(tab, "21:31", 5, "Cooling")
}

test "a repair ends \"No gas\" and the long rests, and the next defrost works" {
  set_time_limit(120s)
  tab = open_paused()
  tab.type("Jam a valve", "Gas valve won't open")
  tab.click("+1 hour")
  expect tab.texts(css(".tag"))[0] == "A1 No gas"
  isolate_and_repair(tab)
  expect has_block(tab, 0, "Booked, 21:33")
  for _ in 0..2 { tab.click("+1 hour") }
  expect tab.texts(css(".tag"))[0] == "A1 Draining"
  expect_stage(tab, "20:30", 0, "Chilling")
  expect_stage(tab, "20:31", 0, "Cooling")
  run_until(tab, "20:41")
  expect said_of(tab, "A1") == "It has had a turn, and rests until 21:31."
  tab.click("+1 hour")
  expect tab.texts(css(".turn"))[0].starts_with("At 21:33 the scheduler took A1")
  run_until(tab, "22:00")
  expect tab.attribute(css("#bay-0 .gas-line + .cooler .frost rect"), "opacity") == "0"
}

test "clearing a jam changes no isolation or repair" {
  tab = open_with_a1_leaking()
  isolate_and_repair(tab)
  tab.type("Jam a valve", "No jam")
  expect tab.count(css(".jammed")) == 0 and stage_of(tab, "A1") == "Under repair"
  expect_repair_to_end(tab, "A1", "20:22")
}

test "the keys order a repair only for an isolated coil, and can't return one that's under repair" {
  tab = open_paused()
  tab.press("r")
  expect tab.is_visible("A1 has to be isolated before it can be repaired.")
    and tab.is_disabled("Repair")
  for key in ["i", "r", "r", "i"] { tab.press(key) }
  expect tab.is_visible("A1 can't be returned until its repair ends.")
  expect stage_of(tab, "A1") == "Under repair" and tab.is_checked("Isolate")
  expect_repair_to_end(tab, "A1", "19:22")
}

test "each alarm advises a repair, which works from the keyboard" {
  tab = open_paused()
  tab.type(
    "Jam a valve",
    each("Gas valve won't open", "Gas valve won't close", "Refrigerant valve shut"),
  )
  tab.click("+1 hour")
  expect tab.texts(css(".why.alarm"))[0].lower_ascii().contains("isolate it")
  expect tab.texts(css(".why.alarm"))[0].ends_with("order its repair.")
  tab.focus("Hold")
  for key in ["tab", "space", "tab", "enter"] { tab.press(key) }
  expect stage_of(tab, "A1") == "Under repair"
  for _ in 0..3 { tab.press("h") }
  expect stage_of(tab, "A1") == "Cooling" and tab.count(css(".alarmed, .jammed")) == 0
}

test "the guide has a repair to try, and its keys" {
  tab = open_paused()
  tab.click("How it works")
  expect tab.has_text(css(".guide ul"), "isolate that coil, order its repair")
  expect tab.is_visible("Isolate it, or return it") and tab.is_visible("Order its repair")
}
