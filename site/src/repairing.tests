// Repairing a coil, as the operator sees it. The page opens at 17:22, with A1 melting.
import test_tabs { BrowserTab, css }

import ./browsing {
  a1s_frost, coil_names, flip_isolate, has_block, isolate_and_repair, labels_in, open_paused,
  open_with_a1_denied_gas, open_with_a1_leaking, open_with_a1s_defrost_dropped, run_until, said_of,
  score, stage_of, start_times, twins_tags,
}

with test_tabs

fn expect_stage(tab: BrowserTab, time: Str, coil: Int, stage: Str) {
  run_until(tab, time)
  name = coil_names[coil]
  expect stage_of(tab, name) == stage and twins_tags(tab)[coil] == "{name} {stage}"
}

fn expect_repair_to_end(tab: BrowserTab, name: Str, time: Str) {
  expect said_of(tab, name).contains("will end at {time}.")
}

test "a leaking coil is repaired in two hours, and then drains, chills and rests" {
  tab = open_with_a1_leaking()
  isolate_and_repair(tab)
  expect said_of(tab, "A1")
    == "Its repair will end at 20:22. It can't be returned while it's being worked on."
  expect labels_in(tab, "A1", kind: :booked)[0] == "Booked, 06:29 to 06:55"
  for _ in 0..2 {
    expect tab.texts(css(".tag"))[0] == "A1 Under repair" and tab.count(css(".jammed")) == 1
    tab.click("+1 hour")
  }

  expect tab.value("Jam a valve") == "free" and not tab.is_checked("Isolate")
  tab.click("Twin on timers")
  expect tab.count(css(".jammed")) == 0
  tab.click("Console's freezer")
  expect_stage(tab, "20:22", 0, "Draining")
  expect_stage(tab, "20:27", 0, "Draining")
  expect_stage(tab, "20:28", 0, "Chilling")
  expect_stage(tab, "20:30", 0, "Chilling")
  expect_stage(tab, "20:31", 0, "Cooling")
}

test "repairs go in the order asked, and a return withdraws one that's waiting" {
  tab = open_paused()
  flip_isolate(tab, ["B1", "C1", "C2"])
  for name in ["C1", "B1", "C2"] {
    tab.click("Coil {name}")
    tab.click("Repair")
    expect tab.is_disabled("Repair")
  }

  for (name, time) in [("C1", "19:22"), ("B1", "21:22"), ("C2", "23:22")] {
    expect_repair_to_end(tab, name, time)
  }

  expect tab.texts(css(".standing"))[2..]
    == ["Awaiting repair", "Not due", "Under repair", "Awaiting repair"]
  expect twins_tags(tab)[4..] == ["C1 Under repair", "C2 Awaiting repair"]
  tab.click("+1 hour")
  expect said_of(tab, "C1").ends_with("It can't be returned while it's being worked on.")
  expect tab.is_disabled("Isolate")
  flip_isolate(tab, ["B1"])
  expect_repair_to_end(tab, "C2", "21:22")
  expect_stage(tab, "18:30", 2, "Chilling")
  expect_stage(tab, "18:31", 2, "Cooling")
  tab.click("+1 hour")
  expect stage_of(tab, "C1") == "Cooling" and stage_of(tab, "C2") == "Under repair"
  for _ in 0..2 { tab.click("+1 hour") }
  expect_stage(tab, "21:31", 5, "Cooling")
}

test "a repair that clears \"No gas\" ends in a defrost, but not in the twin" {
  set_time_limit(120s)
  tab = open_with_a1_denied_gas()
  isolate_and_repair(tab)
  expect labels_in(tab, "A1", kind: :booked)[0] == "Booked, 20:22 to 20:48"
  tab.click("+1 hour")
  for (time, ours, twins) in [
    ("20:21", "Under repair", "Under repair"),
    ("20:22", "Pumping out", "Draining"),
    ("20:24", "Pumping out", "Draining"),
    ("20:25", "Melting", "Draining"),
    ("20:30", "Melting", "Chilling"),
    ("20:31", "Melting", "Cooling"),
    ("20:38", "Melting", "Cooling"),
    ("20:39", "Draining", "Cooling"),
    ("20:47", "Chilling", "Cooling"),
    ("20:48", "Cooling", "Cooling"),
  ] {
    run_until(tab, time)
    expect tab.texts(css(".tag"))[0] == "A1 {ours}" and twins_tags(tab)[0] == "A1 {twins}"
  }

  expect a1s_frost(tab) == "0" and has_block(tab, "A1", "Defrost, 20:22 to 20:48")
  expect has_block(tab, "A1", "Isolated, 18:22 to 20:22")
  run_until(tab, "21:02")
  expect score(tab, "Defrosts") == ["13", "24"]
  expect tab.texts(css(".turn"))[0].starts_with("At 19:41 the scheduler took B1")
}

test "the panel says that a defrost will follow a \"No gas\" repair, whether or not it's waiting" {
  tab = open_with_a1_denied_gas()
  tab.click("Isolate")
  expect not said_of(tab, "A1").contains("defrost")
  sequel = "A defrost will follow, if enough other coils are cooling to supply it."
  if each(false, true) {
    tab.click("Coil C1")
    isolate_and_repair(tab)
    tab.click("Coil A1")
    tab.click("Repair")
    expect said_of(tab, "A1")
      == "Its repair is waiting its turn, and will end at 22:22. {sequel} Returning it withdraws the repair."
  } else {
    tab.click("Repair")
    expect said_of(tab, "A1")
      == "Its repair will end at 20:22. {sequel} It can't be returned while it's being worked on."
  }
}

test "neither a hold nor a propped door stops a repair's defrost" {
  set_time_limit(120s)
  tab = open_with_a1_denied_gas()
  isolate_and_repair(tab)
  tab.click("Hold")
  tab.click("Prop door A")
  expect labels_in(tab, "A1", kind: :booked)[0] == "Booked, 20:22 to 20:48"
  for _ in 0..2 { tab.click("+1 hour") }
  expect stage_of(tab, "A1") == "Pumping out"
  run_until(tab, "20:47")
  expect stage_of(tab, "A1") == "Chilling"
  run_until(tab, "20:48")
  expect stage_of(tab, "A1") == "Cooling" and tab.is_checked("Hold")
}

test "a repair's defrost can be ended early, which leaves the frost" {
  tab = open_with_a1_denied_gas()
  isolate_and_repair(tab)
  frost = a1s_frost(tab)
  for _ in 0..2 { tab.click("+1 hour") }
  tab.click("End early")
  expect_stage(tab, "20:22", 0, "Draining")
  expect_stage(tab, "20:30", 0, "Chilling")
  expect_stage(tab, "20:31", 0, "Cooling")
  expect a1s_frost(tab) == frost and frost != "0"

  // The three-hour rests are over, though no gas has come yet.
  run_until(tab, "20:41")
  expect said_of(tab, "A1") == "It's due, but rests until 21:31."
}

test "a return by the switch starts no defrost, and \"No gas\" stands" {
  tab = open_with_a1_denied_gas()
  tab.click("Isolate")
  tab.type("Jam a valve", "No jam")
  tab.click("Isolate")
  for (time, stage) in [("18:22", "Draining"), ("18:30", "Chilling"), ("18:31", "Cooling")] {
    run_until(tab, time)
    expect stage_of(tab, "A1") == stage and tab.texts(css(".tag"))[0] == "A1 No gas"
  }

  expect not start_times(tab, "A1", :defrost).has("18:22")
}

test "a gas valve that has raised no alarm is repaired with no defrost" {
  tab = open_paused()
  tab.click("Coil B1")
  tab.type("Jam a valve", "Gas valve won't open")
  isolate_and_repair(tab)
  expect not said_of(tab, "B1").contains("defrost")
  expect labels_in(tab, "B1", kind: :booked)[0] == "Booked, 21:20 to 21:46"
  for _ in 0..2 { tab.click("+1 hour") }
  expect_stage(tab, "19:22", 2, "Draining")
  expect_stage(tab, "19:30", 2, "Chilling")
  expect_stage(tab, "19:31", 2, "Cooling")
  expect not start_times(tab, "B1", :defrost).has("19:22")
}

test "clearing a jam changes no isolation or repair" {
  tab = open_with_a1_leaking()
  isolate_and_repair(tab)
  tab.type("Jam a valve", "No jam")
  expect tab.count(css(".jammed")) == 0 and stage_of(tab, "A1") == "Under repair"
  expect_repair_to_end(tab, "A1", "20:22")
}

test "the keys order a repair only for an isolated coil, and can't return one that's under repair" {
  tab = open_paused()
  tab.press("r")
  expect tab.is_visible("A1 has to be isolated before it can be repaired.")
    and tab.is_disabled("Repair")
  for key in ["i", "r", "r", "i"] { tab.press(key) }
  expect tab.is_visible("A1 can't be returned until its repair ends.")
  expect stage_of(tab, "A1") == "Under repair" and tab.is_checked("Isolate")
  expect_repair_to_end(tab, "A1", "19:22")
}

test "each alarm advises a repair, which works from the keyboard" {
  tab = open_paused()
  tab.type(
    "Jam a valve",
    each("Gas valve won't open", "Gas valve won't close", "Refrigerant valve shut"),
  )
  tab.click("+1 hour")
  expect tab.texts(css(".why.alarm"))[0].lower_ascii().contains("isolate it")
  expect tab.texts(css(".why.alarm"))[0].ends_with("order its repair.")
  tab.focus("Hold")
  for key in ["tab", "space", "tab", "enter"] { tab.press(key) }
  expect stage_of(tab, "A1") == "Under repair"
  for _ in 0..3 { tab.press("h") }
  expect stage_of(tab, "A1") == "Cooling" and tab.count(css(".alarmed, .jammed")) == 0
}

test "the guide has a repair to try, and its keys" {
  tab = open_paused()
  tab.click("How it works")
  expect tab.has_text(css(".guide ul"), "isolate that coil, order its repair")
  expect tab.is_visible("Isolate it, or return it") and tab.is_visible("Order its repair")
}

const without_defrost = "It was returned without its defrost because too few coils were cooling."

test "a coil whose repair's defrost is refused says so until its fan restarts" {
  tab = open_with_a1s_defrost_dropped()
  for (time, stage) in [("20:22", "Draining"), ("20:30", "Chilling")] {
    run_until(tab, time)
    expect (stage_of(tab, "A1"), said_of(tab, "A1")) == (stage, without_defrost)
  }

  run_until(tab, "20:31")
  expect said_of(tab, "A1") == "Its frost can't be judged until it has been cooling for a while."
}

test "a coil whose repair's defrost was refused only rests, and is then the scheduler's to take" {
  tab = open_with_a1s_defrost_dropped()
  tab.click("+1 hour")
  expect said_of(tab, "A1") == "It's due, but rests until 21:31."
  run_until(tab, "21:33")
  expect tab.texts(css(".turn"))[0].starts_with("At 21:33 the scheduler took A1")
}

test "an alarm is shown in place of a dropped defrost, and isolating the coil forgets it" {
  tab = open_with_a1s_defrost_dropped()
  tab.click("Coil A1")
  if each(true, false) {
    tab.type("Jam a valve", "Refrigerant valve shut")
    run_until(tab, "20:29")
    expect said_of(tab, "A1").starts_with("No refrigerant is reaching it")
    tab.type("Jam a valve", "No jam")
    run_until(tab, "20:30")
    expect said_of(tab, "A1") == without_defrost
  } else {
    tab.click("Isolate")
    expect said_of(tab, "A1").starts_with("Its hand valves are shut")
    tab.click("Isolate")
    expect said_of(tab, "A1") == "It has to drip for 6 more min with the gas off."
  }
}
