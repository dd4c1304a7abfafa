// Isolating and returning a coil, as the operator sees it. The page opens at 17:22, with A1 melting
// and A2 covering for it. In the twin, C2 is melting.
import test_tabs { css }

import ./browsing {
  a1s_frost, flip_isolate, has_block, labels_in, open_paused, open_with_a1_leaking, run_for,
  run_until, said_of, score, stage_of, twins_tags,
}

with test_tabs

test "a leak that's left for a day wastes electricity and warms both freezers" {
  tab = open_with_a1_leaking()
  tab.click("+1 day")
  expect score(tab, "Electricity") == ["1372 kWh", "1447 kWh"]
  expect score(tab, "Air above −18 °C") == ["405 min", "405 min"]
}

test "isolating a leaking coil stops the waste at once" {
  tab = open_with_a1_leaking()
  tab.click("Isolate")
  expect tab.is_visible("Hot gas: 5 cooling, 0 drawing gas. 1 coil can be spared for a defrost.")
  expect tab.count(css("#coil-lane-0 .kind-booked")) == 0
  tab.click("+1 day")
  expect score(tab, "Electricity") == ["1114 kWh", "1187 kWh"]
  expect score(tab, "Air above −18 °C") == ["44 min", "136 min"]
}

test "an isolated coil looks shut off in both pictures, and says so in place of its alarm" {
  tab = open_with_a1_leaking()
  tab.click("Isolate")
  expect tab.is_checked("Isolate") and tab.count(css(".alarmed")) == 0
  expect tab.texts(css("#coil-lane-0 .standing, .stages li")) == ["Isolated", "Isolated"]
  expect said_of(tab, "A1")
    == "Its hand valves are shut and its fan is off, until you return it or have it repaired."
  for freezer in ["Console's freezer", "Twin on timers"] {
    tab.click(freezer)
    expect tab.texts(css(".tag"))[0] == "A1 Isolated"
    expect tab.count(css(".shut-off")) == 1 and tab.count(css("#bay-0 .shut-off")) == 1
    expect tab.count(css(".heated, .lending")) == 0 and tab.count(css(".blowing")) == 5
  }
}

test "a valve that was stuck open leaks again on return, in both freezers" {
  tab = open_with_a1_leaking()
  tab.click("Isolate")
  tab.click("+1 hour")
  tab.click("Isolate")
  run_until(tab, "19:23")
  expect tab.texts(css(".tag"))[0] == "A1 Gas leak"
  tab.click("+1 hour")
  expect tab.texts(css("#fan")) == ["Off"]
  tab.click("Twin on timers")
  expect tab.texts(css(".tag"))[0] == "A1 Draining"
  expect tab.count(css("#bay-0 .gas-line + .cooler.heated")) == 1
}

test "nothing defrosts an isolated coil, and it comes back with its frost" {
  tab = open_paused()
  tab.click("Isolate")
  tab.press("d")
  expect tab.is_visible("A1 is isolated, so nothing can defrost it.")
  expect tab.is_disabled("Defrost now") and stage_of(tab, "A1") == "Isolated"
  tab.click("+1 hour")
  expect has_block(tab, "A1", "Defrost, 17:18 to 17:22")
  expect has_block(tab, "A2", "Defrost, 17:23 to 17:48")
  tab.click("Isolate")
  run_until(tab, "18:30")
  expect stage_of(tab, "A1") == "Chilling"
  run_until(tab, "18:31")
  expect stage_of(tab, "A1") == "Cooling"
  expect a1s_frost(tab) == "0.44"
  tab.click("+1 hour")
  expect tab.texts(css(".turn"))[0].starts_with("At 19:31 the scheduler took A1")
  expect tab.count(css("#coil-lane-0 .kind-timer")) == 0
  for _ in 0..5 { tab.click("+1 hour") }
  expect has_block(tab, "A1", "Timers' defrost, 00:00 to 00:31")
}

test "a coil that's returned at once still drains and chills, and that's no defrost" {
  tab = open_paused()
  flip_isolate(tab, ["B1", "B1"])
  for (time, stage) in [
    ("17:27", "Draining"), ("17:28", "Chilling"), ("17:30", "Chilling"), ("17:31", "Cooling"),
  ] {
    run_until(tab, time)
    expect stage_of(tab, "B1") == stage and twins_tags(tab)[2] == "B1 {stage}"
  }

  run_until(tab, "17:34")
  expect score(tab, "Defrosts") == ["12", "24"]

  // A rest shows only on a coil that's due.
  run_until(tab, "17:41")
  tab.type(css("#threshold"), "15")
  expect said_of(tab, "B1") == "It's due, but rests until 18:31."
}

test "isolating is never refused, though it cuts other melts short" {
  tab = open_paused()
  flip_isolate(tab, ["A2", "B1", "B2", "C1"])
  run_until(tab, "17:23")
  expect said_of(tab, "A1") == "Its defrost was cut short because too few coils were cooling."
  for (time, stage) in [("17:23", "Draining"), ("17:31", "Chilling"), ("17:32", "Cooling")] {
    run_until(tab, time)
    expect stage_of(tab, "A1") == stage and twins_tags(tab)[5] == "C2 {stage}"
  }
}

test "a key isolates the selected coil, and returns it" {
  tab = open_paused()
  for key in ["n", "i"] { tab.press(key) }
  expect tab.texts(css(".tag"))[1] == "A2 Isolated" and tab.is_checked("Isolate")
  tab.press("i")
  expect tab.texts(css(".tag"))[1] == "A2 Draining" and not tab.is_checked("Isolate")
}

test "a returned coil can't be defrosted while it drains, and isn't said to be defrosting" {
  tab = open_paused()
  tab.click("Coil B1")
  for key in ["i", "i", "d"] { tab.press(key) }
  expect tab.is_visible("B1 can't start a defrost until its fan restarts.")
  expect stage_of(tab, "B1") == "Draining" and not tab.has_text(css(".toasts"), "defrosting")
}

test "a coil still says that it was cut short once its last supplier is isolated too" {
  tab = open_paused()
  flip_isolate(tab, ["A2", "B1", "B2", "C1"])
  run_until(tab, "17:23")
  flip_isolate(tab, ["C2"])
  expect said_of(tab, "A1") == "Its defrost was cut short because too few coils were cooling."
}

test "a timer that rings while its returned coil drains loses its turn" {
  tab = open_paused()
  run_for(tab, 33)
  flip_isolate(tab, ["A1", "A1"])
  tab.click("+1 hour")
  expect has_block(tab, "A1", "Isolated, 17:55 to 17:55")
  expect labels_in(tab, "A1", kind: :timer) == []
  for _ in 0..6 { tab.click("+1 hour") }
  expect labels_in(tab, "A1", kind: :timer) == ["Timers' defrost, 00:00 to 00:37"]
}
