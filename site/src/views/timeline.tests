import test_tabs { BrowserTab, css, role }

import ../browsing { has_block, labels_in, open_paused, run_for, start_times, style_of }
import ../rules/situations { at_opening, on_day, untouched_until }

with test_tabs

test "each coil's row has its estimate and its standing" {
  tab = open_paused()
  expect tab.texts(css(".estimate")) == at_opening().gauges.map(gauge => kilograms(gauge.frost()))
  expect tab.texts(css(".standing"))
    == ["Melting", "Covering A1", "Not due", "Not due", "Not due", "Not due"]
}

test "a coil's bar shows its estimate against the threshold" {
  tab = open_paused()
  tab.type(css("#threshold"), "60")
  expect tab.texts(css("#coil-lane-2 .estimate")) == ["29 kg"]
  expect style_of(tab, "#coil-lane-2 .fill").contains("width: 29%")
  expect style_of(tab, "#coil-lane-2 .notch").contains("left: 60%")
}

test "the axis is labeled every two hours, apart from the time that's next to Now" {
  tab = open_paused()
  expect tab.texts(css(".axis > span")).join(" ")
    == "12:00 14:00 16:00 20:00 22:00 00:00 02:00 04:00 06:00"

  // Noon is 38 minutes into the axis's 1,200, and now is 360.
  expect style_of(tab, ".axis > span:first-child").contains("left: 3.17%")
  expect style_of(tab, ".axis > b").contains("left: 30")
}

test "a door's row says when it's propped" {
  tab = open_paused()
  tab.click("Prop door B")
  expect tab.texts(css(".door-lane > .note")) == ["Door A", "Door B, propped open", "Door C"]
}

test "trucks, defrosts and the timers' turns are in their own rows, at their own times" {
  tab = open_paused()
  expect has_block(tab, "A1", "Defrost, 17:18 to 17:22")
  expect has_block(tab, "B1", "Timers' defrost, 13:00 to 13:37")
  expect has_block(tab, "Door C", "Truck, 17:03 to 17:35")

  // The axis begins at 11:22 and spans 1,200 minutes. This truck is 341 in, and stays for 32.
  style = tab.attribute(css("[aria-label=\"Truck, 17:03 to 17:35\"]"), "style") else ""
  expect style.contains("left: 28.42%") and style.contains("width: 2.67%")
}

test "a booking makes way for a truck, and is then kept" {
  tab = open_paused()
  expect has_block(tab, "A2", "Booked, 17:44 to 18:10")
  tab.click("Call truck to door A")
  expect has_block(tab, "A2", "Booked, 18:22 to 18:48")
  tab.click("+1 hour")
  run_for(tab, 2)
  expect has_block(tab, "A2", "Defrost, 18:22 to 18:24")
}

test "a booking that runs off the timeline gives its whole 26 minutes, and is drawn to the edge" {
  tab = open_paused()
  for _ in 0..4 { tab.click("+1 hour") }
  expect labels_in(tab, "A1").last() == "Booked, 11:08 to 11:34"
  expect labels_in(tab, "B1").last() == "Booked, 11:09 to 11:35"

  // The axis ends at 11:22, so 14 of A1's minutes are among its 1,200.
  style = style_of(tab, "#coil-lane-0 .block:last-child")
  expect style.contains("left: 98.83%") and style.contains("width: 1.17%")
}

test "a hold cancels a coil's bookings, but the operator can still defrost it" {
  tab = open_paused()
  tab.click(css("#coil-lane-2 .heading"))
  expect tab.count(css("#coil-lane-2 .kind-booked")) > 0
  tab.click("Hold")
  expect tab.count(css("#coil-lane-2 .kind-booked")) == 0
  tab.click("Defrost now")
  run_for(tab, 3)
  expect has_block(tab, "B1", "Yours, 17:22 to 17:25")
}

test "the scheduler says which coil it took, and which it passed over" {
  tab = open_paused()
  tab.click("Coil A2")
  tab.click("Hold")
  tab.type(css("#threshold"), "15")
  run_for(tab, 1)
  expect tab.texts(css(".estimate"))[1..4] == ["39 kg", "29 kg", "20 kg"]
  expect tab.texts(css(".turn")) == [
    "At 17:23 the scheduler took B1 (29 kg), ahead of B2 (20 kg). "
      + "It passed over A2 (39 kg), which you were holding.",
  ]
}

test "the operator's own defrost isn't put down to the scheduler" {
  // A2 has been covering for A1, whose fan restarts at 17:45.
  (tab, expected) = (open_paused(), untouched_until(on_day(2, "17:45")))
  expect expected.plant.defrosts.last_where(defrost => defrost.coil == 0)?.ended
    == on_day(2, "17:45")
  expect expected.gauges[1].frost() == 41
  run_for(tab, 23)
  tab.click("Coil C1")
  tab.click("Defrost now")
  expect tab.texts(css(".turn"))
    == ["At 17:45 the scheduler took A2 (41 kg), the only eligible coil."]
}

test "a coil's row shows its alarm for as long as that lasts" {
  tab = open_paused()
  tab.click("Coil B1")
  tab.type("Jam a valve", "Refrigerant valve shut")
  run_for(tab, 1)
  expect tab.texts(css("#coil-lane-2 .standing")) == ["Starved"]
  tab.type("Jam a valve", "No jam")
  run_for(tab, 1)
  expect tab.texts(css("#coil-lane-2 .standing")) == ["No estimate"]
}

// At 19:22, a truck is unloading at door A until 19:29.
fn prop_door_a_for_two_hours() -> BrowserTab {
  tab = open_paused()
  tab.click("Prop door A")
  tab.click("+1 hour")
  tab.click("+1 hour")
  expect has_block(tab, "Door A", "Truck, 19:02 to 19:29")
  tab
}

test "a propped door isn't expected to shut when its truck leaves" {
  tab = prop_door_a_for_two_hours()
  (a1, a2) = (start_times(tab, "A1", :booked), start_times(tab, "A2", :booked))
  expect (a1[0], a2[0]) == ("22:05", "21:17")
  expect a1.size + a2.size == 5
}

test "a booking doesn't leap when a truck reaches a propped door" {
  tab = open_paused()
  tab.click("Prop door A")
  tab.click("+1 hour")
  run_for(tab, 39)
  expect start_times(tab, "A2", :booked)[0] == "21:16"
  run_for(tab, 1)
  expect tab.is_visible("Unloading until 19:29")
  expect start_times(tab, "A2", :booked)[0] == "21:17"
}

test "a propped door that's let go is at once expected to shut when its truck leaves" {
  tab = prop_door_a_for_two_hours()
  tab.click("Prop door A")
  expect start_times(tab, "A1", :booked)[0] == "21:33"
  expect start_times(tab, "A2", :booked)[0] == "19:29"
  for _ in 0..3 { tab.click("+1 hour") }
  expect start_times(tab, "A1", :defrost) == ["17:18", "21:33"]
  expect start_times(tab, "A2", :defrost) == ["19:29"]
}

test "bookings move at once when a door is propped with a truck at it, and move back" {
  tab = open_paused()
  expect has_block(tab, "Door C", "Truck, 17:03 to 17:35")
  expect start_times(tab, "C1", :booked) == ["06:44"]
  expect start_times(tab, "C2", :booked) == ["23:10"]
  tab.click("Prop door C")
  expect start_times(tab, "C1", :booked)[0] == "21:06"
  expect start_times(tab, "C2", :booked)[0] == "22:28"
  tab.click("Prop door C")
  expect start_times(tab, "C1", :booked) == ["06:44"]
  expect start_times(tab, "C2", :booked) == ["23:10"]
}

test "behind a propped door, the partner of a leaking coil is still booked" {
  tab = open_paused()
  tab.type("Jam a valve", "Gas valve won't close")
  tab.click("Prop door A")
  tab.click("Muggy")
  tab.click("+1 day")
  expect start_times(tab, "A1", :booked) == []
  expect start_times(tab, "A2", :booked) == ["21:35", "02:12", "06:45"]
}

test "a propped door puts off its bay's real defrosts" {
  tab = prop_door_a_for_two_hours()
  for _ in 0..4 { tab.click("+1 hour") }
  expect start_times(tab, "A1", :defrost) == ["17:18", "22:47"]
  expect start_times(tab, "A2", :defrost) == ["21:51"]
}

test "ending a defrost early brings its coil's next booking forward at once" {
  tab = open_paused()
  expect start_times(tab, "A1", :booked) == ["06:29"]
  tab.click("End early")

  // A1 rests until 18:31, and then waits for the truck that leaves at 19:29.
  expect start_times(tab, "A1", :booked)[0] == "19:29"
}

test "the keyboard can read a booking's times, as the pointer can" {
  tab = open_paused()
  tab.focus(css("#coil-lane-2 .heading"))
  tab.press("tab")
  expect tab.texts(role(:tooltip)) == ["Booked, 19:41 to 20:07"]
  tab.press("left")
  expect tab.texts(role(:tooltip)) == ["Timers' defrost, 13:00 to 13:37"]
  tab.press("tab")
  expect tab.is_focused(css("#coil-lane-3 .heading"))
}

test "a coil's row shows each time that it stood isolated, and a repair until that ends" {
  tab = open_paused()
  tab.click("Isolate")
  tab.click("+1 hour")
  for _ in 0..2 { tab.click("Isolate") }
  tab.click("Repair")
  tab.click("Coil B1")
  tab.click("Isolate")
  tab.click("Repair")
  tab.click("+1 hour")
  expect has_block(tab, "A1", "Isolated, 17:22 to 18:22")
  expect has_block(tab, "A1", "Isolated, 18:22 to 19:22")
  expect has_block(tab, "A1", "Repair, 18:22 to 20:22")
  expect has_block(tab, "B1", "Repair, 20:22 to 22:22")
  tab.click("Isolate")
  expect start_times(tab, "B1", :repair) == [] and start_times(tab, "B1", :isolated) == ["18:22"]
  for _ in 0..2 { tab.click("+1 hour") }
  expect has_block(tab, "A1", "Isolated, 18:22 to 20:22")
  expect tab.count(css(".block.kind-repair")) == 0 and tab.count(css(".block.kind-isolated")) == 3
}

test "an isolation that has lasted a day says which days" {
  tab = open_paused()
  tab.click("Isolate")
  tab.click("+1 day")
  tab.click("Coil B1")
  tab.click("Isolate")
  expect has_block(tab, "A1", "Isolated, Day 2 17:22 to Day 3 17:22")
  expect style_of(tab, "#coil-lane-0 .kind-isolated").contains("width: 30")
}
