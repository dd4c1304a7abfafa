import ./situations { on_day, panel_with }

test "the most frosted coil is taken, once one is due" {
  expect Scheduler {}.choose(panel_with([40, 10, none, 60, 50, 0])) == 3
  expect Scheduler {}.choose(panel_with([0, 50, 0, 50, 0, 0])) == 1
  expect Scheduler {}.choose(panel_with([34, 34, 34, 34, 35, 34])) == 4
  expect Scheduler {}.choose(panel_with([34, 34, 34, 34, none, 34])) is none
}

test "a coil gives way while a truck is near its door" {
  var panel = panel_with([60, 50, 40, 0, 0, 0])
  panel.trucks = [Truck { door: 0, arrives: on_day(1, "10:34"), leaves: on_day(1, "11:00") }]
  expect Scheduler {}.standing(panel, 0) == :truck_due
  expect Scheduler {}.choose(panel) == 2
  panel.trucks[0].arrives = on_day(1, "10:35")
  expect Scheduler {}.choose(panel) == 0
}

test "an open door can't put off a defrost for ever" {
  var panel = panel_with([74, 0, 0, 0, 0, 0])
  panel.open_doors[0] = true
  expect Scheduler {}.standing(panel, 0) == :door_open
  panel.frost[0] = 75
  expect Scheduler {}.choose(panel) == 0
}

test "a bay keeps one coil running, unless the frost is urgent" {
  var panel = panel_with([60, none, 40, 0, 0, 0])
  panel.bank.start_defrost(1, panel.readings)
  expect Scheduler {}.standing(panel, 0) == :covering_for_partner
  expect Scheduler {}.choose(panel) == 2
  panel.frost[0] = 75
  expect Scheduler {}.choose(panel) == 0
}

test "a coil doesn't wait for a stuck partner, but still waits for everything else" {
  var panel = panel_with([60, none, 0, 0, 0, 0]), scheduler = Scheduler {}
  if each(true, false) { panel.bank.start_defrost(1, panel.readings) }
  panel.alarms[1] = each(Alarm.starved, Alarm.leaking)
  expect scheduler.choose(panel) == 0
  for starved in 2..coil_count { panel.readings[starved].flow = :still }
  expect scheduler.standing(panel, 0) == :short_of_gas
  panel.trucks = [Truck { door: 0, arrives: on_day(1, "10:20"), leaves: on_day(1, "10:50") }]
  expect scheduler.standing(panel, 0) == :truck_due
  panel.open_doors[0] = true
  expect scheduler.standing(panel, 0) == :door_open
  scheduler.notes[0].rests_until = on_day(1, "10:01")
  expect scheduler.standing(panel, 0) == :resting
  scheduler.notes[0].is_held = true
  expect scheduler.standing(panel, 0) == :held
}

test "a held coil is passed over, however frosted it is" {
  var scheduler = Scheduler {}
  scheduler.notes[0].is_held = true
  expect scheduler.choose(panel_with([200, 0, 0, 0, 0, 36])) == 5
}

test "a melt that gets no gas is given up, and its coil rests for three hours" {
  var scheduler = Scheduler {}, panel = panel_with([none, 0, 0, 0, 0, 0])
  panel.bank.start_defrost(0, panel.readings)
  panel.readings[0].flow = :still
  for _ in 0..5 { panel.bank.tick(panel.readings) }
  expect not is_melt_over(panel, 0)
  panel.bank.tick(panel.readings)
  expect is_melt_over(panel, 0)
  scheduler.take_notes(panel)

  // The fan can't restart until a minute from now.
  expect scheduler.notes[0] == Notes { has_failed: true, rests_until: on_day(1, "13:01") }
}

test "an isolated coil is never taken, and its partner waits for it only once it's returned" {
  var panel = panel_with([200, 40, 0, 0, 0, 0])
  panel.bank.isolate(0)
  expect Scheduler {}.standing(panel, 0) == :isolated and Scheduler {}.choose(panel) == 1
  panel.bank.return_to_service(0)
  expect Scheduler {}.standing(panel, 1) == :covering_for_partner
}
