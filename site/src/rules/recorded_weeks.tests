import random

import ./alarm { Alarm }
import ./layout { coil_count, coils }
import ./mischief { Mischief, busy_step, make_mischief, mending_step }
import ./simulation { Simulation }

// Adds up the bookings after each step, and then reads both warehouses' meters.
fn summarize_week(seed: Int, next_step: fn(edit random.Rng, Simulation) -> Mischief) -> Text {
  var simulation = Simulation(), rng = random.new(seed), booked = 0
  while simulation.now < 7 * 24 * 60 {
    step = next_step(edit rng, simulation)
    minutes = make_mischief(edit simulation, step)

    // The programs that gave these sums ended every booking by the minute after the horizon.
    edge = simulation.now + 14 * 60 + 1
    booked += simulation.bookings()
      .sum(one => one.starts * (one.coil + 1) + min(one.ends, edge) + one.frost)
    simulation.advance(minutes)
  }

  meters = [simulation.plant.meters, simulation.twin.meters]
  figures = meters.map(one => "{one.defrosts} {one.energy().to_fixed(3)} {one.warm_minutes}")
  "{booked}, {figures.join(", ")}"
}

fn summarize_busy_week(seed: Int) -> Text {
  summarize_week(seed, (edit rng, _) => busy_step(edit rng))
}

// These came from the program as it was before a coil could be isolated.
test "until a coil is isolated, every defrost, booking and figure is as it was" {
  set_time_limit(120s)
  expect summarize_busy_week(1) == "91946699, 148 10340.180 7829, 144 10810.596 8695"
  expect summarize_busy_week(2) == "100346631, 139 11372.706 6185, 154 11866.481 7596"
}

fn step_but_no_gas_repair(edit rng: random.Rng, simulation: Simulation) -> Mischief {
  step = mending_step(edit rng)
  if step is :repair(coil) and simulation.alarms[coil] == Alarm.no_gas { :wait(1) } else { step }
}

// These came from the program as it was before a repair could end in a defrost.
test "until a \"No gas\" coil's repair is ordered, every defrost, booking and figure is as it was" {
  set_time_limit(120s)
  expect summarize_week(1, step_but_no_gas_repair)
    == "175666770, 125 10161.713 8272, 141 10625.294 8840"
  expect summarize_week(2, step_but_no_gas_repair)
    == "105664350, 80 9741.256 8322, 101 9814.275 8404"
}

// Reads the twin's meters after a week in which a coil is denied gas and repaired every six hours.
fn summarize_twins_week(seed: Int) -> Text {
  var simulation = Simulation(), rng = random.new(seed), repair_defrosts = Set<Int>()
  for round in 0..7 * 4 {
    coil = coils[rng.below(coil_count)]
    for step in [
      Mischief.jam(coil, :gas_shut),
      :start(coil),
      :wait(10),
      :isolate(coil),
      :repair(coil),
    ] {
      simulation.advance(make_mischief(edit simulation, step))
    }

    while simulation.now < (round + 1) * 6 * 60 {
      simulation.advance(make_mischief(edit simulation, mending_step(edit rng)))
    }

    for defrost in simulation.plant.defrosts {
      if defrost.starter == :repair { _ = repair_defrosts.add(defrost.started) }
    }
  }

  expect repair_defrosts.size >= 5
  meters = simulation.twin.meters
  "{meters.defrosts} {meters.energy().to_fixed(3)} {meters.warm_minutes}"
}

// These came from that same program.
test "the defrosts that follow repairs change nothing in the twin" {
  set_time_limit(120s)
  expect summarize_twins_week(1) == "141 10390.309 9131"
  expect summarize_twins_week(6) == "163 9831.346 7415"
}
