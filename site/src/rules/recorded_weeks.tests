// Whole weeks of drawn steps, with sums that were recorded from this program and not worked out by
// hand. They don't say that an answer is right, only that it hasn't moved. Each test says what it
// pins.
//
// If a sum moves, first see whether your change was meant to reach what it pins. A change to the
// physics, the trucks, or the way that mischief.tests draws its steps moves them all. If it was
// meant to, print the failing call's new sums as below, paste them in, and say in the commit why
// they moved.
//
//     stet eval site/src/rules/recorded_weeks.tests 'run_week_without_isolating(each(1, 2))'
import random

import ./alarm { Alarm }
import ./layout { coil_count, coils }
import ./mischief { Mischief, busy_step, make_mischief, mending_step }
import ./plant { Meters }
import ./simulation { Simulation }

// `bookings` adds up the coil, times and frost of every booking after every step. The other two are
// each warehouse's meters at the end. If `bookings` alone moves, only the forecast has changed.
data Week { bookings: Int, console: Text, twin: Text }

fn read_meters(meters: Meters) -> Text {
  "{meters.defrosts} defrosts, {meters.energy().to_fixed(3)} kWh, {meters.warm_minutes} min warm"
}

fn run_week(seed: Int, next_step: fn(edit random.Rng, Simulation) -> Mischief) -> Week {
  var simulation = Simulation(), rng = random.new(seed), bookings = 0
  while simulation.now < 7 * 24 * 60 {
    step = next_step(edit rng, simulation)
    minutes = make_mischief(edit simulation, step)
    bookings += simulation.bookings().sum(one => one.starts * (one.coil + 1) + one.ends + one.frost)
    simulation.advance(minutes)
  }

  Week {
    bookings,
    console: read_meters(simulation.plant.meters),
    twin: read_meters(simulation.twin.meters),
  }
}

fn run_week_without_isolating(seed: Int) -> Week {
  run_week(seed, (edit rng, _) => busy_step(edit rng))
}

// This pins the scheduler, the timers and the bookings, under every override but isolating. No
// change to isolations or repairs should move it.
test "two weeks in which no coil is isolated give their recorded bookings and meters" {
  set_time_limit(120s)
  expect run_week_without_isolating(1) == Week {
    bookings: 91948234,
    console: "148 defrosts, 10340.180 kWh, 7829 min warm",
    twin: "144 defrosts, 10810.596 kWh, 8695 min warm",
  }

  expect run_week_without_isolating(2) == Week {
    bookings: 100348694,
    console: "139 defrosts, 11372.706 kWh, 6185 min warm",
    twin: "154 defrosts, 11866.481 kWh, 7596 min warm",
  }
}

fn step_but_no_gas_repair(edit rng: random.Rng, simulation: Simulation) -> Mischief {
  step = mending_step(edit rng)
  if step is :repair(coil) and simulation.alarms[coil] == Alarm.no_gas { :wait(1) } else { step }
}

fn run_week_of_plain_repairs(seed: Int) -> Week { run_week(seed, step_but_no_gas_repair) }

// This pins isolations, returns and plain repairs as well. No change to the defrost that follows a
// "No gas" repair should move it.
test "two weeks of repairs, but none for \"No gas\", give their recorded bookings and meters" {
  set_time_limit(120s)
  expect run_week_of_plain_repairs(1) == Week {
    bookings: 175669063,
    console: "125 defrosts, 10161.713 kWh, 8272 min warm",
    twin: "141 defrosts, 10625.294 kWh, 8840 min warm",
  }

  expect run_week_of_plain_repairs(2) == Week {
    bookings: 105666313,
    console: "80 defrosts, 9741.256 kWh, 8322 min warm",
    twin: "101 defrosts, 9814.275 kWh, 8404 min warm",
  }
}

// Reads the twin's meters after a week in which a coil is denied gas and repaired every six hours.
fn run_twins_week(seed: Int) -> Text {
  var simulation = Simulation(), rng = random.new(seed), repair_defrosts = Set<Int>()
  for round in 0..7 * 4 {
    coil = coils[rng.below(coil_count)]
    for step in [
      Mischief.jam(coil, :gas_shut),
      :start(coil),
      :wait(10),
      :isolate(coil),
      :repair(coil),
    ] {
      simulation.advance(make_mischief(edit simulation, step))
    }

    while simulation.now < (round + 1) * 6 * 60 {
      simulation.advance(make_mischief(edit simulation, mending_step(edit rng)))
    }

    for defrost in simulation.plant.defrosts {
      if defrost.starter == :repair { _ = repair_defrosts.add(defrost.started) }
    }
  }

  expect repair_defrosts.size >= 5
  read_meters(simulation.twin.meters)
}

// This pins the twin alone, while the console's repairs end in defrosts. No change to those
// defrosts, the scheduler, the alarms or the bookings should move it.
test "the defrosts that follow repairs change nothing in the twin" {
  set_time_limit(120s)
  expect run_twins_week(1) == "141 defrosts, 10390.309 kWh, 9131 min warm"
  expect run_twins_week(6) == "163 defrosts, 9831.346 kWh, 7415 min warm"
}
