import ./cycle { Stage }
import ./layout { bay_of, bays, coils }
import ./mischief { Mischief, make_mischief }
import ./plant { Defrost }
import ./situations { at_opening, on_day, untouched_until, with_a1_repairing_for_no_gas }
import ./workshop { UnderRepair }

test "with nothing jammed, no alarm is raised and the estimates stay near the real frost" {
  var simulation = Simulation()
  for _ in 0..2 * minutes_per_day {
    simulation.advance(1)
    expect simulation.alarms.all(alarm => alarm is none)
    for coil in coils {
      estimate = simulation.gauges[coil].frost() else continue
      expect F64(estimate).is_near(simulation.plant.warehouse.coils[coil].frost, 8.0)
    }
  }
}

// README.md gives this as an example of how far out an estimate can be.
test "behind a propped door in muggy weather, a held coil's estimate is 17 kg out" {
  var simulation = at_opening(), worst = 0.0
  simulation.weather = :muggy
  simulation.set_held(4, true)
  simulation.propped[2] = true
  for _ in 0..2 * minutes_per_day {
    simulation.advance(1)
    estimate = simulation.gauges[4].frost() else panic("it has no estimate")
    worst = max(worst, (F64(estimate) - simulation.plant.warehouse.coils[4].frost).abs())
  }

  expect worst.to_fixed(0) == "17"
}

test "on ordinary days, the console misses every truck and beats the timers" {
  var simulation = Simulation()
  for _ in 0..4 {
    simulation.advance(minutes_per_day)
    expect simulation.plant.defrosts.size >= 8
    for defrost in simulation.plant.defrosts { expect not meets_a_truck(simulation, defrost) }
  }

  expect simulation.plant.meters.energy() < simulation.twin.meters.energy()
  expect simulation.plant.meters.warm_minutes < simulation.twin.meters.warm_minutes
}

test "a coil that can't be cleared doesn't take the others' turns" {
  var simulation = Simulation()
  simulation.set_jam(0, :gas_shut)
  simulation.advance(2 * minutes_per_day)
  expect simulation.scheduler.notes[0].has_failed
  expect simulation.plant.warehouse.coils[1..].all(coil => coil.frost < 60.0)
  simulation.set_jam(0, :free)
  simulation.advance(400)
  expect not simulation.scheduler.notes[0].has_failed
  expect simulation.plant.warehouse.coils[0].frost < 60.0
}

test "a queue of trucks that's days long never puts two at one door" {
  var simulation = Simulation()
  for _ in 0..70 { _ = simulation.call_truck(0) }
  simulation.advance(minutes_per_day)
  queue = simulation.trucks.filter(truck => truck.door == 0).sorted_by(truck => truck.arrives)
  for i in 1..queue.size { expect queue[i - 1].leaves <= queue[i].arrives }
}

test "at midnight the timetable gains tomorrow, and keeps yesterday and a truck that's at its door" {
  var simulation = untouched_until(on_day(2, "23:30"))
  late = simulation.call_truck(2)
  simulation.advance(30)
  expect simulation.trucks == trucks_on(2) + trucks_on(3) + [late] + trucks_on(4)
  expect simulation.panel().open_doors == [false, false, true]
}

test "until one of them defrosts, the two warehouses fare exactly alike" {
  // A timer that's set to 24 hours first rings at 04:00.
  var simulation = Simulation()
  simulation.timers.hours_apart = 24
  for coil in coils { simulation.set_held(coil, true) }
  simulation.weather = each(Weather.dry, Weather.damp, Weather.muggy)
  simulation.propped[1] = true
  simulation.set_jam(5, :liquid_shut)
  simulation.set_jam(4, :liquid_shut)
  _ = simulation.call_truck(0)
  simulation.advance(100)
  simulation.set_jam(4, :free)
  simulation.advance(139)
  (plant, twin) = (simulation.plant, simulation.twin)
  expect plant.warehouse.coils == twin.warehouse.coils and plant.warehouse.air == twin.warehouse.air
  expect plant.meters == twin.meters
}

// Lets each propped door go, and gives it one truck that never leaves in place of its timetable.
fn with_trucks_for_props(take simulation: Simulation) -> Simulation {
  for door in bays {
    if not simulation.propped[door] { continue }
    simulation.propped[door] = false
    simulation.trucks.retain(truck => truck.door != door)
    simulation.trucks.push(Truck { door, arrives: simulation.now, leaves: Int.max_value() })
  }

  simulation
}

test "bookings treat a propped door as one whose truck never leaves" (
  door: BayId,
  steps: List<Mischief>,
) {
  set_time_limit(120s)

  // By now the dock is busy.
  var simulation = untouched_until(on_day(1, "08:00"))
  simulation.propped[door] = true
  for step in steps {
    minutes = make_mischief(edit simulation, step)
    expect simulation.bookings() == with_trucks_for_props(simulation).bookings()
    simulation.advance(minutes)
  }
}

fn meets_a_truck(simulation: Simulation, defrost: Defrost) -> Bool {
  until = defrost.ended else simulation.now
  is_door_booked(simulation.trucks, bay_of(defrost.coil), defrost.started, until)
}

test "at the highest threshold, the long defrosts still miss every truck" {
  var simulation = Simulation()
  simulation.set_threshold(90)
  for _ in 0..30 {
    simulation.advance(minutes_per_day)
    expect simulation.plant.defrosts.filter(defrost => meets_a_truck(simulation, defrost)) == []
  }

  expect simulation.plant.meters.defrosts > 100
}

type ProppedMinutes = Int where 60 <= it <= 600

// A timetable seldom has a gap that's only just long enough, so this tries every gap.
test "whatever its frost, a coil that can wait is cooling again before its truck comes" (
  coil: CoilId,
  weather: Weather,
  minutes: ProppedMinutes,
) {
  set_time_limit(120s)
  var frosted = Simulation(), door = bay_of(coil), gaps_taken = 0
  for held in coils { frosted.set_held(held, true) }
  frosted.weather = weather
  frosted.propped[door] = true
  for _ in 0..minutes {
    // At 130 kg a coil is urgent under any threshold, and doesn't wait for trucks.
    if (frosted.gauges[coil].frost() else 0) < 120 { frosted.advance(1) }
  }

  frosted.propped[door] = false
  frosted.set_held(coil, false)
  frost = frosted.gauges[coil].frost() else panic("it has no estimate")
  frosted.set_threshold((frost - 5).clamp(15, 90))
  for gap in 20..=60 {
    var simulation = copy frosted
    simulation.trucks = [Truck { door, arrives: frosted.now + gap, leaves: frosted.now + 100 }]
    simulation.advance(gap)
    expect simulation.plant.bank.cycles[coil].is_fan_on()
    gaps_taken += simulation.plant.meters.defrosts
  }

  expect gaps_taken > 0 or frost <= 15
}

fn jam_all_but(edit simulation: Simulation, spared: CoilId, jam: Jam) {
  for coil in coils {
    if coil != spared { simulation.set_jam(coil, jam) }
  }
}

test "a cut is just like ending early, and leaves the frost where it was" {
  var cut = at_opening()
  jam_all_but(edit cut, 0, :liquid_shut)
  cut.advance(1)
  var ended = at_opening()
  ended.advance(1)
  ended.end_melt(0)
  for _ in 0..9 {
    expect cut.plant.bank.cycles[0] == ended.plant.bank.cycles[0] and cut.alarms[0] is none
    cut.advance(1)
    ended.advance(1)
  }

  expect cut.scheduler.notes[0] == Notes { rests_until: cut.now + 60 }
  expect cut.plant.warehouse.coils[0].frost.to_fixed(0) == "44"
}

test "a timer's turn that's cut short isn't made up" {
  var simulation = at_opening()
  jam_all_but(edit simulation, 5, :liquid_shut)
  simulation.advance(1)
  expect simulation.twin.bank.cycles[5].stage == :draining
  jam_all_but(edit simulation, 5, :free)

  // C2's timer rings every six hours.
  (rang, rings_again) = (on_day(2, "17:00"), on_day(2, "23:00"))
  simulation.advance(6 * 60)
  turns = simulation.twin.defrosts.filter(defrost => defrost.coil == 5 and defrost.started >= rang)
  expect turns.map(defrost => defrost.started) == [rang, rings_again]
}

test "a melt that finishes or fails just as its suppliers go isn't said to be cut short" {
  // Started at 17:35, A2 is all but clear after 16 minutes. With no gas, it's given up in its
  // sixth.
  (jam, minutes, has_failed) = each((Jam.free, 16, false), (Jam.gas_shut, 5, true))
  var simulation = at_opening()
  simulation.advance(13)
  simulation.set_jam(1, jam)
  simulation.start_defrost(1)
  simulation.advance(minutes)
  expect simulation.plant.bank.cycles[1].stage == :melting
  for coil in [0, 2, 3, 4] { simulation.set_jam(coil, :liquid_shut) }
  simulation.advance(1)
  expect simulation.plant.bank.cycles[1].stage == :draining and simulation.plant.setbacks[1] is none
  expect simulation.scheduler.notes[1].has_failed == has_failed
}

test "a cut doesn't shorten the rest of a coil that has still had no gas" {
  var simulation = at_opening()
  simulation.set_jam(0, :gas_shut)
  simulation.advance(11)
  simulation.start_defrost(0)
  jam_all_but(edit simulation, 0, :liquid_shut)
  simulation.advance(10)
  expect simulation.plant.bank.cycles[0].is_fan_on() and simulation.alarms[0] == Alarm.no_gas
  expect simulation.scheduler.notes[0].rests_until == simulation.now + 180
}

test "until a valve is jammed no alarm is raised, and nothing is cut short unless a coil is isolated" (
  steps: List<Mischief>,
) {
  set_time_limit(120s)
  var simulation = Simulation(), has_isolated = false
  for step in steps.filter(step => step is not :jam(_, _)) {
    if step is :isolate(_) { has_isolated = true }
    for _ in 0..make_mischief(edit simulation, step) {
      simulation.advance(1)
      expect simulation.alarms.all(alarm => alarm is none)
      if has_isolated { continue }
      expect simulation.plant.setbacks.all(setback => setback is none)
        and simulation.twin.setbacks.all(setback => setback is none)
    }
  }
}

type DefrostMinutes = Int where 0 <= it <= 30

// The longest defrost pumps out for 3 minutes, melts for 45, drains for 6, and then has to chill.
test "whatever goes wrong with a defrost, no coil covers for its partner for over an hour" (
  coil: CoilId,
  minutes: DefrostMinutes,
  jams: [(CoilId, Jam); 2],
  own_jam: Jam,
) {
  set_time_limit(120s)

  // The dock is quiet, and most coils are due at the lowest threshold.
  var simulation = untouched_until(on_day(1, "04:00")), covered = [0; coil_count]
  simulation.start_defrost(coil) catch _ {}
  simulation.set_threshold(15)
  simulation.advance(minutes)
  for (jammed, jam) in jams { simulation.set_jam(jammed, jam) }
  simulation.set_jam(coil, own_jam)
  for _ in 0..4 * 60 {
    simulation.advance(1)
    panel = simulation.panel()
    for other in coils {
      is_covering = simulation.scheduler.standing(panel, other) == :covering_for_partner
      covered[other] = if is_covering { covered[other] + 1 } else { 0 }
      expect covered[other] <= 60
    }
  }
}

test "an isolated coil loses \"Starved\" or \"Gas leak\" a minute later, but keeps \"No gas\" and its hold" {
  (jam, before, after) = each<(Jam, Alarm, Alarm?)>(
    (Jam.liquid_shut, Alarm.starved, none),
    (Jam.gas_open, Alarm.leaking, none),
    (Jam.gas_shut, Alarm.no_gas, some(Alarm.no_gas)),
  )
  var simulation = at_opening()
  simulation.set_jam(0, jam)
  simulation.set_held(0, true)
  simulation.advance(60)
  simulation.isolate(0)
  expect simulation.alarms[0] == before
  for _ in 0..120 {
    simulation.advance(1)
    expect simulation.alarms[0] == after
  }

  simulation.return_to_service(0)
  simulation.advance(9)
  expect simulation.alarms[0] == before and simulation.scheduler.notes[0].is_held
  if jam == :gas_shut {
    expect simulation.scheduler.notes[0].rests_until == simulation.now + 180
  }
}

test "a timer's turn that was waiting is dropped, even if its coil is returned at once" {
  // B1's timer rings at 01:00, when there's no gas for it, and again at 07:00.
  var simulation = Simulation()
  jam_all_but(edit simulation, 2, :liquid_shut)
  simulation.advance(61)
  expect simulation.timers.waiting == [2]
  simulation.isolate(2)
  simulation.return_to_service(2)
  jam_all_but(edit simulation, 2, :free)
  simulation.advance(6 * 60)
  turns = simulation.twin.defrosts.filter(defrost => defrost.coil == 2)
  expect turns.map(defrost => defrost.started) == [on_day(1, "07:00")]
}

test "a coil that's isolated after a cut is no longer said to be cut short" {
  var simulation = at_opening()
  jam_all_but(edit simulation, 0, :liquid_shut)
  simulation.advance(1)
  expect simulation.plant.setbacks[0] is some(:cut_short)
  simulation.isolate(0)
  simulation.return_to_service(0)
  expect simulation.plant.setbacks[0] is none
}

test "a partner that falls due as a repair ends waits for the repaired coil" {
  // By 03:00 the dock is quiet, and A2 is due at the lowest threshold.
  var simulation = Simulation()
  for coil in coils { simulation.set_held(coil, true) }
  simulation.set_threshold(15)
  simulation.advance(60)
  simulation.isolate(0)
  simulation.order_repair(0)
  simulation.advance(119)
  simulation.set_held(1, false)
  expect simulation.scheduler.standing(simulation.panel(), 1) == :eligible
  expect simulation.bookings().first()?.starts == on_day(1, "03:09")
  simulation.advance(9)
  expect simulation.scheduler.standing(simulation.panel(), 1) == :covering_for_partner
  simulation.advance(1)
  expect simulation.plant.bank.cycles[1].stage == :pumping_out
}

test "a repair leaves the frost and a hold, and clears a jam that was set while it went on" {
  var simulation = at_opening()
  simulation.set_held(0, true)
  expect simulation.order_repair(0) fails NotIsolated {}
  simulation.isolate(0)
  simulation.order_repair(0)
  simulation.advance(119)
  simulation.set_jam(0, each(Jam.all))
  simulation.advance(10)
  for plant in [simulation.plant, simulation.twin] {
    expect plant.bank.cycles[0].is_fan_on() and plant.warehouse.coils[0].jam == :free
  }

  expect simulation.plant.warehouse.coils[0].frost.to_fixed(0) == "44"
  expect simulation.scheduler.notes[0].is_held
}

// The minutes at which a coil's fan restarts in each warehouse, over the next hours.
fn fan_restarts(take simulation: Simulation, coil: CoilId, hours: Int) -> List<Int> {
  var minutes = List<Int>()
  for _ in 0..hours * 60 {
    were_on = [simulation.plant, simulation.twin].map(plant => plant.bank.cycles[coil].is_fan_on())
    simulation.advance(1)
    for i, plant in [simulation.plant, simulation.twin] {
      if plant.bank.cycles[coil].is_fan_on() and not were_on[i] { minutes.push(simulation.now) }
    }
  }

  minutes
}

test "each fan restarts nine minutes after its return or its repair, in both warehouses" {
  var simulation = at_opening()
  for coil in [2, 4, 5] { simulation.isolate(coil) }
  for coil in [4, 2, 5] { simulation.order_repair(coil) }
  simulation.advance(60)
  expect simulation.return_to_service(4) fails UnderRepair {}
  simulation.return_to_service(2)
  for (coil, time) in [(2, "18:31"), (4, "19:31"), (5, "21:31")] {
    expect fan_restarts(simulation, coil, 4)[..2] == [on_day(2, time), on_day(2, time)]
  }
}

test "a coil that's repaired for a leak rests for the usual hour" {
  var simulation = at_opening()
  simulation.set_jam(0, :gas_open)
  simulation.advance(60)
  simulation.isolate(0)
  simulation.order_repair(0)
  simulation.advance(140)
  expect simulation.scheduler.notes[0].rests_until == on_day(2, "21:31")
}

fn stages_of(plant: Plant) -> List<Stage> { plant.bank.cycles.map(cycle => cycle.stage) }

test "a repaired coil rests for an hour after its defrost" {
  var simulation = with_a1_repairing_for_no_gas()
  simulation.advance(150)
  expect simulation.scheduler.notes[0].rests_until == on_day(2, "21:48")
}

test "a day's frost is melted as its repair ends, though a truck is at the door" {
  var simulation = at_opening()
  simulation.set_jam(0, :gas_shut)
  simulation.advance(minutes_per_day)
  simulation.isolate(0)
  simulation.order_repair(0)
  for _ in 0..120 {
    expect simulation.is_isolated(0) and simulation.plant.warehouse.coils[0].flow == :still
    simulation.advance(1)
  }

  expect stages_of(simulation.plant)[0] == :pumping_out and simulation.is_door_open(0)
  expect simulation.plant.warehouse.coils[0].frost.to_fixed(0) == "116"
  simulation.advance(on_day(3, "19:54") - simulation.now)
  expect simulation.plant.warehouse.coils[0].frost == 0.0
  simulation.advance(8)
  expect stages_of(simulation.plant)[0] == :chilling
  simulation.advance(1)
  expect stages_of(simulation.plant)[0] == :cooling and simulation.now == on_day(3, "20:03")
}

test "a repair's defrost doesn't wait for a partner, but does need suppliers for both" {
  (jam, stage) = each((Jam.free, Stage.pumping_out), (Jam.liquid_shut, Stage.draining))
  var simulation = with_a1_repairing_for_no_gas()
  simulation.advance(119)
  simulation.start_defrost(1)
  simulation.set_jam(5, jam)
  simulation.advance(1)
  expect stages_of(simulation.plant)[..2] == [stage, :pumping_out]
}

test "with too few coils cooling, a repaired coil is only returned, and rests for an hour" {
  var simulation = with_a1_repairing_for_no_gas()
  simulation.advance(119)
  for coil in [1, 2, 3, 4] { simulation.isolate(coil) }
  defrosts = simulation.plant.meters.defrosts
  simulation.advance(1)
  expect stages_of(simulation.plant)[0] == :draining
  expect simulation.plant.setbacks[0] is some(:dropped) and simulation.twin.setbacks[0] is none
  expect simulation.alarms[0] is none

  // The defrost isn't made up when the gas comes back.
  for coil in [1, 2, 3, 4] { simulation.return_to_service(coil) }
  simulation.advance(20)
  expect stages_of(simulation.plant)[0] == :cooling and simulation.plant.meters.defrosts == defrosts
  expect simulation.scheduler.notes[0].rests_until == on_day(2, "21:31")
}

test "a repair's defrost gets the last of the gas ahead of the scheduler's choice" {
  var simulation = with_a1_repairing_for_no_gas()
  simulation.isolate(5)
  for coil in coils { simulation.set_held(coil, true) }
  simulation.set_threshold(15)
  simulation.advance(119)
  simulation.set_held(2, false)
  expect simulation.scheduler.standing(simulation.panel(), 2) == :eligible
  simulation.advance(1)
  expect stages_of(simulation.plant)[0] == :pumping_out
  expect simulation.scheduler.standing(simulation.panel(), 2) == :short_of_gas
}

test "a repair's defrost goes by the alarm, whatever the jam has become" {
  var simulation = with_a1_repairing_for_no_gas()
  simulation.set_jam(0, each(Jam.all))
  simulation.advance(125)
  expect simulation.plant.warehouse.coils[0].flow == :hot_gas and simulation.alarms[0] is none
}
