// An operator does everything that the page allows, while an auditor checks README.md's rules after
// each step and each minute. The auditor looks at the coils themselves, and uses neither the
// interlock's sums nor its constants.
import random

import ./alarm { Alarm }
import ./coil { Jam }
import ./gauge { Gauge }
import ./layout { CoilId, coil_count, coils }
import ./logbook { Event }
import ./mischief { Mischief, busy_step, make_mischief, mending_step, no_gas_step }
import ./plant { Plant }
import ./simulation { Simulation }

fn is_fan_on(plant: Plant, coil: CoilId) -> Bool { plant.bank.cycles[coil].stage == :cooling }

fn is_isolated(plant: Plant, coil: CoilId) -> Bool { plant.bank.cycles[coil].stage == :isolated }

fn is_cooling(plant: Plant, coil: CoilId) -> Bool {
  unit = plant.warehouse.coils[coil]
  is_fan_on(plant, coil) and unit.flow == :refrigerant and unit.jam != :liquid_shut
}

fn is_asking(plant: Plant, coil: CoilId) -> Bool {
  plant.bank.cycles[coil].stage is :pumping_out | :melting
}

fn is_drawing(plant: Plant, coil: CoilId) -> Bool {
  is_asking(plant, coil) or plant.warehouse.coils[coil].flow == :hot_gas
}

fn suppliers(plant: Plant) -> Int { coils.count(coil => is_cooling(plant, coil)) }

// Rule 1: two other coils are cooling for this one, and two for each other that draws gas.
fn has_suppliers(plant: Plant, coil: CoilId) -> Bool {
  others = coils.filter(other => other != coil)
  drawing = others.count(other => is_drawing(plant, other))
  others.count(other => is_cooling(plant, other)) >= 2 + 2 * drawing
}

// What has been seen of one coil since its fan stopped, gas last went through it, or it was
// returned.
data Drying { still_minutes: Int = 0, has_drained: Bool = false }

// Watches one warehouse.
data Watch { drying: [Drying; coil_count] = [Drying {}; coil_count], starts: Int = 0 }

// `owed` is the coil whose repair has just cleared its "No gas".
fn Watch.see_minute(edit self, before: Plant, after: Plant, owed: CoilId? = none) {
  for coil, unit in after.warehouse.coils {
    edit seen = @drying[coil]
    if is_fan_on(before, coil) or is_drawing(before, coil) { seen = Drying {} }
    seen.still_minutes = if unit.flow == :still { seen.still_minutes + 1 } else { 0 }
    seen.has_drained = seen.still_minutes >= 6 or (seen.has_drained and unit.flow != :hot_gas)
    expect 0.0 <= unit.frost <= 240.0 and -35.0 < unit.metal < 35.0
    if is_asking(after, coil) { expect suppliers(after) >= 2 }
  }

  @see_change(before, after, owed: owed)
}

fn Watch.see_change(edit self, before: Plant, after: Plant, owed: CoilId? = none) {
  for coil in coils {
    (was_on, is_on) = (is_fan_on(before, coil), is_fan_on(after, coil))
    unit = after.warehouse.coils[coil]
    if is_isolated(before, coil) and is_asking(after, coil) {
      expect coil == owed and has_suppliers(after, coil)
    }

    if is_isolated(before, coil) or is_isolated(after, coil) { @drying[coil] = Drying {} }
    if is_isolated(after, coil) {
      expect unit.flow == :still and unit.cooling == 0.0
      expect not after.defrosts.any(defrost => defrost.coil == coil and defrost.ended is none)
    } else if was_on and not is_on {
      expect has_suppliers(after, coil)
      @starts += 1
    }

    // Rule 2. The sensor rounds to a hundredth of a degree.
    if is_on and not was_on {
      expect @drying[coil].has_drained and unit.flow == :refrigerant and unit.metal < -14.99
    }
  }

  // A return isn't a defrost. A timer can start one in the very minute that its coil has chilled.
  begun = coils.count(coil => is_asking(after, coil) and not is_asking(before, coil))
  expect after.meters.defrosts == before.meters.defrosts + begun
}

// Works out rule 3 for itself. It has its own gauges, which are fed the sensors' readings alone.
data Umpire {
  gauges: [Gauge; coil_count] = [Gauge(); coil_count],
  was_denied_gas: [Bool; coil_count] = [false; coil_count],
  rests_until: [Int; coil_count] = [0; coil_count],
  turns: Int = 0,
  // Whether each repair that cleared "No gas" had the gas for its defrost.
  had_gas: List<Bool> = [],
}

fn Umpire.see_minute(
  edit self,
  before: Plant,
  after: Simulation,
  repaired: CoilId?,
  owed: CoilId?,
) {
  for coil, reading in after.plant.warehouse.readings() {
    cycle = before.bank.cycles[coil]
    @gauges[coil].observe(cycle.stage, reading)
    expect after.panel().frost[coil] == @gauges[coil].frost()

    if reading.flow == :hot_gas or coil == repaired {
      @was_denied_gas[coil] = false
    } else if cycle.stage == :melting and 2 <= cycle.minutes < 44 {
      // A melt is given up if it has no gas in its third minute or later. The 45th ends it anyway.
      @was_denied_gas[coil] = true
      expect after.plant.bank.cycles[coil].stage == :draining
    }

    if is_fan_on(after.plant, coil) and not is_fan_on(before, coil) {
      @rests_until[coil] = after.now + if @was_denied_gas[coil] { 180 } else { 60 }
      expect after.scheduler.notes[coil].rests_until == @rests_until[coil]
    }
  }

  if owed is some(coil) {
    has_gas = had_suppliers(before, after.plant, coil)
    expect after.plant.bank.cycles[coil].stage == if has_gas { :pumping_out } else { :draining }
    @had_gas.push(has_gas)
  }

  taken = coils.filter(coil => is_fan_on(before, coil) and not is_fan_on(after.plant, coil))
  eligible = coils.filter(coil => @is_eligible(before, after, coil))
  most_frosted_first = eligible.sorted_by(coil => -(@gauges[coil].frost() else 0))
  expect taken == most_frosted_first[..min(eligible.size, 1)]
  expect (after.latest_turn?.minute == after.now) == (taken.size == 1)
  @turns += taken.size
}

// The scheduler chose after the minute had passed, but before it had started or ended anything.
fn Umpire.is_eligible(self, before: Plant, after: Simulation, coil: CoilId) -> Bool {
  frost = @gauges[coil].frost() else return false
  (door, plant, scheduler) = (coil / 2, after.plant, after.scheduler)
  running = running_coils(before, plant)
  others = coils.filter(other => other != coil)
  clear_until = after.now + 35 + max(frost - 60, 0) / 4
  is_truck_near = after.trucks.any(
    truck => truck.door == door and truck.leaves > after.now and truck.arrives < clear_until
  )
  is_partner_away = others.any(
    other => other / 2 == door
      and not running.has(other)
      and not is_isolated(plant, other)
      and not is_stuck(before, plant, other)
  )
  is_bay_ready = not after.propped[door] and not is_truck_near and not is_partner_away
  running.has(coil)
    and frost >= scheduler.threshold
    and had_suppliers(before, plant, coil)
    and not scheduler.notes[coil].is_held
    and after.now >= @rests_until[coil]
    and (is_bay_ready or frost >= scheduler.threshold + 40)
}

fn running_coils(before: Plant, after: Plant) -> List<CoilId> {
  coils.filter(coil => is_fan_on(before, coil) or is_fan_on(after, coil))
}

// Rule 1, as things stood before the scheduler chose. A repair may already have started a defrost.
fn had_suppliers(before: Plant, after: Plant, coil: CoilId) -> Bool {
  running = running_coils(before, after)
  others = coils.filter(other => other != coil)
  cooling =
    others.count(other => running.has(other) and after.warehouse.coils[other].flow == :refrigerant)
  drawing = others.count(
    other => is_still_asking(before, other)
      or (is_isolated(before, other) and is_asking(after, other))
      or after.warehouse.coils[other].flow == :hot_gas
  )
  cooling >= 2 + 2 * drawing
}

// The minute has shown that the coil can't get refrigerant, or can't be rid of its gas.
fn is_stuck(before: Plant, after: Plant, coil: CoilId) -> Bool {
  (stage, flow) = (before.bank.cycles[coil].stage, after.warehouse.coils[coil].flow)
  (stage is :cooling | :chilling and flow == :still) or (stage == :draining and flow == :hot_gas)
}

fn is_still_asking(before: Plant, coil: CoilId) -> Bool {
  cycle = before.bank.cycles[coil]
  cycle.stage == :pumping_out or (cycle.stage == :melting and cycle.minutes < 44)
}

// Works out the isolations and repairs for itself, by counting off the minutes of work.
data Fitter {
  is_isolated: [Bool; coil_count] = [false; coil_count],
  jobs: List<CoilId> = [],
  minutes_worked: Int = 0,
  repairs: Int = 0,
}

fn Fitter.see_step(edit self, step: Mischief) {
  match step {
    :isolate(coil) => @is_isolated[coil] = true
    :return_to_service(coil) if @jobs.first() != coil => {
      @is_isolated[coil] = false
      @jobs.retain(job => job != coil)
    }
    :repair(coil) if @is_isolated[coil] and not @jobs.has(coil) => @jobs.push(coil)
    else => {}
  }
}

// Returns the coil that the minute's work has finished.
fn Fitter.work_a_minute(edit self) -> CoilId? {
  coil = copy try @jobs.first()
  @minutes_worked += 1
  if @minutes_worked < 120 { return none }
  @minutes_worked = 0
  @repairs += 1
  @is_isolated[coil] = false
  @jobs.remove(0)
}

fn Fitter.check(self, simulation: Simulation) {
  for coil in coils {
    expect is_isolated(simulation.plant, coil) == @is_isolated[coil]
    expect is_isolated(simulation.twin, coil) == @is_isolated[coil]
    expect not (@is_isolated[coil] and simulation.timers.waiting.has(coil))
    ends = @jobs.find(coil).map(ahead => simulation.now + 120 - @minutes_worked + 120 * ahead)
    expect simulation.workshop.repair_ends(coil) == ends
  }
}

// Keeps its own log, oldest first, by watching for changes in the alarms and the isolations.
data Clerk {
  alarms: [Alarm?; coil_count] = [none; coil_count],
  is_isolated: [Bool; coil_count] = [false; coil_count],
  written: List<(Int, CoilId, Event)> = [],
}

fn Clerk.see(edit self, simulation: Simulation, repaired: CoilId?, owed: CoilId? = none) {
  for coil in coils.filter(coil => coil != repaired) { @see_coil(simulation, coil) }
  if repaired is some(coil) {
    @written.push((simulation.now, coil, :repaired))
    @see_coil(simulation, coil)
  }

  if owed is some(coil) and not is_asking(simulation.plant, coil) {
    @written.push((simulation.now, coil, :defrost_dropped))
  }

  entries = simulation.logbook.entries.map(entry => (entry.minute, entry.coil, entry.event))
  expect entries.reversed() == @written[max(@written.size - 100, 0)..]
}

fn Clerk.see_coil(edit self, simulation: Simulation, coil: CoilId) {
  (now, alarm) = (simulation.now, simulation.alarms[coil])
  if @alarms[coil] is some(was) and alarm != was { @written.push((now, coil, :cleared(was))) }
  if alarm is some(new) and @alarms[coil] != new { @written.push((now, coil, :raised(new))) }
  @alarms[coil] = alarm
  if @is_isolated[coil] != is_isolated(simulation.plant, coil) {
    @is_isolated[coil] = not @is_isolated[coil]
    @written.push((now, coil, if @is_isolated[coil] { :isolated } else { :returned }))
  }
}

data Audit {
  simulation: Simulation = Simulation(),
  plant: Watch = Watch {},
  twin: Watch = Watch {},
  umpire: Umpire = Umpire {},
  fitter: Fitter = Fitter {},
  clerk: Clerk = Clerk {},
  refusals: Int = 0,
}

// Returns how many minutes to let pass before the next step.
fn Audit.take_step(edit self, step: Mischief) -> Int {
  (plant, twin) = (copy @simulation.plant, copy @simulation.twin)
  minutes = make_mischief(edit @simulation, step)
  @plant.see_change(plant, @simulation.plant)
  @twin.see_change(twin, @simulation.twin)
  if step is not :isolate(_) | :return_to_service(_) { expect @simulation.twin.bank == twin.bank }
  @clerk.see(@simulation, none)
  @fitter.see_step(step)
  @fitter.check(@simulation)

  // The operator is refused only when rule 1 says so.
  if step is :start(coil) and is_fan_on(plant, coil) {
    expect is_fan_on(@simulation.plant, coil) == not has_suppliers(plant, coil)
    if is_fan_on(@simulation.plant, coil) { @refusals += 1 }
  }

  for coil in coils {
    jam = if step is :jam(jammed, new) and jammed == coil { new } else { jam_in(plant, coil) }
    expect jam_in(@simulation.plant, coil) == jam and jam_in(@simulation.twin, coil) == jam
  }

  minutes
}

fn jam_in(plant: Plant, coil: CoilId) -> Jam { plant.warehouse.coils[coil].jam }

fn Audit.pass(edit self, minutes: Int) {
  for _ in 0..minutes {
    (plant, twin) = (copy @simulation.plant, copy @simulation.twin)
    repaired = @fitter.work_a_minute()
    owed = if repaired is some(coil) and @simulation.alarms[coil] == Alarm.no_gas {
      repaired
    } else {
      none
    }

    @simulation.advance(1)
    @plant.see_minute(plant, @simulation.plant, owed: owed)
    @twin.see_minute(twin, @simulation.twin)
    @fitter.check(@simulation)
    @clerk.see(@simulation, repaired, owed: owed)
    @umpire.see_minute(plant, @simulation, repaired, owed)
    for coil in coils {
      jam = if coil == repaired { Jam.free } else { jam_in(plant, coil) }
      expect jam_in(@simulation.plant, coil) == jam and jam_in(@simulation.twin, coil) == jam
    }

    if repaired is some(coil) { expect @simulation.alarms[coil] is none }
  }
}

test "no mischief breaks the rules in either warehouse" (steps: List<Mischief>) {
  set_time_limit(120s)
  var audit = Audit {}
  for step in steps { audit.pass(audit.take_step(step)) }
}

type Minutes = Int where 0 <= it <= 50

// Drawn steps seldom jam four coils within one defrost. The twin's B1 starts at minute 60.
test "no rule is broken when many valves jam partway through a defrost" (
  started: [CoilId; 2],
  minutes: Minutes,
  jams: [Jam; coil_count],
  is_starved: [Bool; coil_count],
) {
  set_time_limit(120s)
  var audit = Audit {}
  audit.pass(60)
  for coil in started { _ = audit.take_step(:start(coil)) }
  audit.pass(minutes)
  for coil in coils {
    _ = audit.take_step(:jam(coil, if is_starved[coil] { :liquid_shut } else { jams[coil] }))
  }

  audit.pass(20)
  for coil in coils { _ = audit.take_step(:jam(coil, :free)) }
  audit.pass(40)
}

// A drawn list is seldom long enough to bring a jam and two defrosts together, and its steps are
// minutes apart. Here several often come at once, as they do on a paused page.
fn audit_week(seed: Int, next_step: fn(edit random.Rng, Simulation) -> Mischief) -> Audit {
  var audit = Audit {}, rng = random.new(seed)
  while audit.simulation.now < 7 * 24 * 60 {
    step = next_step(edit rng, audit.simulation)
    minutes = audit.take_step(step)
    if rng.below(2) == 0 { audit.pass(minutes) }
  }

  audit
}

test "a busy week breaks no rule" {
  set_time_limit(120s)
  audit = audit_week(each(1..=3), (edit rng, _) => busy_step(edit rng))
  expect audit.plant.starts > 100 and audit.twin.starts > 100 and audit.refusals > 30
  expect audit.umpire.turns > 30
}

test "a busy week of isolating and repairing coils breaks no rule" {
  set_time_limit(120s)
  audit = audit_week(each(1..=3), (edit rng, _) => mending_step(edit rng))
  expect audit.plant.starts > 50 and audit.twin.starts > 50 and audit.umpire.turns > 15
  expect audit.fitter.repairs > 10 and audit.clerk.written.size > 100
}

test "a busy week of repairing coils that show \"No gas\" breaks no rule" {
  set_time_limit(120s)
  audit = audit_week(each(1..=3), no_gas_step)
  expect audit.umpire.had_gas.count(had => had) > 10
    and audit.umpire.had_gas.count(had => not had) > 3
}
