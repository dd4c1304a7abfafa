// What a minute of the simulation has to do, for its claims. The rules are proved of the parts, and
// this says that each part is run once and is given the truth.
import ./alarm { Alarm, next_alarm }
import ./bank { Bank, Readings, has_gas_for, has_too_few_suppliers }
import ./cycle { Stage }
import ./fan_safety {
  after_ending, after_reading, after_returning, after_returning_into_defrost, after_starting,
  is_commanded,
}
import ./gauge { Gauge }
import ./layout { BayId, CoilId }
import ./plant { Plant, after_a_minute }
import ./readings { Reading }
import ./scheduler { Panel, Scheduler, is_melt_over }
import ./simulation { Simulation }
import ./warehouse { OpenDoors, Warehouse, Weather }
import ./workshop { due_at }

spec fn is_open(simulation: Simulation, door: BayId) -> Bool {
  simulation.propped[door] or any truck in simulation.trucks {
    truck.door == door and truck.arrives <= simulation.now < truck.leaves
  }
}

pub spec fn doors_of(simulation: Simulation) -> OpenDoors {
  [is_open(simulation, 0), is_open(simulation, 1), is_open(simulation, 2)]
}

// The real frost and the jams are no part of this.
pub spec fn panel_of(simulation: Simulation) -> Panel {
  gauges = simulation.gauges
  Panel {
    now: simulation.now,
    bank: simulation.plant.bank,
    readings: simulation.plant.warehouse.readings(),
    alarms: simulation.alarms,
    frost: [
      gauges[0].frost(),
      gauges[1].frost(),
      gauges[2].frost(),
      gauges[3].frost(),
      gauges[4].frost(),
      gauges[5].frost(),
    ],
    presumed_frost: [
      gauges[0].presumed_frost(),
      gauges[1].presumed_frost(),
      gauges[2].presumed_frost(),
      gauges[3].presumed_frost(),
      gauges[4].presumed_frost(),
      gauges[5].presumed_frost(),
    ],
    open_doors: doors_of(simulation),
    trucks: simulation.trucks,
    workshop: simulation.workshop,
  }
}

// Says that a minute has passed in the warehouse, and that each coil has counted it by its
// readings.
pub spec fn has_worked(before: Plant, after: Plant, doors: OpenDoors, weather: Weather) -> Bool {
  identical(after.warehouse, after_a_minute(before.warehouse, before.bank, doors, weather))
    and every coil: CoilId {
      after.bank.cycles[coil]
        == after_reading(before.bank.cycles[coil], after.warehouse.readings()[coil])
    }
}

// The coil that will have had its two hours of repair when the coming minute ends.
pub spec fn next_repaired(before: Simulation) -> CoilId? { due_at(before.workshop, before.now + 1) }

// Says that `repaired` shows "No gas", and so is owed a defrost in the console's freezer.
pub spec fn is_owed_defrost(before: Simulation, repaired: CoilId?) -> Bool {
  repaired is some(coil) and before.alarms[coil] == Alarm.no_gas
}

// Says that `repaired` has been mended and returned in a plant, and that nothing else has happened.
pub spec fn has_mended(before: Plant, after: Plant, repaired: CoilId?, is_owed: Bool) -> Bool {
  identical(after.warehouse, after_mending(before.warehouse, repaired))
    and after.warehouse.readings() == before.warehouse.readings()
    and after.bank
      == after_handing_back(before.bank, repaired, is_owed, before.warehouse.readings())
}

spec fn after_handing_back(
  before: Bank,
  repaired: CoilId?,
  is_owed: Bool,
  readings: Readings,
) -> Bank {
  var bank = before
  coil = repaired else return bank
  if is_owed {
    _ = bank.return_repaired(coil, Alarm.no_gas, readings)
  } else {
    bank.return_to_service(coil)
  }

  bank
}

spec fn after_mending(before: Warehouse, repaired: CoilId?) -> Warehouse {
  var warehouse = before
  if repaired is some(coil) { warehouse.set_jam(coil, :free) }
  warehouse
}

// Says that one minute has passed in a plant, under the doors and the weather of `conditions`. Each
// coil counted it once by its own readings, was mended and returned if its repair was over, and may
// then have been started or ended. A coil is returned into a defrost just when it's owed one, and
// rule 1 allows that.
pub spec fn is_a_minute_on(
  before: Plant,
  after: Plant,
  conditions: Simulation,
  is_owed: Bool,
) -> Bool {
  (doors, weather) = (doors_of(conditions), conditions.weather)
  repaired = next_repaired(conditions)
  worked = after_a_minute(before.warehouse, before.bank, doors, weather)
  readings = after.warehouse.readings()
  identical(after.warehouse, after_mending(worked, repaired)) and every coil: CoilId {
    counted = after_reading(before.bank.cycles[coil], readings[coil])
    if repaired != coil {
      is_commanded(counted, after.bank.cycles[coil])
    } else if is_owed and has_gas_for(after_ticking(before.bank, readings), coil, readings) {
      after.bank.cycles[coil] == after_returning_into_defrost(counted)
    } else {
      is_commanded(after_returning(counted), after.bank.cycles[coil])
    }
  }
}

spec fn after_observing(before: Gauge, stage: Stage, reading: Reading) -> Gauge {
  var gauge = before
  gauge.observe(stage, reading)
  gauge
}

// Says that each gauge and alarm has been given its own coil's stage and reading, and nothing else.
pub spec fn has_observed(before: Simulation, after: Simulation, bank_before: Bank) -> Bool {
  every coil: CoilId {
    (stage, reading) = (bank_before.cycles[coil].stage, after.plant.warehouse.readings()[coil])
    identical(after.gauges[coil], after_observing(before.gauges[coil], stage, reading))
      and after.alarms[coil] == next_alarm(stage, reading.flow, before.alarms[coil])
  }
}

// Says the same of a whole minute, in which a repair may then have cleared its coil's alarm.
pub spec fn has_read_sensors(before: Simulation, after: Simulation) -> Bool {
  every coil: CoilId {
    stage = before.plant.bank.cycles[coil].stage
    reading = after.plant.warehouse.readings()[coil]
    identical(after.gauges[coil], after_observing(before.gauges[coil], stage, reading))
      and after.alarms[coil]
        == if next_repaired(before) == coil {
          none
        } else {
          next_alarm(stage, reading.flow, before.alarms[coil])
        }
  }
}

spec fn after_ticking(before: Bank, readings: Readings) -> Bank {
  var bank = before
  bank.tick(readings)
  bank
}

spec fn after_notes(before: Scheduler, panel: Panel) -> Scheduler {
  var scheduler = before
  scheduler.take_notes(panel)
  scheduler
}

pub spec fn after_forgiving(before: Scheduler, repaired: CoilId?) -> Scheduler {
  var scheduler = before
  if repaired is some(coil) { scheduler.notes[coil].has_failed = false }
  scheduler
}

// Says that the scheduler was shown the panel as the minute ended, after any repair that ended too.
pub spec fn has_run_scheduler(before: Simulation, after: Simulation) -> Bool {
  repaired = next_repaired(before)
  readings = after.plant.warehouse.readings()
  ticked = after_ticking(before.plant.bank, readings)
  bank = after_handing_back(ticked, repaired, is_owed_defrost(before, repaired), readings)
  has_obeyed(after_forgiving(before.scheduler, repaired), bank, after)
}

// Says that the scheduler alone decided what was started or ended in `bank`, unless too few coils
// were left to supply any defrost.
pub spec fn has_obeyed(scheduler: Scheduler, bank: Bank, after: Simulation) -> Bool {
  panel = Panel { ..panel_of(after), bank }
  after.scheduler == after_notes(scheduler, panel) and every coil: CoilId {
    after.plant.bank.cycles[coil]
      == if after.scheduler.choose(panel) == coil {
        after_starting(bank.cycles[coil])
      } else if is_melt_over(panel, coil) or has_too_few_suppliers(bank, panel.readings) {
        after_ending(bank.cycles[coil])
      } else {
        bank.cycles[coil]
      }
  }
}
