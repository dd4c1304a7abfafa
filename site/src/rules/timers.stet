// The usual way to run a freezer: each coil gets gas by the clock, whether it needs it or not.
import ./bank { has_too_few_suppliers }
import ./fan_safety { is_commanded }
import ./layout { CoilId, coil_count, coils }
import ./plant { Plant }

pub type Hours = Int where 3 <= it <= 24
pub type GasMinutes = Int where 10 <= it <= 45

pub data Timers {
  hours_apart: Hours = 6,
  gas_minutes: GasMinutes = 25,
  // The coils whose timers have rung, in the order that they did.
  waiting: List<CoilId> = [],
}

// The coils' turns are spread evenly, and a bay never has two in a row.
const places_in_turn = [0, 3, 1, 4, 2, 5]

fn Timers.rings(self, coil: CoilId, now: Int) -> Bool {
  period = @hours_apart * 60
  now % period == places_in_turn[coil] * period / coil_count
}

pub fn Timers.drop_turn(edit self, coil: CoilId) { @waiting.retain(other => other != coil) }

// The timers go through the same interlock as the console, so a turn may have to wait for gas.
pub fn Timers.run(edit self, edit plant: Plant, now: Int) {
  claim identical(plant.warehouse, old plant.warehouse)
  claim every coil: CoilId {
    is_commanded(old plant.bank.cycles[coil], plant.bank.cycles[coil])
  }

  // A defrost that they start has its suppliers, so it isn't cut short in the same minute.
  claim if has_too_few_suppliers(plant.bank, plant.warehouse.readings()) {
    every coil: CoilId {
      plant.bank.cycles[coil].is_fan_on() == old plant.bank.cycles[coil].is_fan_on()
    }
  }

  for coil in coils {
    cycle = plant.bank.cycles[coil]
    if cycle.stage == :melting and cycle.minutes >= @gas_minutes { plant.end_melt(coil) }
    if cycle.stage == :cooling and @rings(coil, now) and not @waiting.has(coil) {
      @waiting.push(coil)
    }
  }

  for coil in copy @waiting {
    plant.start_defrost(coil, :timer, now) catch _ { continue }
    @drop_turn(coil)
  }
}
