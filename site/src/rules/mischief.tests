// Everything that the page lets an operator do, as steps that a test can draw at random.
// recorded_weeks.tests has sums that depend on just how these are drawn.
import random

import ./alarm { Alarm }
import ./coil { Jam }
import ./layout { BayId, CoilId, bays, coil_count, coils }
import ./scheduler { Threshold }
import ./simulation { Simulation }
import ./timers { GasMinutes, Hours }
import ./warehouse { Weather }

pub type Mischief =
  | wait(u8)
  | start(CoilId)
  | end(CoilId)
  | hold(CoilId, Bool)
  | jam(CoilId, Jam)
  | isolate(CoilId)
  | return_to_service(CoilId)
  | repair(CoilId)
  | prop(BayId, Bool)
  | truck(BayId)
  | weather(Weather)
  | threshold(Threshold)
  | timers(Hours, GasMinutes)

// Returns how many minutes to let pass before the next step.
pub fn make_mischief(edit simulation: Simulation, step: Mischief) -> Int {
  match step {
    :wait(minutes) => return minutes
    :start(coil) => simulation.start_defrost(coil) catch _ {}
    :end(coil) => simulation.end_melt(coil)
    :hold(coil, is_held) => simulation.set_held(coil, is_held)
    :jam(coil, jam) => simulation.set_jam(coil, jam)
    :isolate(coil) => simulation.isolate(coil)
    :return_to_service(coil) => simulation.return_to_service(coil) catch _ {}
    :repair(coil) => simulation.order_repair(coil) catch _ {}
    :prop(door, is_open) => simulation.propped[door] = is_open
    :truck(door) => _ = simulation.call_truck(door)
    :weather(weather) => simulation.weather = weather
    :threshold(kg) => simulation.set_threshold(kg)
    :timers(hours, minutes) => {
      simulation.timers.hours_apart = hours
      simulation.timers.gas_minutes = minutes
    }
  }

  4
}

// Most jams, holds and props are undone again, so that the warehouses keep on defrosting.
pub fn busy_step(edit rng: random.Rng) -> Mischief {
  (coil, door) = (coils[rng.below(coil_count)], bays[rng.below(3)])
  match rng.below(16) {
    0..=2 => :start(coil)
    3 => :end(coil)
    4 => :hold(coil, rng.below(4) == 0)
    5..=6 => :jam(coil, Jam.all[rng.below(4)])
    7 => :jam(coil, :free)
    8 => :prop(door, rng.below(3) == 0)
    9 => :truck(door)
    10 => :weather(Weather.all[rng.below(3)])
    11 => :threshold(15 + rng.below(30))
    12 => :timers(3 + rng.below(4), 10 + rng.below(36))
    else => :wait(u8(rng.below(90)))
  }
}

// Coils are returned more often than they're isolated, so that there's gas for some defrosts.
pub fn mending_step(edit rng: random.Rng) -> Mischief {
  coil = coils[rng.below(coil_count)]
  match rng.below(15) {
    0 => :isolate(coil)
    1..=3 => :return_to_service(coil)
    4..=6 => :repair(coil)
    else => busy_step(edit rng)
  }
}

// Left to chance, few of the repairs are of coils that show "No gas".
pub fn no_gas_step(edit rng: random.Rng, simulation: Simulation) -> Mischief {
  coil = coils[rng.below(coil_count)]
  if simulation.alarms[coil] == Alarm.no_gas and not simulation.workshop.queue.has(coil) {
    return if simulation.is_isolated(coil) { :repair(coil) } else { :isolate(coil) }
  }

  if rng.below(8) == 0 { :jam(coil, :gas_shut) } else { busy_step(edit rng) }
}
