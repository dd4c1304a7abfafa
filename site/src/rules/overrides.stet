// What the operator can do between two minutes. The spec functions that its claims use are in
// one_override.stet.
part of simulation

import ./bank { may_start }
import ./coil { Jam }
import ./fan_safety { after_ending }
import ./one_override { is_isolating, is_only_jammed, is_returning }
import ./scheduler { Notes, Threshold }
import ./trucks { extra_truck }
import ./workshop { has_ordered }

// Starting a defrost, ending one and holding a coil reach only the console's warehouse.
pub fn Simulation.start_defrost(edit self, coil: CoilId) {
  claim succeeds == may_start(old @plant.bank, coil, old @plant.warehouse.readings())
  claim if succeeds { @plant.bank.cycles[coil].stage == :pumping_out }
  claim every other: CoilId {
    (other == coil and succeeds) or @plant.bank.cycles[other] == old @plant.bank.cycles[other]
  }

  @plant.start_defrost(coil, :operator, @now)
}

pub fn Simulation.end_melt(edit self, coil: CoilId) {
  claim every other: CoilId {
    was = old @plant.bank.cycles[other]
    @plant.bank.cycles[other] == if other == coil { after_ending(was) } else { was }
  }

  @plant.end_melt(coil)
}

pub fn Simulation.set_held(edit self, coil: CoilId, is_held: Bool) {
  // No rest is cut short, and no other hold is touched.
  claim @scheduler.threshold == old @scheduler.threshold
  claim every other: CoilId {
    was = old @scheduler.notes[other]
    @scheduler.notes[other] == if other == coil { Notes { ..was, is_held } } else { was }
  }

  @scheduler.notes[coil].is_held = is_held
}

pub fn Simulation.set_threshold(edit self, threshold: Threshold) {
  claim @scheduler == Scheduler { ..old @scheduler, threshold }

  @scheduler.threshold = threshold
}

pub fn Simulation.set_jam(edit self, coil: CoilId, jam: Jam) {
  claim every other: CoilId {
    was = old @plant.warehouse.coils[other].jam
    @plant.warehouse.coils[other].jam == if other == coil { jam } else { was }
  }

  claim @plant.bank == old @plant.bank and @twin.bank == old @twin.bank
  claim is_only_jammed(old @plant.warehouse, @plant.warehouse)
  claim is_only_jammed(old @twin.warehouse, @twin.warehouse)

  // A gas valve can be jammed without the console's seeing anything.
  claim if jam != :liquid_shut { panel_of(self) == panel_of(old self) }

  @plant.set_jam(coil, jam)
  @twin.set_jam(coil, jam)
}

pub fn Simulation.isolate(edit self, coil: CoilId) {
  claim is_isolating(old @plant, @plant, coil) and is_isolating(old @twin, @twin, coil)
  claim not @timers.waiting.has(coil)

  if not @is_isolated(coil) {
    @isolations.begin(coil, @now)
    @logbook.add(@now, coil, :isolated)
  }

  @plant.isolate(coil, @now)
  @twin.isolate(coil, @now)
  @timers.drop_turn(coil)
}

pub fn Simulation.return_to_service(edit self, coil: CoilId) {
  claim fails == (old @workshop.queue.first() == coil)
  claim if fails { identical(self, old self) }
  claim if succeeds {
    is_returning(old @plant, @plant, coil) and is_returning(old @twin, @twin, coil)
  }

  claim if succeeds {
    @workshop.queue == old @workshop.queue.filter(other => other != coil)
  }

  claim @workshop.began == old @workshop.began

  @workshop.withdraw(coil)
  if @is_isolated(coil) { @record_return(coil) }
  @plant.return_to_service(coil)
  @twin.return_to_service(coil)
}

fn Simulation.record_return(edit self, coil: CoilId) {
  @isolations.end(coil, @now)
  @logbook.add(@now, coil, :returned)
}

pub type NotIsolated {}

pub fn Simulation.order_repair(edit self, coil: CoilId) {
  claim succeeds == old @plant.bank.cycles[coil].is_isolated()
  claim if fails { identical(self, old self) }
  claim if succeeds { has_ordered(old @workshop, @workshop, coil, @now) }

  if not @is_isolated(coil) { fail NotIsolated {} }
  @workshop.order(coil, @now)
}

pub fn Simulation.call_truck(edit self, door: BayId) -> Truck {
  truck = extra_truck(@trucks, door, @now)
  @trucks.push(truck)
  truck
}
