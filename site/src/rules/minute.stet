// How a minute passes, with its steps in the order that they run. The spec functions that its
// claims use are in one_minute.stet.
part of simulation

import ./alarm { next_alarm }
import ./bank { Bank, has_too_few_suppliers }
import ./calendar { minutes_per_day }
import ./fan_safety { after_ending, after_starting }
import ./logbook { Event }
import ./one_minute {
  after_forgiving, has_mended, has_obeyed, has_observed, has_read_sensors, has_run_scheduler,
  has_worked, is_a_minute_on, is_owed_defrost, next_repaired,
}
import ./plant { is_every_defrost_supplied }
import ./scheduler { is_melt_over }
import ./workshop { due_at, has_moved_on }

pub fn Simulation.advance(edit self, minutes: Int) {
  claim identical(some(self), after_minutes(old self, minutes))

  for done in 0..minutes {
    invariant identical(some(self), after_minutes(old self, done))

    @run_minute()
  }
}

fn Simulation.run_minute(edit self) {
  claim @now == old @now + 1
  claim is_a_minute_on(
    old @plant,
    @plant,
    old self,
    is_owed_defrost(old self, next_repaired(old self)),
  )
  claim is_a_minute_on(old @twin, @twin, old self, false)
  claim has_read_sensors(old self, self)
  claim has_run_scheduler(old self, self)
  claim is_every_defrost_supplied(@plant) and is_every_defrost_supplied(@twin)
  claim has_moved_on(old @workshop, @workshop, @now)

  // No coil is let out of isolation before its repair has had its two hours.
  claim every coil: CoilId {
    if old @plant.bank.cycles[coil].is_isolated() and next_repaired(old self) != coil {
      @plant.bank.cycles[coil].is_isolated()
    }
  }

  // An isolated coil raises no alarm, and keeps none but "No gas".
  claim every coil: CoilId {
    if old @plant.bank.cycles[coil].is_isolated() and @alarms[coil] is some(alarm) {
      alarm == :no_gas and old @alarms[coil] == alarm
    }
  }

  // The operator's settings stay as they were.
  claim @propped == old @propped and @weather == old @weather
  claim @scheduler.threshold == old @scheduler.threshold
  claim every coil: CoilId {
    @scheduler.notes[coil].is_held == old @scheduler.notes[coil].is_held
  }

  doors = @open_doors()
  @now += 1
  if @now % minutes_per_day == 0 { @extend_timetable() }
  @run_warehouses(doors)
  @finish_due_repair()
  @run_console()
  @timers.run(edit @twin, @now)
  @twin.cut_unsupplied_defrosts()
  @history.record(@now, @plant, @twin, @gauges.map(gauge => gauge.frost()))
}

// The timetable runs from yesterday to tomorrow.
fn Simulation.extend_timetable(edit self) {
  yesterday = @now - minutes_per_day
  @trucks.retain(truck => truck.leaves > yesterday)
  for truck in trucks_on(@now / minutes_per_day + 2) {
    // The operator may have called in so many trucks that one of them has this slot.
    if not is_door_booked(@trucks, truck.door, truck.arrives, truck.leaves) { @trucks.push(truck) }
  }
}

fn Simulation.run_warehouses(edit self, doors: OpenDoors) {
  claim has_worked(old @plant, @plant, doors, @weather)
  claim has_worked(old @twin, @twin, doors, @weather)
  claim has_observed(old self, self, old @plant.bank)

  bank_before = copy @plant.bank
  @plant.run(@now, doors, @weather)
  @twin.run(@now, doors, @weather)
  @read_sensors(bank_before)
}

// A reading belongs to the stage that its minute was spent in, which may have just ended.
fn Simulation.read_sensors(edit self, bank_before: Bank) {
  claim has_observed(old self, self, bank_before)

  readings = @plant.warehouse.readings()
  for coil in 0..coil_count {
    stage = bank_before.cycles[coil].stage
    @gauges[coil].observe(stage, readings[coil])
    alarm = next_alarm(stage, readings[coil].flow, @alarms[coil])
    @logbook.note_alarm(@now, coil, @alarms[coil], alarm)
    @alarms[coil] = alarm
  }
}

// This comes before the scheduler's choice, so that the coil's partner waits from this minute on.
fn Simulation.finish_due_repair(edit self) {
  spec repaired = due_at(old @workshop, old @now)
  claim has_moved_on(old @workshop, @workshop, @now)
  claim has_mended(old @plant, @plant, repaired, is_owed_defrost(old self, repaired))
  claim has_mended(old @twin, @twin, repaired, false)
  claim identical(@latest_turn, old @latest_turn)
  claim @scheduler == after_forgiving(old @scheduler, repaired)
  claim every coil: CoilId {
    @alarms[coil] == if repaired == coil { none } else { old @alarms[coil] }
  }

  // A defrost that it starts has its suppliers, so it isn't cut short in the same minute.
  claim if repaired is some(coil) and @plant.bank.cycles[coil].wants_gas() {
    not has_too_few_suppliers(@plant.bank, @plant.warehouse.readings())
  }

  // A coil that's owed a defrost either gets it, or the log says that it didn't.
  claim if repaired is some(coil) {
    is_dropped = is_owed_defrost(old self, repaired) and not @plant.bank.cycles[coil].wants_gas()
    @logbook.entries.first() is some(top)
      and (top.minute, top.coil) == (@now, coil)
      and top.event == if is_dropped { Event.defrost_dropped } else { Event.returned }
  }

  coil = @workshop.finish_due(@now) else return
  @set_jam(coil, :free)
  @scheduler.note_repair(coil)
  alarm = @alarms[coil].take()
  @logbook.add(@now, coil, :repaired)
  @logbook.note_alarm(@now, coil, alarm, none)
  @record_return(coil)

  sequel = @plant.return_repaired(coil, alarm, @now)
  if sequel == :defrost_dropped { @logbook.add(@now, coil, :defrost_dropped) }

  // The timers notice no alarm, so the twin's coil is only ever returned.
  @twin.return_to_service(coil)
}

fn Simulation.run_console(edit self) {
  claim identical(@plant.warehouse, old @plant.warehouse)
  claim every coil: CoilId {
    is_commanded(old @plant.bank.cycles[coil], @plant.bank.cycles[coil])
  }

  claim has_obeyed(old @scheduler, old @plant.bank, self)
  claim is_every_defrost_supplied(@plant)

  // A coil that's pumping out is left to it, so long as it has suppliers.
  claim if not has_too_few_suppliers(old @plant.bank, @plant.warehouse.readings()) {
    every coil: CoilId {
      was = old @plant.bank.cycles[coil]
      if was.stage == :pumping_out { @plant.bank.cycles[coil] == was }
    }
  }

  panel = @panel()
  @scheduler.take_notes(panel)
  @start_chosen_defrost(panel)
  @end_finished_melts(panel)

  // A coil that has just been started has its suppliers, so it isn't cut short.
  prove has_too_few_suppliers(@plant.bank, panel.readings)
    == has_too_few_suppliers(panel.bank, panel.readings)
  @plant.cut_unsupplied_defrosts()
}

fn Simulation.start_chosen_defrost(edit self, panel: Panel) {
  // The coil that the scheduler chooses is started, and no other is touched.
  claim every coil: CoilId {
    if old @scheduler.choose(panel) == coil {
      @plant.bank.cycles[coil].stage == :pumping_out
        and @plant.bank.cycles[coil] == after_starting(old @plant.bank.cycles[coil])
    } else {
      @plant.bank.cycles[coil] == old @plant.bank.cycles[coil]
    }
  }

  chosen = @scheduler.choose(panel) else return
  @latest_turn = Turn(@scheduler, panel, chosen)
  @plant.start_defrost(chosen, :scheduler, @now) catch _ {
    panic("the scheduler's choice was refused")
  }
}

fn Simulation.end_finished_melts(edit self, panel: Panel) {
  claim identical(@plant.warehouse, old @plant.warehouse)
  claim every coil: CoilId {
    was = old @plant.bank.cycles[coil]
    @plant.bank.cycles[coil] == if is_melt_over(panel, coil) { after_ending(was) } else { was }
  }

  for coil in 0..coil_count {
    if is_melt_over(panel, coil) { @plant.end_melt(coil) }
  }
}

spec fn after_minutes(before: Simulation, minutes: Int) -> Simulation? {
  if minutes <= 0 { return before }
  a_minute_after(try after_minutes(before, minutes - 1))
}

// Only proofs call this. To them it's none if the minute panics, so they needn't rule that out.
fn a_minute_after(take simulation: Simulation) -> Simulation? {
  simulation.run_minute()
  simulation
}
