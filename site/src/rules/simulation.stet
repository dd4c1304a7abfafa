// Two identical warehouses get the same trucks, weather, doors, jams, isolations and repairs. The
// console runs one, and fixed timers run its twin.
import ./alarm { Alarm, next_alarm }
import ./bank { Bank, has_too_few_suppliers, may_start }
import ./calendar { minutes_per_day }
import ./coil { Jam }
import ./fan_safety { after_ending, after_starting, is_commanded }
import ./forecast { Booking, follows_repair }
import ./gauge { Gauge }
import ./history { History }
import ./isolations { Isolations }
import ./layout { BayId, CoilId, bay_count, coil_count, coils }
import ./logbook { Event, Logbook }
import ./one_minute {
  after_forgiving, doors_of, has_mended, has_obeyed, has_observed, has_read_sensors,
  has_run_scheduler, has_worked, is_a_minute_on, is_owed_defrost, next_repaired, panel_of,
}
import ./one_override { is_isolating, is_only_jammed, is_returning }
import ./plant { Plant, is_every_defrost_supplied }
import ./scheduler { Notes, Panel, Scheduler, Threshold, is_melt_over }
import ./timers { Timers }
import ./trucks { Truck, extra_truck, is_door_booked, trucks_on }
import ./turn { Turn }
import ./warehouse { OpenDoors, Weather }
import ./workshop { Workshop, due_at, has_moved_on, has_ordered, is_on_time }

pub type Simulation {
  pub readonly now: Int = 0,
  pub readonly trucks: List<Truck>,
  pub readonly plant: Plant = Plant(),
  pub readonly twin: Plant = Plant(),
  pub readonly gauges: [Gauge; coil_count] = [Gauge(); coil_count],
  pub readonly alarms: [Alarm?; coil_count] = [none; coil_count],
  pub readonly history: History = History(Plant(), Plant()),
  pub readonly latest_turn: Turn? = none,
  pub readonly scheduler: Scheduler = Scheduler {},
  pub readonly workshop: Workshop = Workshop(),
  pub readonly isolations: Isolations = Isolations(),
  pub readonly logbook: Logbook = Logbook(),
  pub timers: Timers = Timers {},
  pub weather: Weather = :damp,
  pub propped: OpenDoors = [false; bay_count],
}
  claim every coil: CoilId {
    @twin.warehouse.coils[coil].jam == @plant.warehouse.coils[coil].jam
  }
  claim every coil: CoilId {
    @twin.bank.cycles[coil].is_isolated() == @plant.bank.cycles[coil].is_isolated()
  }
  // A coil is isolated from when its repair is ordered until that ends or is withdrawn.
  claim every coil in @workshop.queue { @plant.bank.cycles[coil].is_isolated() }
  // The console learns nothing, and its clock doesn't move, except as a minute passes.
  claim every method except [advance, run_minute, run_warehouses, read_sensors, finish_due_repair] {
    identical(@gauges, old @gauges) and @alarms == old @alarms and @now == old @now
  }
  claim every pub method except [advance, set_held, set_threshold] { @scheduler == old @scheduler }
  // The operator can start a defrost or end its melt, and isolate a coil or return it, but can't
  // hurry a coil or its warehouse along.
  claim every pub method except [advance, isolate, return_to_service] {
    every coil: CoilId {
      is_commanded(old @plant.bank.cycles[coil], @plant.bank.cycles[coil])
    }
  }
  claim every pub method except [advance, set_jam, isolate, return_to_service] {
    identical(@plant.warehouse, old @plant.warehouse)
  }
  claim every pub method except [advance, return_to_service, order_repair] {
    identical(@workshop, old @workshop)
  }
  // No repair overruns its two hours, and so holds up the rest for ever.
  claim every pub method {
    if is_on_time(old @workshop, old @now) { is_on_time(@workshop, @now) }
  }
  // Setting a jam writes nothing in the log.
  claim every pub method except [advance, isolate, return_to_service] {
    identical(@logbook, old @logbook)
  }
  // Nothing reaches the twin but time, jams, isolations, returns and repairs.
  claim every method except [
    advance,
    run_minute,
    run_warehouses,
    finish_due_repair,
    set_jam,
    isolate,
    return_to_service,
  ] { identical(@twin, old @twin) }

pub fn Simulation.new() -> Simulation { Simulation { trucks: trucks_on(1) + trucks_on(2) } }

pub fn Simulation.is_door_open(self, door: BayId) -> Bool {
  @propped[door] or is_door_booked(@trucks, door, @now, @now + 1)
}

fn Simulation.open_doors(self) -> OpenDoors {
  claim result == doors_of(self)

  [@is_door_open(0), @is_door_open(1), @is_door_open(2)]
}

// All that the console knows about its warehouse.
pub fn Simulation.panel(self) -> Panel {
  claim result == panel_of(self)

  var frost: [Int?; coil_count] = [none; coil_count]
  var presumed_frost = [0; coil_count]
  for coil in 0..coil_count {
    frost[coil] = @gauges[coil].frost()
    presumed_frost[coil] = @gauges[coil].presumed_frost()
  }

  Panel {
    now: @now,
    bank: @plant.bank,
    readings: @plant.warehouse.readings(),
    alarms: @alarms,
    frost,
    presumed_frost,
    open_doors: @open_doors(),
    trucks: @trucks,
    workshop: @workshop,
  }
}

pub fn Simulation.bookings(self) -> List<Booking> {
  claim every booking in result { booking.ends == booking.starts + 26 }

  // Behind a propped door, no coil is booked until its frost is urgent, whatever the trucks do.
  // Only the defrost that finishes a repair doesn't wait.
  claim every booking in result {
    if @propped[booking.coil / 2] {
      booking.frost >= @scheduler.threshold + 40 or follows_repair(panel_of(self), booking)
    }
  }

  // No defrost is promised to an isolated coil, unless its repair has been ordered.
  claim every booking in result {
    if @plant.bank.cycles[booking.coil].is_isolated() { @workshop.queue.has(booking.coil) }
  }

  forecast.bookings(@scheduler, @panel(), @propped, @weather.moisture)
}

pub fn Simulation.advance(edit self, minutes: Int) {
  claim identical(some(self), after_minutes(old self, minutes))

  for done in 0..minutes {
    invariant identical(some(self), after_minutes(old self, done))

    @run_minute()
  }
}

spec fn after_minutes(before: Simulation, minutes: Int) -> Simulation? {
  if minutes <= 0 { return before }
  a_minute_after(try after_minutes(before, minutes - 1))
}

// Only proofs call this. To them it's none if the minute panics, so they needn't rule that out.
fn a_minute_after(take simulation: Simulation) -> Simulation? {
  simulation.run_minute()
  simulation
}

fn Simulation.run_minute(edit self) {
  claim @now == old @now + 1
  claim is_a_minute_on(
    old @plant,
    @plant,
    old self,
    is_owed_defrost(old self, next_repaired(old self)),
  )
  claim is_a_minute_on(old @twin, @twin, old self, false)
  claim has_read_sensors(old self, self)
  claim has_run_scheduler(old self, self)
  claim is_every_defrost_supplied(@plant) and is_every_defrost_supplied(@twin)
  claim has_moved_on(old @workshop, @workshop, @now)

  // No coil is let out of isolation before its repair has had its two hours.
  claim every coil: CoilId {
    if old @plant.bank.cycles[coil].is_isolated() and next_repaired(old self) != coil {
      @plant.bank.cycles[coil].is_isolated()
    }
  }

  // An isolated coil raises no alarm, and keeps none but "No gas".
  claim every coil: CoilId {
    if old @plant.bank.cycles[coil].is_isolated() and @alarms[coil] is some(alarm) {
      alarm == :no_gas and old @alarms[coil] == alarm
    }
  }

  // The operator's settings stay as they were.
  claim @propped == old @propped and @weather == old @weather
  claim @scheduler.threshold == old @scheduler.threshold
  claim every coil: CoilId {
    @scheduler.notes[coil].is_held == old @scheduler.notes[coil].is_held
  }

  doors = @open_doors()
  @now += 1
  if @now % minutes_per_day == 0 { @extend_timetable() }
  @run_warehouses(doors)
  @finish_due_repair()
  @run_console()
  @timers.run(edit @twin, @now)
  @twin.cut_unsupplied_defrosts()
  @history.record(@now, @plant, @twin, @gauges.map(gauge => gauge.frost()))
}

// The timetable runs from yesterday to tomorrow.
fn Simulation.extend_timetable(edit self) {
  yesterday = @now - minutes_per_day
  @trucks.retain(truck => truck.leaves > yesterday)
  for truck in trucks_on(@now / minutes_per_day + 2) {
    // The operator may have called in so many trucks that one of them has this slot.
    if not is_door_booked(@trucks, truck.door, truck.arrives, truck.leaves) { @trucks.push(truck) }
  }
}

fn Simulation.run_warehouses(edit self, doors: OpenDoors) {
  claim has_worked(old @plant, @plant, doors, @weather)
  claim has_worked(old @twin, @twin, doors, @weather)
  claim has_observed(old self, self, old @plant.bank)

  bank_before = copy @plant.bank
  @plant.run(@now, doors, @weather)
  @twin.run(@now, doors, @weather)
  @read_sensors(bank_before)
}

// This comes before the scheduler's choice, so that the coil's partner waits from this minute on.
fn Simulation.finish_due_repair(edit self) {
  spec repaired = due_at(old @workshop, old @now)
  claim has_moved_on(old @workshop, @workshop, @now)
  claim has_mended(old @plant, @plant, repaired, is_owed_defrost(old self, repaired))
  claim has_mended(old @twin, @twin, repaired, false)
  claim identical(@latest_turn, old @latest_turn)
  claim @scheduler == after_forgiving(old @scheduler, repaired)
  claim every coil: CoilId {
    @alarms[coil] == if repaired == coil { none } else { old @alarms[coil] }
  }

  // A defrost that it starts has its suppliers, so it isn't cut short in the same minute.
  claim if repaired is some(coil) and @plant.bank.cycles[coil].wants_gas() {
    not has_too_few_suppliers(@plant.bank, @plant.warehouse.readings())
  }

  // A coil that's owed a defrost either gets it, or the log says that it didn't.
  claim if repaired is some(coil) {
    is_dropped = is_owed_defrost(old self, repaired) and not @plant.bank.cycles[coil].wants_gas()
    @logbook.entries.first() is some(top)
      and (top.minute, top.coil) == (@now, coil)
      and top.event == if is_dropped { Event.defrost_dropped } else { Event.returned }
  }

  coil = @workshop.finish_due(@now) else return
  @set_jam(coil, :free)
  @scheduler.note_repair(coil)
  alarm = @alarms[coil].take()
  @logbook.add(@now, coil, :repaired)
  @logbook.note_alarm(@now, coil, alarm, none)
  @record_return(coil)

  sequel = @plant.return_repaired(coil, alarm, @now)
  if sequel == :defrost_dropped { @logbook.add(@now, coil, :defrost_dropped) }

  // The timers notice no alarm, so the twin's coil is only ever returned.
  @twin.return_to_service(coil)
}

fn Simulation.run_console(edit self) {
  claim identical(@plant.warehouse, old @plant.warehouse)
  claim every coil: CoilId {
    is_commanded(old @plant.bank.cycles[coil], @plant.bank.cycles[coil])
  }

  claim has_obeyed(old @scheduler, old @plant.bank, self)
  claim is_every_defrost_supplied(@plant)

  // A coil that's pumping out is left to it, so long as it has suppliers.
  claim if not has_too_few_suppliers(old @plant.bank, @plant.warehouse.readings()) {
    every coil: CoilId {
      was = old @plant.bank.cycles[coil]
      if was.stage == :pumping_out { @plant.bank.cycles[coil] == was }
    }
  }

  panel = @panel()
  @scheduler.take_notes(panel)
  @start_chosen_defrost(panel)
  @end_finished_melts(panel)

  // A coil that has just been started has its suppliers, so it isn't cut short.
  prove has_too_few_suppliers(@plant.bank, panel.readings)
    == has_too_few_suppliers(panel.bank, panel.readings)
  @plant.cut_unsupplied_defrosts()
}

// A reading belongs to the stage that its minute was spent in, which may have just ended.
fn Simulation.read_sensors(edit self, bank_before: Bank) {
  claim has_observed(old self, self, bank_before)

  readings = @plant.warehouse.readings()
  for coil in 0..coil_count {
    stage = bank_before.cycles[coil].stage
    @gauges[coil].observe(stage, readings[coil])
    alarm = next_alarm(stage, readings[coil].flow, @alarms[coil])
    @logbook.note_alarm(@now, coil, @alarms[coil], alarm)
    @alarms[coil] = alarm
  }
}

fn Simulation.end_finished_melts(edit self, panel: Panel) {
  claim identical(@plant.warehouse, old @plant.warehouse)
  claim every coil: CoilId {
    was = old @plant.bank.cycles[coil]
    @plant.bank.cycles[coil] == if is_melt_over(panel, coil) { after_ending(was) } else { was }
  }

  for coil in 0..coil_count {
    if is_melt_over(panel, coil) { @plant.end_melt(coil) }
  }
}

fn Simulation.start_chosen_defrost(edit self, panel: Panel) {
  // The coil that the scheduler chooses is started, and no other is touched.
  claim every coil: CoilId {
    if old @scheduler.choose(panel) == coil {
      @plant.bank.cycles[coil].stage == :pumping_out
        and @plant.bank.cycles[coil] == after_starting(old @plant.bank.cycles[coil])
    } else {
      @plant.bank.cycles[coil] == old @plant.bank.cycles[coil]
    }
  }

  chosen = @scheduler.choose(panel) else return
  @latest_turn = Turn(@scheduler, panel, chosen)
  @plant.start_defrost(chosen, :scheduler, @now) catch _ {
    panic("the scheduler's choice was refused")
  }
}

// The operator's overrides reach only the console's warehouse.
pub fn Simulation.start_defrost(edit self, coil: CoilId) {
  claim succeeds == may_start(old @plant.bank, coil, old @plant.warehouse.readings())
  claim if succeeds { @plant.bank.cycles[coil].stage == :pumping_out }
  claim every other: CoilId {
    (other == coil and succeeds) or @plant.bank.cycles[other] == old @plant.bank.cycles[other]
  }

  @plant.start_defrost(coil, :operator, @now)
}

pub fn Simulation.end_melt(edit self, coil: CoilId) {
  claim every other: CoilId {
    was = old @plant.bank.cycles[other]
    @plant.bank.cycles[other] == if other == coil { after_ending(was) } else { was }
  }

  @plant.end_melt(coil)
}

pub fn Simulation.set_held(edit self, coil: CoilId, is_held: Bool) {
  // No rest is cut short, and no other hold is touched.
  claim @scheduler.threshold == old @scheduler.threshold
  claim every other: CoilId {
    was = old @scheduler.notes[other]
    @scheduler.notes[other] == if other == coil { Notes { ..was, is_held } } else { was }
  }

  @scheduler.notes[coil].is_held = is_held
}

pub fn Simulation.set_threshold(edit self, threshold: Threshold) {
  claim @scheduler == Scheduler { ..old @scheduler, threshold }

  @scheduler.threshold = threshold
}

pub fn Simulation.set_jam(edit self, coil: CoilId, jam: Jam) {
  claim every other: CoilId {
    was = old @plant.warehouse.coils[other].jam
    @plant.warehouse.coils[other].jam == if other == coil { jam } else { was }
  }

  claim @plant.bank == old @plant.bank and @twin.bank == old @twin.bank
  claim is_only_jammed(old @plant.warehouse, @plant.warehouse)
  claim is_only_jammed(old @twin.warehouse, @twin.warehouse)

  // A gas valve can be jammed without the console's seeing anything.
  claim if jam != :liquid_shut { panel_of(self) == panel_of(old self) }

  @plant.set_jam(coil, jam)
  @twin.set_jam(coil, jam)
}

pub fn Simulation.is_isolated(self, coil: CoilId) -> Bool { @plant.bank.cycles[coil].is_isolated() }

pub fn Simulation.isolate(edit self, coil: CoilId) {
  claim is_isolating(old @plant, @plant, coil) and is_isolating(old @twin, @twin, coil)
  claim not @timers.waiting.has(coil)

  if not @is_isolated(coil) {
    @isolations.begin(coil, @now)
    @logbook.add(@now, coil, :isolated)
  }

  @plant.isolate(coil, @now)
  @twin.isolate(coil, @now)
  @timers.drop_turn(coil)
}

pub fn Simulation.return_to_service(edit self, coil: CoilId) {
  claim fails == (old @workshop.queue.first() == coil)
  claim if fails { identical(self, old self) }
  claim if succeeds {
    is_returning(old @plant, @plant, coil) and is_returning(old @twin, @twin, coil)
  }

  claim if succeeds {
    @workshop.queue == old @workshop.queue.filter(other => other != coil)
  }

  claim @workshop.began == old @workshop.began

  @workshop.withdraw(coil)
  if @is_isolated(coil) { @record_return(coil) }
  @plant.return_to_service(coil)
  @twin.return_to_service(coil)
}

fn Simulation.record_return(edit self, coil: CoilId) {
  @isolations.end(coil, @now)
  @logbook.add(@now, coil, :returned)
}

pub type NotIsolated {}

pub fn Simulation.order_repair(edit self, coil: CoilId) {
  claim succeeds == old @plant.bank.cycles[coil].is_isolated()
  claim if fails { identical(self, old self) }
  claim if succeeds { has_ordered(old @workshop, @workshop, coil, @now) }

  if not @is_isolated(coil) { fail NotIsolated {} }
  @workshop.order(coil, @now)
}

pub fn Simulation.call_truck(edit self, door: BayId) -> Truck {
  truck = extra_truck(@trucks, door, @now)
  @trucks.push(truck)
  truck
}

// Whatever the real frost and the jams, two consoles that see the same things make the same
// bookings.
pub proof fn bookings_go_by_what_is_seen(a: Simulation, b: Simulation) {
  require panel_of(a) == panel_of(b), a.scheduler == b.scheduler
  require a.propped == b.propped, a.weather == b.weather

  claim a.bookings() == b.bookings()
}
