// A warehouse with its interlock and its meters, which the console or the timers can run.
import ./alarm { Alarm }
import ./bank { Bank, Sequel, has_gas_for, has_too_few_suppliers, may_start, suppliers_per_defrost }
import ./calendar { minutes_per_day }
import ./coil { Jam }
import ./fan_safety {
  after_ending, after_isolating, after_reading, after_returning, after_returning_into_defrost,
  after_starting,
}
import ./layout { CoilId, coil_count, coils }
import ./warehouse { OpenDoors, Warehouse, Weather }

// Frozen food has to be kept at -18 °C or colder.
pub const warm_limit = -18.0

pub type Starter = scheduler | timer | operator | repair

// A defrost has ended when its fan restarts, or its coil is isolated.
pub data Defrost { coil: CoilId, starter: Starter, started: Int, ended: Int? = none }

// A defrost can lose its suppliers partway, or be dropped for want of them as a repair ends.
pub type Setback = cut_short | dropped

// Running totals, with energy in kWh. A minute is warm if any bay's air ends it over the limit.
pub data Meters {
  compressor: F64 = 0.0,
  fans: F64 = 0.0,
  gas: F64 = 0.0,
  defrosts: Int = 0,
  warm_minutes: Int = 0,
}

pub fn Meters.energy(self) -> F64 { @compressor + @fans + @gas }

pub type Plant {
  pub readonly warehouse: Warehouse,
  pub readonly bank: Bank,
  pub readonly meters: Meters = Meters {},
  // Only the last day's are kept.
  pub readonly defrosts: List<Defrost> = [],
  // Each stands until its coil's fan restarts, or the coil is isolated.
  pub readonly setbacks: [Setback?; coil_count] = [none; coil_count],
}
  // Whatever is jammed, no fan ever blows over hot gas, and none gets in once a coil has drained.
  claim every coil: CoilId {
    if @bank.cycles[coil].stage is :chilling | :cooling { @warehouse.coils[coil].flow != :hot_gas }
  }
  claim every coil: CoilId {
    if @setbacks[coil] is not none { @bank.cycles[coil].stage is :draining | :chilling }
  }
  // Whatever is jammed, nothing flows through an isolated coil.
  claim every coil: CoilId {
    if @bank.cycles[coil].is_isolated() { @warehouse.coils[coil].flow == :still }
  }
  // Only these move a coil to another stage, and only `run` lets time pass in the warehouse.
  claim every method except [
    start_defrost,
    end_melt,
    cut_unsupplied_defrosts,
    isolate,
    return_to_service,
    return_repaired,
    run,
  ] { @bank == old @bank }
  claim every method except [cut_unsupplied_defrosts, isolate, return_repaired, run] {
    @setbacks == old @setbacks
  }
  claim every method except [set_jam, isolate, return_to_service, return_repaired, run] {
    identical(@warehouse, old @warehouse)
  }

pub fn Plant.new() -> Plant { Plant { warehouse: Warehouse(), bank: Bank() } }

spec fn others_at_work(plant: Plant, coil: CoilId) -> Int {
  coils.count(
    other => other != coil
      and plant.bank.cycles[other].is_fan_on()
      and plant.warehouse.coils[other].flow == :refrigerant
      and plant.warehouse.coils[other].jam != :liquid_shut
  )
}

spec fn others_on_gas(plant: Plant, coil: CoilId) -> Int {
  coils.count(
    other => other != coil
      and (plant.bank.cycles[other].stage is :pumping_out | :melting
        or plant.warehouse.coils[other].flow == :hot_gas)
  )
}

// No fan is kept off for gas that the other coils can't make.
pub spec fn is_every_defrost_supplied(plant: Plant) -> Bool {
  every coil: CoilId {
    if plant.bank.cycles[coil].stage is :pumping_out | :melting { others_at_work(plant, coil) >= 2 }
  }
}

pub fn Plant.start_defrost(edit self, coil: CoilId, starter: Starter, now: Int) {
  // The interlock goes by sensors, but this is about what the coils are really doing.
  claim if succeeds {
    others_at_work(old self, coil) >= 2 + 2 * others_on_gas(old self, coil)
  }

  claim succeeds == may_start(old @bank, coil, old @warehouse.readings())
  claim if succeeds { not has_too_few_suppliers(@bank, @warehouse.readings()) }
  claim if fails { identical(self, old self) }
  claim if succeeds { @bank.cycles[coil] == after_starting(old @bank.cycles[coil]) }
  claim every other: CoilId {
    other == coil or @bank.cycles[other] == old @bank.cycles[other]
  }

  @bank.start_defrost(coil, @warehouse.readings())
  @record_defrost(coil, starter, now)
}

fn Plant.record_defrost(edit self, coil: CoilId, starter: Starter, now: Int) {
  @meters.defrosts += 1
  @defrosts.push(Defrost { coil, starter, started: now })
}

pub fn Plant.end_melt(edit self, coil: CoilId) {
  claim @bank.cycles[coil] == after_ending(old @bank.cycles[coil])
  claim every other: CoilId {
    other == coil or @bank.cycles[other] == old @bank.cycles[other]
  }

  @bank.end_melt(coil)
}

// This has to come last in a minute, or it would take a melt that has just finished for a cut one.
pub fn Plant.cut_unsupplied_defrosts(edit self) {
  claim is_every_defrost_supplied(self)
  claim every coil: CoilId {
    was = old @bank.cycles[coil]
    is_cut = was.wants_gas() and has_too_few_suppliers(old @bank, @warehouse.readings())
    @bank.cycles[coil] == (if is_cut { after_ending(was) } else { was })
      and @setbacks[coil] == if is_cut { some(Setback.cut_short) } else { old @setbacks[coil] }
  }

  if @bank.balance(@warehouse.readings()).supplying >= suppliers_per_defrost { return }
  for coil in 0..coil_count {
    if @bank.cycles[coil].wants_gas() {
      @bank.end_melt(coil)
      @setbacks[coil] = :cut_short
    }
  }
}

pub fn Plant.isolate(edit self, coil: CoilId, now: Int) {
  claim @bank.cycles[coil] == after_isolating(old @bank.cycles[coil])
  claim every other: CoilId {
    other == coil or @bank.cycles[other] == old @bank.cycles[other]
  }

  @bank.isolate(coil)
  @warehouse.shut_hand_valves(coil)
  @setbacks[coil] = none
  for edit defrost in @defrosts {
    if defrost.coil == coil and defrost.ended is none { defrost.ended = now }
  }
}

pub fn Plant.return_to_service(edit self, coil: CoilId) {
  claim @bank.cycles[coil] == after_returning(old @bank.cycles[coil])
  claim every other: CoilId {
    other == coil or @bank.cycles[other] == old @bank.cycles[other]
  }

  if not @bank.cycles[coil].is_isolated() { return }
  @bank.return_to_service(coil)
  @warehouse.open_hand_valves(coil)
}

// The bank decides whether a defrost follows, and this records what it decided.
pub fn Plant.return_repaired(edit self, coil: CoilId, alarm: Alarm?, now: Int) -> Sequel {
  spec was = old @bank.cycles[coil]
  spec is_owed = was.is_isolated() and alarm == Alarm.no_gas
  spec starts = is_owed and has_gas_for(old @bank, coil, old @warehouse.readings())
  claim (result == :defrost_dropped) == (is_owed and not starts)
  claim @bank.cycles[coil]
    == if starts { after_returning_into_defrost(was) } else { after_returning(was) }
  claim every other: CoilId {
    other == coil or @bank.cycles[other] == old @bank.cycles[other]
  }

  claim @meters.defrosts == old @meters.defrosts + if starts { 1 } else { 0 }
  claim every other: CoilId {
    is_dropped = other == coil and is_owed and not starts
    @setbacks[other] == if is_dropped { some(Setback.dropped) } else { old @setbacks[other] }
  }

  // A repaired coil takes no gas that the others aren't really making.
  claim if @bank.cycles[coil].wants_gas() and not was.wants_gas() {
    others_at_work(old self, coil) >= 2 + 2 * others_on_gas(old self, coil)
  }

  if not @bank.cycles[coil].is_isolated() { return :no_defrost_owed }
  sequel = @bank.return_repaired(coil, alarm, @warehouse.readings())
  @warehouse.open_hand_valves(coil)
  match sequel {
    :no_defrost_owed => {}
    :defrost_started => @record_defrost(coil, :repair, now)
    :defrost_dropped => @setbacks[coil] = :dropped
  }

  sequel
}

pub fn Plant.set_jam(edit self, coil: CoilId, jam: Jam) { @warehouse.set_jam(coil, jam) }

pub spec fn after_a_minute(
  before: Warehouse,
  bank: Bank,
  doors: OpenDoors,
  weather: Weather,
) -> Warehouse {
  var warehouse = before
  _ = warehouse.run(bank, doors, weather)
  warehouse
}

// Runs through the minute that ends at `now`.
pub fn Plant.run(edit self, now: Int, doors: OpenDoors, weather: Weather) {
  // One minute passes in the warehouse, and each coil counts it once, by what its sensors then say.
  claim identical(@warehouse, after_a_minute(old @warehouse, old @bank, doors, weather))
  claim every coil: CoilId {
    @bank.cycles[coil] == after_reading(old @bank.cycles[coil], @warehouse.readings()[coil])
  }

  // Gas reaches no coil but through a defrost that the interlock allowed.
  claim every coil: CoilId {
    if @warehouse.coils[coil].flow == :hot_gas and old @warehouse.coils[coil].flow != :hot_gas {
      old @bank.cycles[coil].stage == :melting
    }
  }

  // A fan restarts only over metal that's really cold, and really getting refrigerant.
  claim every coil: CoilId {
    if @bank.cycles[coil].is_fan_on() and not old @bank.cycles[coil].is_fan_on() {
      @warehouse.coils[coil].flow == :refrigerant and @warehouse.coils[coil].metal < -14.99
    }
  }

  // A setback stands until its coil's fan restarts.
  claim every coil: CoilId {
    @setbacks[coil] == if @bank.cycles[coil].is_fan_on() { none } else { old @setbacks[coil] }
  }

  for work in @warehouse.run(@bank, doors, weather) {
    @meters.compressor += work.compressor / 60.0
    @meters.fans += work.fan / 60.0
    @meters.gas += work.gas / 60.0
  }

  if @warmest_air() > warm_limit { @meters.warm_minutes += 1 }
  @bank.tick(@warehouse.readings())
  for coil in 0..coil_count {
    if @bank.cycles[coil].is_fan_on() { @setbacks[coil] = none }
  }

  for edit defrost in @defrosts {
    if defrost.ended is none and @bank.cycles[defrost.coil].is_fan_on() { defrost.ended = now }
  }

  @defrosts.retain(defrost => (defrost.ended else now) > now - minutes_per_day)
}

pub fn Plant.warmest_air(self) -> F64 {
  max(@warehouse.air[0], max(@warehouse.air[1], @warehouse.air[2]))
}
