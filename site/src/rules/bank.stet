// The six coils share one hot gas line. This is the interlock that every defrost goes through.
import ./alarm { Alarm }
import ./cycle { Cycle }
import ./fan_safety {
  after_ending, after_isolating, after_reading, after_returning, after_returning_into_defrost,
  after_starting,
}
import ./layout { CoilId, coil_count, coils }
import ./readings { Reading }

// Hot gas is made from the vapor of coils at work, and it takes two of them to melt one.
pub const suppliers_per_defrost = 2

pub type Readings = [Reading; coil_count]

// A coil whose fan is off may be finishing a defrost, or may only have been returned.
pub type Refusal = isolated | already_defrosting | fan_off | short_of_gas

pub type Bank { pub readonly cycles: [Cycle; coil_count] }
  // Whatever the sensors say, the room never loses more than two coils to hot gas at once.
  claim coils.count(coil => @cycles[coil].wants_gas()) <= 2

pub fn Bank.new() -> Bank { Bank { cycles: [Cycle(); coil_count] } }

// A coil whose fan turns but which gets no refrigerant makes no gas.
pub fn Bank.is_supplying(self, coil: CoilId, readings: Readings) -> Bool {
  @cycles[coil].stage == :cooling and readings[coil].flow == :refrigerant
}

// Gas that leaks through a stuck valve has to be supplied too.
pub fn Bank.is_drawing(self, coil: CoilId, readings: Readings) -> Bool {
  @cycles[coil].wants_gas() or readings[coil].flow == :hot_gas
}

// How many coils are making hot gas, and how many are drawing it.
pub data Balance { supplying: Int, drawing: Int }

pub fn Bank.balance(self, readings: Readings) -> Balance {
  // There's a coil to spare just when the interlock would let a working coil defrost.
  claim every coil: CoilId {
    if @is_supplying(coil, readings) { (result.spare() > 0) == may_start(self, coil, readings) }
  }

  Balance {
    supplying: coils.count(coil => @is_supplying(coil, readings)),
    drawing: coils.count(coil => @is_drawing(coil, readings)),
  }
}

pub fn Balance.needed(self) -> Int { @drawing * suppliers_per_defrost }

// How many of the suppliers could start to defrost. Each would stop supplying, and need suppliers.
pub fn Balance.spare(self) -> Int { max(@supplying - @needed(), 0) / (suppliers_per_defrost + 1) }

// `cooling` counts the other coils that would be left at work if one more defrost started.
pub data Supply { cooling: Int, needed: Int }

fn Supply.is_enough(self) -> Bool { @cooling >= @needed }

pub fn Bank.supply_for(self, coil: CoilId, readings: Readings) -> Supply {
  drawing = coils.count(other => other != coil and @is_drawing(other, readings))
  Supply {
    cooling: coils.count(other => other != coil and @is_supplying(other, readings)),
    needed: (drawing + 1) * suppliers_per_defrost,
  }
}

pub fn Bank.refusal(self, coil: CoilId, readings: Readings) -> Refusal? {
  claim (result is none) == may_start(self, coil, readings)
  claim if result == Refusal.already_defrosting { @cycles[coil].stage is :pumping_out | :melting }

  if @cycles[coil].is_isolated() { return :isolated }
  if @cycles[coil].wants_gas() { return :already_defrosting }
  if @cycles[coil].stage != :cooling { return :fan_off }
  if @supply_for(coil, readings).is_enough() { none } else { :short_of_gas }
}

// The rule, in words that share nothing with the code above: two other coils are cooling for this
// defrost, and two more for each that's under way.
pub spec fn has_gas_for(bank: Bank, coil: CoilId, readings: Readings) -> Bool {
  cooling = coils.count(
    other => other != coil
      and bank.cycles[other].stage == :cooling
      and readings[other].flow == :refrigerant
  )
  under_way = coils.count(
    other => other != coil
      and (bank.cycles[other].stage is :pumping_out | :melting or readings[other].flow == :hot_gas)
  )
  cooling >= 2 + 2 * under_way
}

pub spec fn may_start(bank: Bank, coil: CoilId, readings: Readings) -> Bool {
  bank.cycles[coil].stage == :cooling and has_gas_for(bank, coil, readings)
}

// There aren't two coils cooling, so not even one defrost can be supplied.
pub spec fn has_too_few_suppliers(bank: Bank, readings: Readings) -> Bool {
  cooling =
    coils.count(coil => bank.cycles[coil].stage == :cooling and readings[coil].flow == :refrigerant)
  cooling < 2
}

pub fn Bank.start_defrost(edit self, coil: CoilId, readings: Readings) {
  claim succeeds == may_start(old self, coil, readings)
  claim if fails { identical(self, old self) } else { @cycles[coil].stage == :pumping_out }
  claim if succeeds { @cycles[coil] == after_starting(old @cycles[coil]) }
  claim every other: CoilId { other == coil or @cycles[other] == old @cycles[other] }

  if @refusal(coil, readings) is some(refusal) { fail refusal }
  @cycles[coil].start_defrost()
}

pub fn Bank.end_melt(edit self, coil: CoilId) {
  claim @cycles[coil] == after_ending(old @cycles[coil])
  claim every other: CoilId { other == coil or @cycles[other] == old @cycles[other] }

  @cycles[coil].end_melt()
}

pub fn Bank.isolate(edit self, coil: CoilId) {
  claim @cycles[coil] == after_isolating(old @cycles[coil])
  claim every other: CoilId { other == coil or @cycles[other] == old @cycles[other] }

  @cycles[coil].isolate()
}

pub fn Bank.return_to_service(edit self, coil: CoilId) {
  claim @cycles[coil] == after_returning(old @cycles[coil])
  claim every other: CoilId { other == coil or @cycles[other] == old @cycles[other] }

  @cycles[coil].return_to_service()
}

// "No gas" says that a coil's last defrost left its frost on, so its repair is to end in another.
pub fn earns_defrost(alarm: Alarm?) -> Bool { alarm == Alarm.no_gas }

// What followed a repair.
pub type Sequel = no_defrost_owed | defrost_started | defrost_dropped

// This is the whole rule for the defrost after a repair, for the plant and the forecast alike.
// `alarm` is the one that the repair cleared.
pub fn Bank.return_repaired(edit self, coil: CoilId, alarm: Alarm?, readings: Readings) -> Sequel {
  spec was = old @cycles[coil]
  spec is_owed = was.is_isolated() and alarm == Alarm.no_gas
  spec starts = is_owed and has_gas_for(old self, coil, readings)
  claim (result == :defrost_started) == starts
  claim (result == :defrost_dropped) == (is_owed and not starts)
  claim @cycles[coil]
    == if starts { after_returning_into_defrost(was) } else { after_returning(was) }
  claim every other: CoilId { other == coil or @cycles[other] == old @cycles[other] }

  if not @cycles[coil].is_isolated() or not earns_defrost(alarm) {
    @cycles[coil].return_to_service()
    :no_defrost_owed
  } else if @supply_for(coil, readings).is_enough() {
    @cycles[coil].return_into_defrost()
    :defrost_started
  } else {
    @cycles[coil].return_to_service()
    :defrost_dropped
  }
}

pub fn Bank.tick(edit self, readings: Readings) {
  // Each coil counts the minute once, and by its own sensors.
  claim every coil: CoilId {
    @cycles[coil] == after_reading(old @cycles[coil], readings[coil])
  }

  for coil in 0..coil_count { @cycles[coil].tick(readings[coil]) }
}
