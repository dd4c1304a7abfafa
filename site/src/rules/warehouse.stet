// The physics of the room, and the sensors that are the console's only view of it. The units are as
// in coil.stet.
import random

import ./bank { Bank, Readings }
import ./coil { Coil, Jam, Work }
import ./layout { BayId, CoilId, bay_count, bay_of, bays, coil_count, exposure }
import ./readings { Reading }

const air_heat_capacity = 110.0
const stock_heat_capacity = 9000.0
const stock_conductance = 4.0
const mixing_conductance = 2.5
const wall_heat = 21.0
const wall_conductance = 1.5
const door_conductance = 0.6
const outside_air = 14.0
const seeping_moisture = 0.022

// `moisture` is the water that comes through an open door, in kg a minute.
pub table Weather | label: Str | moisture: F64 {
  dry             | "Dry"      | 0.25
  damp            | "Damp"     | 0.6
  muggy           | "Muggy"    | 1.2
}

pub type OpenDoors = [Bool; bay_count]

pub type Warehouse {
  pub readonly coils: [Coil; coil_count],
  pub readonly air: [F64; bay_count] = [-21.7; bay_count],
  pub readonly stock: [F64; bay_count] = [-21.3; bay_count],
  meter_errors: [F64; coil_count] = [0.0; coil_count],
  noise: random.Rng = random.new(1),
}

pub fn Warehouse.new() -> Warehouse {
  Warehouse {
    coils: [
      Coil(30.0, 52.0), Coil(12.0, 48.0), Coil(22.0, 49.0),
      Coil(36.0, 53.0), Coil(8.0, 47.0), Coil(18.0, 51.0),
    ],
  }
}

pub fn Warehouse.set_jam(edit self, coil: CoilId, jam: Jam) { @coils[coil].set_jam(jam) }

pub fn Warehouse.shut_hand_valves(edit self, coil: CoilId) { @coils[coil].shut_hand_valves() }

pub fn Warehouse.open_hand_valves(edit self, coil: CoilId) { @coils[coil].open_hand_valves() }

pub fn Warehouse.readings(self) -> Readings {
  claim every coil: CoilId { result[coil] == @reading(coil) }
  claim every coil: CoilId { result[coil].flow == @coils[coil].flow }

  // Metal that reads as chilled is chilled, to within the sensor's last digit.
  claim every coil: CoilId {
    if result[coil].metal <= -15_00 { @coils[coil].metal < -14.99 }
  }

  [@reading(0), @reading(1), @reading(2), @reading(3), @reading(4), @reading(5)]
}

fn Warehouse.reading(self, coil: CoilId) -> Reading {
  claim if result.metal <= -15_00 { @coils[coil].metal < -14.99 }

  Reading {
    flow: @coils[coil].flow,
    air: digitized(@air[bay_of(coil)] * 100.0),
    metal: digitized(@coils[coil].metal * 100.0),
    watts: digitized(@coils[coil].cooling * (1.0 + @meter_errors[coil]) * 1000.0),
  }
}

// Frost and jams reach the sensors only by what they do to the flows, temperatures and cooling.
pub proof fn sensors_see_no_frost_or_jam(a: Warehouse, b: Warehouse) {
  require identical(a.air, b.air), identical(a.meter_errors, b.meter_errors)
  require every coil: CoilId {
    a.coils[coil].flow == b.coils[coil].flow
      and identical(a.coils[coil].metal, b.coils[coil].metal)
      and identical(a.coils[coil].cooling, b.coils[coil].cooling)
  }

  claim a.readings() == b.readings()
}

// Should the physics ever give no number, that reads high, so that it can't pass for chilled metal.
fn digitized(value: F64) -> i32 {
  claim if result <= -15_00 { value <= -1499.25 }

  if value.is_nan() { return 1_000_000 }
  i32(value.round().to_int_clamped(-1_000_000, 1_000_000))
}

expect [-1499.4, -1499.6, -1e9, F64.nan()].map(digitized) == [-1499, -1500, -1_000_000, 1_000_000]

// Runs for a minute, and returns what each coil did.
pub fn Warehouse.run(edit self, bank: Bank, doors: OpenDoors, weather: Weather) -> List<Work> {
  claim every coil: CoilId { @coils[coil].jam == old @coils[coil].jam }
  claim every coil: CoilId {
    if @coils[coil].flow == :hot_gas {
      bank.cycles[coil].stage == :melting or old @coils[coil].flow == :hot_gas
    }
  }

  claim every coil: CoilId {
    if bank.cycles[coil].is_isolated() { @coils[coil].flow == :still }
  }

  // A fan that the interlock has stopped really is stopped.
  claim result.size == coil_count
  claim every coil: CoilId {
    if not bank.cycles[coil].is_fan_on() { result[coil].fan == 0.0 and result[coil].cooling == 0.0 }
  }

  var heat = bays.map(bay => @heat_into(bay, doors[bay])), works = List<Work>()
  supply = @gas_supply(bank)
  for coil in layout.coils {
    bay = bay_of(coil)
    moisture = moisture_at(coil, doors, weather)
    work = @coils[coil].run(bank.cycles[coil].stage, @air[bay], moisture, gas_supply: supply)
    heat[bay] += work.spill - work.cooling
    works.push(work)
    @meter_errors[coil] = 0.1 * (@noise.float() - 0.5)
  }

  for bay in bays {
    into_stock = stock_conductance * (@air[bay] - @stock[bay])
    @air[bay] += (heat[bay] - into_stock) / air_heat_capacity
    @stock[bay] += into_stock / stock_heat_capacity
  }

  works
}

// A defrost slows down if its suppliers fail after it has started.
fn Warehouse.gas_supply(self, bank: Bank) -> F64 {
  balance = bank.balance(@readings())
  if balance.supplying >= balance.needed() { return 1.0 }
  F64(balance.supplying) / F64(balance.needed())
}

fn Warehouse.heat_into(self, bay: BayId, is_door_open: Bool) -> F64 {
  neighbors = bays.filter(other => (other - bay).abs() == 1)
  mixed = neighbors.sum(other => mixing_conductance * (@air[other] - @air[bay]))
  through_door = if is_door_open { door_conductance * (outside_air - @air[bay]) } else { 0.0 }

  // The walls' load is taken as steady below 0 °C. Above that it dies away, as it has to by the
  // time that the bay is as warm as the air outside.
  through_walls = min(wall_heat, wall_conductance * (outside_air - @air[bay]))
  through_walls + mixed + through_door
}

fn moisture_at(coil: CoilId, doors: OpenDoors, weather: Weather) -> F64 {
  share = bays.sum(door => if doors[door] { exposure(coil, door) } else { 0.0 })
  seeping_moisture + weather.moisture * share
}
