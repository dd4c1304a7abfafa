// The physics of one cooling coil, a minute at a time. Temperatures are in °C, power is in kW, heat
// is in kW minutes and frost is in kg. The numbers are plausible, but aren't from a real plant.
import ./cycle { Stage }
import ./readings { Flow }

const clean_conductance = 2.5
const heat_capacity = 5.0
const heat_to_melt = 334.0 / 60.0
const gas_temperature = 35.0
const gas_conductance = 1.0
const loss_conductance = 0.42
const coldest_refrigerant = -34.0
const fan_power = 1.4
const set_point = -22.0
const most_frost = 240.0

pub table Jam | label: Str {
  free        | "No jam"
  gas_shut    | "Gas valve won't open"
  gas_open    | "Gas valve won't close"
  liquid_shut | "Refrigerant valve shut"
}

// What a coil did in a minute. `cooling` is heat taken from the air, and `spill` is heat put back.
pub data Work {
  cooling: F64 = 0.0,
  spill: F64 = 0.0,
  compressor: F64 = 0.0,
  fan: F64 = 0.0,
  gas: F64 = 0.0,
}

// `halving_frost` is how much frost halves the coil's performance. It differs from coil to coil.
pub type Coil {
  pub readonly frost: F64,
  pub readonly metal: F64 = -26.0,
  pub readonly flow: Flow = :refrigerant,
  pub readonly jam: Jam = :free,
  pub readonly cooling: F64 = 0.0,
  // Its gas valve is stuck open, and only the hand valves keep the gas out.
  pub readonly is_leak_held_back: Bool = false,
  halving_frost: F64,
}
  claim if @jam == :liquid_shut { @flow != :refrigerant }
  claim if @is_leak_held_back { @jam == :gas_open }

pub fn Coil.new(frost: F64, halving_frost: F64) -> Coil { Coil { frost, halving_frost } }

pub fn Coil.set_jam(edit self, jam: Jam) {
  if jam == :liquid_shut and @flow == :refrigerant { (@flow, @cooling) = (Flow.still, 0.0) }
  if jam != :gas_open { @is_leak_held_back = false }
  @jam = jam
}

pub fn Coil.shut_hand_valves(edit self) {
  if @flow == :hot_gas and @jam == :gas_open { @is_leak_held_back = true }
  (@flow, @cooling) = (Flow.still, 0.0)
}

pub fn Coil.open_hand_valves(edit self) {
  if @is_leak_held_back { @flow = :hot_gas }
  @is_leak_held_back = false
}

// The share of a clean coil's cooling that gets through the frost.
fn Coil.performance(self) -> F64 { (-@frost / @halving_frost).exp2() }

table next_flow(stage: Stage, jam: Jam, flow: Flow) -> Flow {
  :isolated             | _            | _        => :still
  _                     | :gas_open    | :hot_gas => :hot_gas
  :melting              | :gas_shut    | _        => :still
  :melting              | _            | _        => :hot_gas
  _                     | :liquid_shut | _        => :still
  :cooling or :chilling | _            | _        => :refrigerant
  _                     | _            | _        => :still
}

// `moisture` is the water that a clean coil would catch from the air in this minute, and
// `gas_supply` is the share of the gas that it asks for that it would get.
pub fn Coil.run(edit self, stage: Stage, air: F64, moisture: F64, gas_supply: F64 = 1.0) -> Work {
  claim @jam == old @jam

  // Gas gets in only during a melt, and stays after it only if its valve is stuck open.
  claim if @flow == :hot_gas {
    stage == :melting or (old @flow == :hot_gas and @jam == :gas_open)
  }

  claim if stage == :isolated { @flow == :still }

  // A stopped fan draws no power and cools no air.
  claim if stage != :cooling { result.fan == 0.0 and result.cooling == 0.0 }

  @flow = next_flow(stage, @jam, @flow)
  var work = match @flow {
    :refrigerant => if stage == :cooling { @cool(air, moisture) } else { @chill() }
    :hot_gas => @warm(air, gas_supply * gas_conductance * (gas_temperature - @metal))
    :still => @warm(air, 0.0)
  }

  // A fan works harder to push air through frost.
  if stage == :cooling { work.fan = fan_power * (1.5 - 0.5 * @performance()) }
  @cooling = work.cooling
  work
}

// The thermostat runs the coil colder as the air gets warmer, until it can go no colder.
fn Coil.cool(edit self, air: F64, moisture: F64) -> Work {
  wanted_gap = max(4.0 + 3.0 * (air - set_point), 1.5)
  @metal = max(air - wanted_gap, coldest_refrigerant)
  cooling = clean_conductance * @performance() * (air - @metal)
  @frost = min(@frost + moisture * @performance().sqrt(), most_frost)
  Work { cooling, compressor: cooling / efficiency(@metal) }
}

fn Coil.chill(edit self) -> Work {
  drop = 0.25 * (@metal - coldest_refrigerant)
  @metal -= drop
  Work { compressor: drop * heat_capacity / efficiency(coldest_refrigerant) }
}

// Frost holds the metal at 0 °C until it has all melted.
fn Coil.warm(edit self, air: F64, gas_heat: F64) -> Work {
  spill = loss_conductance * (@metal - air)
  @metal += (gas_heat - spill) / heat_capacity
  melted = min(@frost, max(@metal, 0.0) * heat_capacity / heat_to_melt)
  @frost -= melted
  @metal -= melted * heat_to_melt / heat_capacity

  // The heat is borrowed, but the compressor has to hold a higher pressure to deliver it.
  Work { spill, gas: 0.2 * gas_heat }
}

// The heat moved by each kW of electricity. A compressor loses about 4% for each degree colder.
fn efficiency(metal: F64) -> F64 { 2.0 * (0.04 * (metal + 26.0)).exp() }
