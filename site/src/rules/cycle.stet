// The stages that one coil goes through. Nothing outside this file can set a stage, so nobody can
// skip one, whether that's the scheduler, a timer or the operator.
import ./readings { Reading }

pub const pump_out_minutes = 3
pub const longest_melt_minutes = 45
pub const drain_minutes = 6
pub const least_chill_minutes = 3

// Any water that's left on metal this cold has frozen, and can't be blown onto the stock.
pub const chilled_metal = -15_00

pub table Stage | label: Str {
  cooling       | "Cooling"
  pumping_out   | "Pumping out"
  melting       | "Melting"
  draining      | "Draining"
  chilling      | "Chilling"
  isolated      | "Isolated"
}

// How long a coil has been in its stage. The count stops at the longest time that matters.
pub type StageMinutes = Int where 0 <= it <= longest_melt_minutes

pub type Cycle { pub readonly stage: Stage, pub readonly minutes: StageMinutes }

pub fn Cycle.new() -> Cycle { entering(:cooling) }

fn entering(stage: Stage) -> Cycle { Cycle { stage, minutes: 0 } }

pub fn Cycle.is_fan_on(self) -> Bool { @stage == :cooling }

// A coil that's pumping out has no gas yet, but has been promised some.
pub fn Cycle.wants_gas(self) -> Bool { @stage is :pumping_out | :melting }

pub fn Cycle.is_isolated(self) -> Bool { @stage == :isolated }

pub fn Cycle.start_defrost(edit self) {
  if @stage == :cooling { self = entering(:pumping_out) }
}

// Shuts off the gas. However early that is, the coil still has to drain and chill.
pub fn Cycle.end_melt(edit self) {
  claim if old @wants_gas() { @stage == :draining and @minutes == 0 } else { self == old self }

  if @wants_gas() { self = entering(:draining) }
}

pub fn Cycle.isolate(edit self) {
  claim @stage == :isolated

  if not @is_isolated() { self = entering(:isolated) }
}

// However long the coil has stood, it drains afresh.
pub fn Cycle.return_to_service(edit self) {
  claim if old @is_isolated() { @stage == :draining and @minutes == 0 } else { self == old self }

  if @is_isolated() { self = entering(:draining) }
}

// The fan stays off, and the coil drains and chills at the end of the defrost.
pub fn Cycle.return_into_defrost(edit self) {
  claim if old @is_isolated() { @stage == :pumping_out and @minutes == 0 } else { self == old self }

  if @is_isolated() { self = entering(:pumping_out) }
}

// Counts a minute that ended with this reading.
pub fn Cycle.tick(edit self, reading: Reading) {
  claim @stage == old @stage or @stage == stage_after(old @stage)

  // Time alone never starts a defrost, or ends an isolation.
  claim if old @stage == :cooling { @stage == :cooling }
  claim @is_isolated() == old @is_isolated()

  // Never restarting a fan would keep rule 2, so a coil that's ready has to move on.
  claim if is_ready(old self, reading) { @stage == stage_after(old @stage) }
  claim if @stage == old @stage and (@stage != :draining or reading.flow == :still) {
    @minutes == min(old @minutes + 1, 45)
  }

  // A valve that's stuck open keeps the coil wet, so its draining starts again.
  is_wetted = @stage == :draining and reading.flow != :still
  @minutes = if is_wetted { 0 } else { min(@minutes + 1, longest_melt_minutes) }
  if @is_stage_over(reading) { self = entering(stage_after(@stage)) }
}

spec fn is_ready(before: Cycle, reading: Reading) -> Bool {
  minutes = before.minutes + 1
  match before.stage {
    :cooling | :isolated => false
    :pumping_out => minutes >= 3
    :melting => minutes >= 45
    :draining => minutes >= 6 and reading.flow == :still
    :chilling => minutes >= 3 and reading.flow == :refrigerant and reading.metal <= -15_00
  }
}

fn Cycle.is_stage_over(self, reading: Reading) -> Bool {
  match @stage {
    :cooling | :isolated => false
    :pumping_out => @minutes >= pump_out_minutes
    :melting => @minutes >= longest_melt_minutes
    :draining => @minutes >= drain_minutes
    :chilling => @minutes >= least_chill_minutes and is_chilled(reading)
  }
}

fn is_chilled(reading: Reading) -> Bool {
  reading.flow == :refrigerant and reading.metal <= chilled_metal
}

table stage_after(stage: Stage) -> Stage {
  :cooling     => :pumping_out
  :pumping_out => :melting
  :melting     => :draining
  :draining    => :chilling
  :chilling    => :cooling
  :isolated    => :draining
}
