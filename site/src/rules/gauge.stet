// No sensor measures frost, so the console infers it from how far a coil's cooling has fallen.
import ./cycle { Stage }
import ./readings { Reading }

// These are the catalog's figures. Each real coil differs a little, so no estimate is exact.
const clean_watts_per_degree = 2500.0
const halving_frost = 50.0

// The cooling meter is noisy, so its readings are averaged.
pub const settling_minutes = 10
const averaging_minutes = 16

// With less than this between the air and the metal, the ratio would be mostly rounding error.
const least_gap = 50

// Hot gas melts about this many kg a minute, once it has brought the metal up to 0 °C.
const usual_melt_rate = 5

// `remembered` is the last estimate before the coil stopped cooling, less what has melted since.
pub type Gauge { average: F64 = 1.0, minutes: Int = 0, remembered: Int = 0 }

pub fn Gauge.new() -> Gauge { Gauge {} }

pub fn Gauge.observe(edit self, stage: Stage, reading: Reading) {
  // A starved coil performs as badly as a buried one, and mustn't be mistaken for it.
  if stage != :cooling or reading.flow != :refrigerant {
    self = Gauge { remembered: frost_left(@presumed_frost(), reading) }
    return
  }

  gap = Int(reading.air) - reading.metal
  if gap < least_gap { return }
  performance = F64(reading.watts) / (clean_watts_per_degree * F64(gap) / 100.0)
  @minutes = min(@minutes + 1, averaging_minutes)
  @average += (performance - @average) / F64(@minutes)
}

// Frost holds the metal at 0 °C, so any warmer metal is clear.
fn frost_left(frost: Int, reading: Reading) -> Int {
  if reading.metal > 0 { return 0 }
  is_melting = reading.flow == :hot_gas and reading.metal == 0
  if is_melting { max(frost - usual_melt_rate, 0) } else { frost }
}

// The coil's cooling, as a share of what a clean one would give at the same temperatures.
pub fn Gauge.performance(self) -> F64? {
  if @minutes >= settling_minutes { @average.clamp(0.02, 1.0) } else { none }
}

// The frost in kg that would explain that performance.
pub fn Gauge.frost(self) -> Int? {
  performance = try @performance()
  (-halving_frost * performance.log2()).round().to_int()
}

// The estimate, or while there's none, the frost that the coil is thought to have kept.
pub fn Gauge.presumed_frost(self) -> Int { @frost() else @remembered }
