// No sensor measures frost, so the console infers it from how far a coil's cooling has fallen.
import ./cycle { Stage }
import ./readings { Reading }

// These are the catalog's figures. Each real coil differs a little, so no estimate is exact.
const clean_watts_per_degree = 2500.0
const halving_frost = 50.0

// The cooling meter is noisy, so its readings are averaged.
pub const settling_minutes = 10
const averaging_minutes = 16

// With less than this between the air and the metal, the ratio would be mostly rounding error.
const least_gap = 50

pub type Gauge { average: F64 = 1.0, minutes: Int = 0 }

pub fn Gauge.new() -> Gauge { Gauge {} }

pub fn Gauge.observe(edit self, stage: Stage, reading: Reading) {
  // A starved coil performs as badly as a buried one, and mustn't be mistaken for it.
  if stage != :cooling or reading.flow != :refrigerant {
    self = Gauge()
    return
  }

  gap = Int(reading.air) - reading.metal
  if gap < least_gap { return }
  performance = F64(reading.watts) / (clean_watts_per_degree * F64(gap) / 100.0)
  @minutes = min(@minutes + 1, averaging_minutes)
  @average += (performance - @average) / F64(@minutes)
}

// The coil's cooling, as a share of what a clean one would give at the same temperatures.
pub fn Gauge.performance(self) -> F64? {
  if @minutes >= settling_minutes { @average.clamp(0.02, 1.0) } else { none }
}

// The frost in kg that would explain that performance.
pub fn Gauge.frost(self) -> Int? {
  performance = try @performance()
  (-halving_frost * performance.log2()).round().to_int()
}
