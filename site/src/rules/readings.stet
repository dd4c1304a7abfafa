// What the sensors on a coil report. Like real instruments, they give whole numbers.

// A temperature in hundredths of a degree Celsius, so -20_00 is -20 °C.
pub type Temperature = i32

// What the flow switches say is passing through a coil.
pub type Flow = still | refrigerant | hot_gas

pub data Reading {
  flow: Flow,
  air: Temperature,
  metal: Temperature,
  // The heat that the coil is taking out of the air.
  watts: i32,
}
