// How times and quantities are written.
import ./rules/trucks { minutes_per_day }

pub fn time_of_day(minute: Int) -> Text {
  "{(minute / 60 % 24).zero_pad(2)}:{(minute % 60).zero_pad(2)}"
}

pub fn day_of(minute: Int) -> Text { "Day {minute / minutes_per_day + 1}" }

pub fn degrees(celsius: F64) -> Text {
  "{if celsius <= -0.05 { "−" } else { "" }}{celsius.abs().to_fixed(1)} °C"
}

pub fn kilograms(frost: Int?) -> Text {
  if frost is some(kg) { "{kg} kg" } else { "–" }
}

expect (day_of(1439), time_of_day(1439)) == ("Day 1", "23:59")
expect (day_of(1445), time_of_day(1445)) == ("Day 2", "00:05")
expect [-21.46, -0.01, 3.0].map(degrees) == ["−21.5 °C", "0.0 °C", "3.0 °C"]
