// How times and quantities are written.
import ./rules/calendar { minutes_per_day }
import ./rules/readings { Temperature }

pub fn time_of_day(minute: Int) -> Text {
  "{(minute / 60 % 24).zero_pad(2)}:{(minute % 60).zero_pad(2)}"
}

fn day_number(minute: Int) -> Int { minute / minutes_per_day + 1 }

pub fn day_of(minute: Int) -> Text { "Day {day_number(minute)}" }

// A time by itself reads as today's, so one on any other day says which.
pub fn time_as_of(minute: Int, now: Int) -> Text {
  (time, day) = (time_of_day(minute), day_number(minute))
  if day == day_number(now) { time } else { "{time} on day {day}" }
}

pub fn degrees(celsius: F64) -> Text {
  "{if celsius <= -0.05 { "−" } else { "" }}{celsius.abs().to_fixed(1)} °C"
}

pub fn sensed_degrees(hundredths: Temperature) -> Text { degrees(F64(hundredths) / 100.0) }

pub fn kilograms(frost: Int?) -> Text {
  if frost is some(kg) { "{kg} kg" } else { "–" }
}

expect (day_of(1439), time_of_day(1439)) == ("Day 1", "23:59")
expect (day_of(1445), time_of_day(1445)) == ("Day 2", "00:05")

expect [1439, 1440, 2879, 2880].map(minute => time_as_of(minute, 1440))
  == ["23:59 on day 1", "00:00", "23:59", "00:00 on day 3"]

expect [-21.46, -0.01, 3.0].map(degrees) == ["−21.5 °C", "0.0 °C", "3.0 °C"]
expect sensed_degrees(-21_46) == "−21.5 °C"
