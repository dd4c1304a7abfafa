fn cooling(watts: i32, gap: i32) -> Reading {
  Reading { flow: :refrigerant, air: -20_00, metal: -20_00 - gap, watts }
}

fn after(minutes: Int, reading: Reading) -> Gauge {
  var gauge = Gauge()
  for _ in 0..minutes { gauge.observe(:cooling, reading) }
  gauge
}

test "frost is judged by cooling for each degree, and not by cooling alone" {
  expect after(10, cooling(10_000, 4_00)).frost() == 0
  expect after(10, cooling(10_000, 16_00)).frost() == 100
  expect after(10, cooling(10_000, 8_00)).frost() == 50
}

test "noise never makes the frost negative" { expect after(10, cooling(10_400, 4_00)).frost() == 0 }

test "there's no estimate until there are enough good readings" {
  expect after(9, cooling(10_000, 8_00)).frost() is none
  expect after(100, cooling(0, 0)).frost() is none
  expect after(100, Reading { ..cooling(0, 4_00), flow: :still }).frost() is none
}

test "a defrost wipes the estimate" {
  var gauge = after(30, cooling(10_000, 8_00))
  gauge.observe(:chilling, cooling(0, 8_00))
  expect gauge.frost() is none
}

test "a stopped coil is presumed to keep its frost, less what's seen to melt" {
  var gauge = after(30, cooling(10_000, 8_00))
  gauge.observe(:pumping_out, Reading { ..cooling(0, 0), flow: :still })
  melting = Reading { ..cooling(0, 0), flow: :hot_gas }
  gauge.observe(:melting, melting)
  expect gauge.presumed_frost() == 50
  for _ in 0..2 { gauge.observe(:melting, Reading { ..melting, metal: 0 }) }
  expect gauge.presumed_frost() == 40
  gauge.observe(:melting, Reading { ..melting, metal: 1_00 })
  expect gauge.presumed_frost() == 0
}
