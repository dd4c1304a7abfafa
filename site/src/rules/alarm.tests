test "a coil that does as it's asked raises no alarm" {
  expect next_alarm(:cooling, :refrigerant, none) is none
  expect next_alarm(:pumping_out, :still, none) is none
  expect next_alarm(:melting, :hot_gas, none) is none
  expect next_alarm(:draining, :still, none) is none
  expect next_alarm(:chilling, :refrigerant, none) is none
}

test "a coil is starved for as long as it asks for refrigerant and gets none" {
  stage = each(Stage.cooling, Stage.chilling)
  expect next_alarm(stage, :still, none) == Alarm.starved
  expect next_alarm(stage, :refrigerant, Alarm.starved) is none
}

test "a leak is reported until the gas stops" {
  expect next_alarm(:draining, :hot_gas, none) == Alarm.leaking
  expect next_alarm(:draining, :still, Alarm.leaking) is none
}

test "a melt with no gas is reported until another gets some" {
  expect next_alarm(:melting, :still, none) == Alarm.no_gas
  expect next_alarm(:draining, :still, Alarm.no_gas) == Alarm.no_gas
  expect next_alarm(:cooling, :refrigerant, Alarm.no_gas) == Alarm.no_gas
  expect next_alarm(:pumping_out, :still, Alarm.no_gas) == Alarm.no_gas
  expect next_alarm(:melting, :hot_gas, Alarm.no_gas) is none
}
