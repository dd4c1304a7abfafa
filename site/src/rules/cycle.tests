import ./readings { Flow, Temperature }

fn Cycle.spend(edit self, minutes: Int, flow: Flow, metal: Temperature) {
  for _ in 0..minutes { @tick(Reading { flow, air: -21_00, metal, watts: 0 }) }
}

test "a defrost goes through every stage, and the fan waits for the last" {
  var coil = Cycle()
  coil.start_defrost()
  var stages = List<Stage>()
  while not coil.is_fan_on() {
    stages.push(coil.stage)
    coil.spend(1, if coil.stage == :chilling { :refrigerant } else { :still }, -25_00)
  }

  expect Stage.all.map(stage => stages.count(seen => seen == stage)) == [0, 3, 45, 6, 3, 0]
  expect stages == stages.sorted_by(stage => Int(stage))
}

test "a defrost that's ended at once still drains, and ending it twice changes nothing" {
  var coil = Cycle()
  coil.start_defrost()
  coil.end_melt()
  coil.spend(5, :still, 0)
  coil.end_melt()
  expect (coil.stage, coil.minutes) == (:draining, 5)
}

test "draining doesn't count while gas leaks in" {
  var coil = entering(:draining)
  coil.spend(5, :still, 5_00)
  coil.spend(100, :hot_gas, 15_00)
  coil.spend(5, :still, 5_00)
  expect coil.stage == :draining
  coil.spend(1, :still, 5_00)
  expect coil.stage == :chilling
}

test "the fan stays off until the coil is both fed and cold" {
  var coil = entering(:chilling)
  coil.spend(100, :refrigerant, -14_99)
  coil.spend(100, :still, -21_00)
  expect not coil.is_fan_on()
  coil.spend(1, :refrigerant, -15_00)
  expect coil.is_fan_on()
}

test "only a return moves an isolated coil on, and then it drains from the start" {
  var coil = entering(each(Stage.all))
  coil.spend(2, :still, 0)
  coil.isolate()
  coil.start_defrost()
  coil.end_melt()
  coil.spend(100, :still, -21_00)
  expect coil.stage == :isolated
  coil.return_to_service()
  expect (coil.stage, coil.minutes) == (:draining, 0)
}
