fn Coil.run_for(edit self, minutes: Int, stage: Stage) {
  for _ in 0..minutes { _ = @run(stage, -22.0, 0.0) }
}

test "frost weakens a coil" {
  var clean = Coil(0.0, 100.0), frosted = Coil(100.0, 100.0)
  expect clean.run(:cooling, -22.0, 0.0).cooling == 10.0
  expect frosted.run(:cooling, -22.0, 0.0).cooling == 5.0
}

test "the metal stays at freezing until the frost has gone" {
  var coil = Coil(60.0, 100.0)
  coil.run_for(10, :melting)
  expect coil.metal.is_near(0.0, 0.001) and 20.0 < coil.frost < 30.0
  coil.run_for(10, :melting)
  expect coil.frost == 0.0 and coil.metal > 10.0
}

test "a gas valve that won't open melts nothing" {
  var coil = Coil(60.0, 100.0)
  coil.set_jam(:gas_shut)
  coil.run_for(45, :melting)
  expect coil.frost == 60.0
}

test "a gas valve that won't close does no harm until it has opened" {
  var coil = Coil(60.0, 100.0)
  coil.set_jam(:gas_open)
  coil.run_for(5, :cooling)
  expect coil.flow == :refrigerant
  coil.run_for(1, :melting)
  coil.run_for(60, :draining)
  expect coil.flow == :hot_gas
  coil.set_jam(:free)
  coil.run_for(1, :draining)
  expect coil.flow == :still
}

test "a starved coil runs its fan, but neither cools nor gathers frost" {
  var coil = Coil(0.0, 100.0)
  coil.set_jam(:liquid_shut)
  work = coil.run(:cooling, -22.0, 1.0)
  expect (work.cooling, work.compressor, coil.frost) == (0.0, 0.0, 0.0)
  expect work.fan.is_near(1.4, 0.001)
}

test "the hand valves hold back a leak, which comes back unless its valve has been freed" {
  var coil = Coil(60.0, 100.0)
  coil.set_jam(:gas_open)
  coil.run_for(1, :melting)
  for _ in 0..2 { coil.shut_hand_valves() }
  expect coil.flow == :still
  coil.run_for(60, :isolated)
  expect coil.flow == :still

  is_freed = each(false, true)
  if is_freed { coil.set_jam(:free) }
  coil.set_jam(:gas_open)
  coil.open_hand_valves()
  expect (coil.flow == :hot_gas) == not is_freed
  coil.run_for(1, :draining)
  expect (coil.flow == :hot_gas) == not is_freed
}

test "a gas valve that was shut when it jammed doesn't leak on return" {
  var coil = Coil(60.0, 100.0)
  if each(false, true) { coil.run_for(1, :melting) } else { coil.set_jam(:gas_open) }
  coil.shut_hand_valves()
  coil.set_jam(:gas_open)
  coil.open_hand_valves()
  coil.run_for(1, :draining)
  expect coil.flow == :still
}
