import ./simulation { Simulation }

test "there are no totals until a period has ended" {
  var simulation = Simulation()
  simulation.advance(4)
  expect simulation.history.totals() is none
}

test "the totals cover just the last day, and miss no peak" {
  var simulation = Simulation(), warmest = -99.0
  simulation.advance(2000)
  before = copy simulation.twin.meters
  for _ in 0..1440 {
    simulation.advance(1)
    for air in simulation.twin.warehouse.air { warmest = max(warmest, air) }
  }

  totals = simulation.history.totals() else panic("no totals")
  expect totals.twin.opening == before and totals.twin.closing == simulation.twin.meters
  expect (totals.twin.warmest_air, totals.twin.defrosts()) == (warmest, 24)
}
