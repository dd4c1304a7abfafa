import ./layout { coils }

test "repairs follow one another, and those behind a withdrawn one move up" {
  var workshop = Workshop()
  for coil in [4, 2, 5, 2] { workshop.order(coil, 1000) }
  workshop.order(0, 1050)
  expect coils.map(coil => workshop.repair_ends(coil)) == [1480, none, 1240, none, 1120, 1360]
  expect workshop.withdraw(4) fails UnderRepair {}
  workshop.withdraw(2)
  workshop.withdraw(1)
  expect coils.map(coil => workshop.repair_ends(coil)) == [1360, none, none, none, 1120, 1240]

  finished =
    List.filled_by(1000, i => 1000 + i).filter_map(now => (try workshop.finish_due(now), now))
  expect finished == [(4, 1120), (5, 1240), (0, 1360)]
  workshop.order(4, 2000)
  expect workshop.repair_ends(4) == 2120
}
