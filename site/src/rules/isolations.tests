test "a return ends only its own coil's open isolation" {
  var isolations = Isolations()
  isolations.begin(0, 10)
  isolations.end(0, 10)
  for coil in [0, 1] { isolations.begin(coil, 10) }
  isolations.end(0, 30)
  expect isolations.of_coil(0).map(one => (one.number, one.ended)) == [(1, 10), (2, 30)]
  expect isolations.of_coil(1) == [Isolation { number: 3, coil: 1, started: 10 }]
}

test "an isolation is dropped a day after it ends, and its number isn't used again" {
  (minutes_later, numbers) = each<(Int, List<Int>)>((1439, [1, 2, 3]), (1440, [1, 3]))
  var isolations = Isolations()
  for coil in [0, 1] { isolations.begin(coil, 0) }
  isolations.end(1, 10)
  isolations.begin(2, 10 + minutes_later)
  expect isolations.kept.map(one => one.number) == numbers
}
