const all_shut = [false; bay_count]

fn after_an_hour(doors: OpenDoors, weather: Weather) -> Warehouse {
  var warehouse = Warehouse()
  for _ in 0..60 { _ = warehouse.run(Bank(), doors, weather) }
  warehouse
}

test "an open door warms its bay, and frosts the nearest coils most" {
  (shut, open) = (after_an_hour(all_shut, :damp), after_an_hour([true, false, false], :damp))
  added = layout.coils.map(coil => open.coils[coil].frost - shut.coils[coil].frost)
  expect added[0] > added[1] > added[2] > added[4] > 0.0
  expect open.air[0] > shut.air[0] + 1.0
  expect open.air[2] < shut.air[2] + 0.2
}

test "the weather matters only while a door is open" {
  expect after_an_hour(all_shut, :muggy).coils == after_an_hour(all_shut, :dry).coils
  open = [true; bay_count]
  expect after_an_hour(open, :muggy).coils[0].frost
    > after_an_hour(open, :dry).coils[0].frost + 20.0
}

test "a defrost warms its bay for a while" {
  var warehouse = Warehouse(), bank = Bank(), warmest = -99.0
  bank.start_defrost(0, warehouse.readings())
  for _ in 0..120 {
    _ = warehouse.run(bank, all_shut, :damp)
    bank.tick(warehouse.readings())
    warmest = max(warmest, warehouse.air[0])
  }

  expect warmest > -20.5 and warehouse.air[0] < -21.5
}

test "nothing melts once every other coil has stopped cooling" {
  var warehouse = Warehouse(), bank = Bank()
  bank.start_defrost(0, warehouse.readings())
  for other in 1..coil_count { warehouse.set_jam(other, :liquid_shut) }
  for _ in 0..40 {
    _ = warehouse.run(bank, all_shut, :damp)
    bank.tick(warehouse.readings())
  }

  expect warehouse.coils[0].frost == 30.0
}

test "a freezer that has stopped cooling warms up to the air outside, and no further" {
  var warehouse = Warehouse()
  for coil in layout.coils { warehouse.set_jam(coil, :liquid_shut) }
  for _ in 0..60 * 1440 { _ = warehouse.run(Bank(), all_shut, :damp) }
  for air in warehouse.air { expect air.is_near(14.0, 0.1) }
}

type Celsius = Int where -34 <= it <= 35

test "without hot gas, no bay gets warmer than the warmest thing in or around the freezer" (
  air: [Celsius; bay_count],
  stock: [Celsius; bay_count],
  doors: OpenDoors,
  jams: [Jam; coil_count],
) {
  var warehouse = Warehouse(), warmest = 14.0
  for coil in layout.coils { warehouse.set_jam(coil, jams[coil]) }
  for bay in bays {
    (warehouse.air[bay], warehouse.stock[bay]) = (F64(air[bay]), F64(stock[bay]))
    warmest = max(warmest, F64(max(air[bay], stock[bay])))
  }

  for _ in 0..1440 {
    _ = warehouse.run(Bank(), doors, :muggy)
    expect warehouse.air.all(now => now <= warmest) and warehouse.stock.all(now => now <= warmest)
  }
}
