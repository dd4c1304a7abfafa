import ./coil { Jam }
import ./layout { bay_of }
import ./simulation { Simulation }
import ./situations { at_opening, on_day, untouched_until, with_a1_repairing_for_no_gas }
import ./warehouse { Weather }

test "bookings miss the trucks, and most of the near ones are kept" {
  var simulation = Simulation(), near = 0, kept = 0
  for _ in 0..72 {
    booked = simulation.bookings()
    var later = copy simulation
    later.advance(160)
    for booking in booked {
      expect not is_door_booked(
        simulation.trucks,
        bay_of(booking.coil),
        booking.starts,
        booking.ends,
      )
      if booking.starts > simulation.now + 120 { continue }
      near += 1
      if later.plant.defrosts.any(
        real => real.coil == booking.coil and (real.started - booking.starts).abs() <= 30
      ) {
        kept += 1
      }
    }

    simulation.advance(60)
  }

  expect near > 50
  expect kept * 100 / near >= 70
}

test "a truck that's called in moves a booking to when it leaves" {
  var simulation = at_opening()
  expect simulation.bookings().first_where(booking => booking.coil == 1)?.starts
    == on_day(2, "17:44")
  truck = simulation.call_truck(0)
  expect simulation.bookings().first_where(booking => booking.coil == 1)?.starts == truck.leaves
}

fn booked_coils(simulation: Simulation) -> List<CoilId> {
  booked = simulation.bookings()
  coils.filter(coil => booked.any(booking => booking.coil == coil))
}

test "held and faulty coils aren't booked, and nor is any coil when gas is short" {
  var simulation = at_opening()
  simulation.set_jam(0, :gas_open)
  simulation.set_held(3, true)
  simulation.set_threshold(15)
  simulation.advance(40)
  expect booked_coils(simulation) == [1, 2, 4, 5]
  simulation.set_jam(2, :liquid_shut)
  simulation.advance(40)
  expect booked_coils(simulation) == []
  simulation.set_jam(0, :free)
  simulation.advance(1)
  expect booked_coils(simulation) == [0, 1, 4, 5]
}

test "a coil is booked without waiting for a stuck partner" {
  var simulation = at_opening()
  simulation.set_held(1, true)
  simulation.set_jam(0, each(Jam.gas_open, Jam.liquid_shut))
  simulation.advance(25)
  simulation.set_held(1, false)
  expect simulation.bookings().first_where(booking => booking.coil == 1)?.starts
    == on_day(2, "17:48")
  simulation.advance(1)
  expect simulation.plant.bank.cycles[1].stage == :pumping_out
}

test "bookings know that a starved coil loses its alarm while it's defrosted" {
  var simulation = at_opening()
  simulation.set_held(1, true)
  simulation.advance(25)
  simulation.set_jam(0, :liquid_shut)
  simulation.advance(1)
  simulation.start_defrost(0)
  simulation.set_held(1, false)

  // A1 is expected to pump out for 3 minutes, melt for 14, drain for 6 and then fail to chill.
  expect simulation.bookings().first()?.starts == simulation.now + 24
  simulation.advance(1)
  expect simulation.scheduler.standing(simulation.panel(), 1) == :covering_for_partner
}

test "damper weather books more defrosts" {
  var simulation = untouched_until(on_day(2, "05:00"))
  var counts = List<Int>()
  for weather in Weather.all {
    simulation.weather = weather
    counts.push(simulation.bookings().size)
  }

  expect counts[0] < counts[1] < counts[2]
}

test "a propped door is expected to stay open, so its coil waits until its frost is urgent" {
  var simulation = at_opening()
  expect simulation.gauges[2].frost() == 29
  simulation.propped[1] = true

  // B1 has 46 kg to go, and gains 0.019 + 0.86 × 0.6 × 0.55 = 0.30 kg a minute. The trucks at the
  // other doors add a little more.
  booking = simulation.bookings().first_where(booking => booking.coil == 2) else panic("not booked")
  expect 140 <= booking.starts - simulation.now <= 153
  expect booking.frost == 75
}

// A1 began its defrost at 17:18 with 44 kg, and none of that has melted by 17:22.
test "a coil whose defrost cleared nothing is booked again as soon as it can go" {
  var simulation = at_opening()
  if each(true, false) { simulation.end_melt(0) } else { simulation.set_jam(0, :gas_shut) }
  simulation.advance(3)
  booking = simulation.bookings().first_where(booking => booking.coil == 0) else panic("not booked")
  simulation.advance(5 * 60)
  real = simulation.plant.defrosts.first_where(
    defrost => defrost.coil == 0 and defrost.started > on_day(2, "17:22")
  )
  expect real?.started == booking.starts
}

// The ways in which a coil can lose its estimate. A defrost that's left long enough finishes.
type Stoppage = ended_early | gas_cut_off | starved
type Minutes = Int where 0 <= it <= 40

fn stop_for_a_while(edit simulation: Simulation, coil: CoilId, how: Stoppage, minutes: Minutes) {
  if how == :starved {
    simulation.set_jam(coil, :liquid_shut)
  } else {
    simulation.start_defrost(coil)
  }

  simulation.advance(minutes)
  if how == :ended_early { simulation.end_melt(coil) }
  if how == :gas_cut_off { simulation.set_jam(coil, :gas_shut) }
  while simulation.plant.bank.cycles[coil].wants_gas() { simulation.advance(1) }
  simulation.set_jam(coil, :free)
  simulation.advance(1)
}

test "however a coil was stopped, its booking foretells the frost that it would really have" (
  coil: CoilId,
  how: Stoppage,
  stopped: Minutes,
  since: Minutes,
) {
  set_time_limit(120s)

  // By 15:00, coils that have been held since the start are thick with frost.
  var simulation = Simulation()
  for held in coils { simulation.set_held(held, true) }
  simulation.set_threshold(15)
  simulation.advance(15 * 60)
  stop_for_a_while(edit simulation, coil, how, stopped)
  simulation.advance(since)

  var released = copy simulation
  released.set_held(coil, false)
  booking = released.bookings().first() else panic("not booked")
  simulation.advance(booking.starts - simulation.now)
  expect F64(booking.frost).is_near(simulation.plant.warehouse.coils[coil].frost, 12.0)
}

test "an isolated coil is booked only once its repair is ordered, and then as a sound one" {
  var simulation = at_opening()
  simulation.set_threshold(15)
  jam = each(Jam.all)
  simulation.set_jam(0, jam)
  simulation.advance(60)
  simulation.isolate(0)

  // Until a minute has passed, it still has its alarm.
  simulation.advance(each(0, 1))
  expect not booked_coils(simulation).has(0)
  simulation.order_repair(0)
  booking = simulation.bookings().first_where(booking => booking.coil == 0) else panic("not booked")
  if jam == :gas_shut {
    expect booking.starts == simulation.now + 120
  } else {
    expect booking.starts >= simulation.now + 120 + 9 + 60
  }
}

test "bookings expect a waiting repair to end after those ahead of it" {
  // A2 is due, and has nothing to wait for in the small hours but its repair and its rest.
  var simulation = at_opening()
  simulation.set_held(1, true)
  simulation.advance(4 * 60)
  simulation.set_held(1, false)
  for coil in [3, 4, 1] {
    simulation.isolate(coil)
    simulation.order_repair(coil)
  }

  simulation.set_held(0, true)
  expect simulation.bookings().first_where(booking => booking.coil == 1)?.starts
    == simulation.now + 360 + 69
  simulation.return_to_service(4)
  expect simulation.bookings().first_where(booking => booking.coil == 1)?.starts
    == simulation.now + 240 + 69
}

fn booked_starts(simulation: Simulation, coil: CoilId) -> List<Int> {
  simulation.bookings().filter(booking => booking.coil == coil).map(booking => booking.starts)
}

test "a repair's defrost stays booked until it starts, and is expected to clear the coil" {
  var simulation = with_a1_repairing_for_no_gas()
  for _ in 0..12 {
    booked = simulation.bookings().filter(booking => booking.coil == 0)
    expect (booked[0].starts, booked[0].ends) == (on_day(2, "20:22"), on_day(2, "20:48"))
    expect F64(booked[0].frost).is_near(simulation.plant.warehouse.coils[0].frost, 8.0)
    expect booked[1..].all(booking => booking.starts > on_day(3, "02:22"))
    simulation.advance(10)
  }

  expect not booked_starts(simulation, 0).has(on_day(2, "20:22"))
}

test "a waiting repair's defrost is booked for when it will end, until it's withdrawn" {
  var simulation = at_opening()
  simulation.set_jam(0, :gas_shut)
  simulation.advance(60)
  for coil in [4, 0] {
    simulation.isolate(coil)
    simulation.order_repair(coil)
  }

  expect booked_starts(simulation, 0).first() == on_day(2, "22:22")
  var kept = copy simulation
  kept.advance(240)
  expect kept.plant.bank.cycles[0].stage == :pumping_out
  simulation.return_to_service(0)
  expect not booked_starts(simulation, 0).has(on_day(2, "22:22"))
}

test "a repair's defrost isn't booked when too few coils will be cooling" {
  var simulation = with_a1_repairing_for_no_gas()
  for coil in [1, 2, 3] { simulation.isolate(coil) }
  expect booked_starts(simulation, 0).first() == on_day(2, "20:22")
  simulation.isolate(4)
  expect booked_starts(simulation, 0) == []
  simulation.return_to_service(4)
  expect booked_starts(simulation, 0).first() == on_day(2, "20:22")
}

test "of six \"No gas\" repairs in a row, those that are booked a defrost get one" {
  var simulation = Simulation()
  for coil in coils { simulation.set_held(coil, true) }
  for coil in coils {
    simulation.set_jam(coil, :gas_shut)
    simulation.start_defrost(coil)
    simulation.advance(20)
  }

  for coil in coils {
    simulation.isolate(coil)
    simulation.order_repair(coil)
  }

  // The first two come back with fewer than two coils cooling.
  expected: List<(CoilId, Int)> = [
    (2, on_day(1, "08:00")),
    (3, on_day(1, "10:00")),
    (4, on_day(1, "12:00")),
    (5, on_day(1, "14:00")),
  ]
  expect simulation.bookings().map(booking => (booking.coil, booking.starts)) == expected
  simulation.advance(14 * 60)
  expect simulation.plant.defrosts[6..].map(defrost => (defrost.coil, defrost.started)) == expected
}
