import ./layout { bay_of }
import ./simulation { Simulation }

fn after(minutes: Int) -> Simulation {
  var simulation = Simulation()
  simulation.advance(minutes)
  simulation
}

test "bookings miss the trucks, and most of the near ones are kept" {
  var simulation = Simulation(), near = 0, kept = 0
  for _ in 0..72 {
    booked = simulation.bookings()
    var later = copy simulation
    later.advance(160)
    for booking in booked {
      expect not is_door_booked(
        simulation.trucks,
        bay_of(booking.coil),
        booking.starts,
        booking.ends,
      )
      if booking.starts > simulation.now + 120 { continue }
      expect booking.ends - booking.starts == 26
      near += 1
      if later.plant.defrosts.any(
        real => real.coil == booking.coil and (real.started - booking.starts).abs() <= 30
      ) {
        kept += 1
      }
    }

    simulation.advance(60)
  }

  expect near > 50
  expect kept * 100 / near >= 70
}

test "a truck that's called in moves a booking to when it leaves" {
  var simulation = after(2482)
  expect simulation.bookings().first_where(booking => booking.coil == 1)?.starts == 2504
  truck = simulation.call_truck(0)
  expect simulation.bookings().first_where(booking => booking.coil == 1)?.starts == truck.leaves
}

fn booked_coils(simulation: Simulation) -> List<CoilId> {
  booked = simulation.bookings()
  coils.filter(coil => booked.any(booking => booking.coil == coil))
}

test "held and faulty coils aren't booked, and nor is any coil when gas is short" {
  var simulation = after(2482)
  simulation.set_jam(0, :gas_open)
  simulation.scheduler.notes[3].is_held = true
  simulation.scheduler.threshold = 15
  simulation.advance(40)
  expect booked_coils(simulation) == [1, 2, 4, 5]
  simulation.set_jam(2, :liquid_shut)
  simulation.advance(40)
  expect booked_coils(simulation) == []
  simulation.set_jam(0, :free)
  simulation.advance(1)
  expect booked_coils(simulation) == [0, 1, 4, 5]
}
