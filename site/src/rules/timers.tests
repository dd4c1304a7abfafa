import ./coil { Jam }
import ./situations { on_day }

fn run_between(edit timers: Timers, edit plant: Plant, from: Int, until: Int) {
  for now in from + 1..=until {
    plant.run(now, [false; 3], :damp)
    timers.run(edit plant, now)
  }
}

test "each coil gets one turn in each period, of a fixed length" {
  var timers = Timers {}, plant = Plant()
  run_between(edit timers, edit plant, 0, 400)
  starts = plant.defrosts.map(defrost => (Int(defrost.coil), defrost.started))
  expect starts == [(2, 60), (4, 120), (1, 180), (3, 240), (5, 300), (0, 360)]
  expect plant.meters.defrosts == 6

  // That's 3 minutes to pump out, 25 of gas, 6 to drain and 3 to chill.
  expect plant.defrosts.all(defrost => defrost.ended == defrost.started + 37)
}

test "a timer that's refused gas takes its turn as soon as there is some" {
  var timers = Timers {}, plant = Plant()
  for coil in [0, 1, 3, 4] { plant.set_jam(coil, :liquid_shut) }
  run_between(edit timers, edit plant, 0, 100)
  expect plant.defrosts.is_empty() and plant.meters.warm_minutes > 0
  plant.set_jam(0, :free)
  run_between(edit timers, edit plant, 100, 101)
  expect plant.defrosts.map(defrost => (Int(defrost.coil), defrost.started)) == [(2, 101)]
}

test "a timer that rings during its coil's defrost doesn't queue another" {
  // B1's timer rings every six hours, and its stuck valve keeps it draining past the second time.
  var timers = Timers {}, plant = Plant()
  plant.set_jam(2, :gas_open)
  run_between(edit timers, edit plant, 0, on_day(1, "07:10"))
  plant.set_jam(2, :free)
  run_between(edit timers, edit plant, on_day(1, "07:10"), on_day(1, "13:00"))
  turns = plant.defrosts.filter(defrost => defrost.coil == 2)
  expect turns.map(defrost => defrost.started) == [on_day(1, "01:00"), on_day(1, "13:00")]
}

test "an hour's meters agree with a sum by hand" {
  var timers = Timers {}, plant = Plant()
  run_between(edit timers, edit plant, 0, 60)

  // The walls let in 63 kW. The coils average 75% of their clean performance, so they run at about
  // -27.1 °C, where the efficiency is 1.91, and each fan draws an eighth more than its 1.4 kW.
  expect plant.meters.compressor.is_near(63.0 / 1.91, 1.0)
  expect plant.meters.fans.is_near(6.0 * 1.4 * 1.125, 0.1)
  expect (plant.meters.gas, plant.meters.warm_minutes) == (0.0, 0)
}

test "when there isn't gas for every turn, the last coil still gets its share" {
  // With A1 leaking, there's gas for one defrost at a time, and five don't fit in three hours.
  var timers = Timers { hours_apart: 3, gas_minutes: 45 }, plant = Plant()
  plant.set_jam(0, :gas_open)
  run_between(edit timers, edit plant, 0, 3 * 1440)
  turns = coils[1..].map(coil => plant.defrosts.count(defrost => defrost.coil == coil))
  expect turns.filter(count => count < 4) == []
}

// Only short periods make the turns queue.
type FewHours = Int where 3 <= it <= 5

test "no coil has two turns while another waits for one" (
  hours_apart: FewHours,
  gas_minutes: GasMinutes,
  jams: [(CoilId, Jam); 2],
) {
  var timers = Timers { hours_apart, gas_minutes }, plant = Plant()
  for (coil, jam) in jams { plant.set_jam(coil, jam) }

  // For each coil whose timer has rung, the coils that have gone since.
  var gone_ahead = Map<CoilId, List<CoilId>>()
  for now in 1..=1440 {
    plant.run(now, [false; 3], :damp)
    running = coils.filter(coil => plant.bank.cycles[coil].is_fan_on())
    for coil in running {
      if timers.rings(coil, now) { _ = gone_ahead.get_or_insert(coil, []) }
    }

    timers.run(edit plant, now)
    started = running.filter(coil => not plant.bank.cycles[coil].is_fan_on())
    for coil in started { expect gone_ahead.swap_remove(coil) is not none }
    for _, edit ahead in gone_ahead {
      expect not started.any(coil => ahead.has(coil))
      ahead.extend(started)
    }
  }
}
