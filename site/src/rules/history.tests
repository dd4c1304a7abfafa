import ./mischief { Mischief, make_mischief }
import ./simulation { Simulation }

test "on the first day, the totals go back to the start" {
  var simulation = Simulation()
  simulation.advance(4)
  totals = simulation.history.totals()
  expect (totals.plant.opening, totals.plant.closing) == (Meters {}, simulation.plant.meters)
}

test "the totals cover just the last day, and miss no peak" {
  var simulation = Simulation(), warmest = -99.0
  simulation.advance(2000)
  before = copy simulation.twin.meters
  for _ in 0..1440 {
    simulation.advance(1)
    for air in simulation.twin.warehouse.air { warmest = max(warmest, air) }
  }

  totals = simulation.history.totals()
  expect totals.twin.opening == before and totals.twin.closing == simulation.twin.meters
  expect (totals.twin.warmest_air, totals.twin.defrosts()) == (warmest, 24)
}

// The warmest air, the warmest stock and the thickest frost that each warehouse has now.
fn worst_now(simulation: Simulation) -> List<F64> {
  [simulation.plant, simulation.twin].flat_map(plant => [
    plant.warehouse.air.max() else panic("no bays"),
    plant.warehouse.stock.max() else panic("no bays"),
    plant.warehouse.coils.map(coil => coil.frost).max() else panic("no coils"),
  ])
}

fn peaks_of(totals: Comparison) -> List<F64> {
  [totals.plant, totals.twin].flat_map(span => [
    span.warmest_air,
    span.warmest_stock,
    span.most_frost,
  ])
}

type Periods = Int where 1 <= it <= 400

// The doors are propped and then let go, so that a peak can come well before the day's end.
test "each peak is the highest of the last day, however long ago the trouble ended" (
  propped: [Bool; 3],
  trouble: Periods,
  calm: Periods,
) {
  set_time_limit(120s)
  var simulation = Simulation()
  var minutes: List<List<F64>> = [worst_now(simulation)]
  for minute in 0..(trouble + calm) * 5 {
    simulation.propped = if minute < trouble * 5 { propped } else { [false; 3] }
    simulation.advance(1)
    minutes.push(worst_now(simulation))
  }

  day = minutes[max(minutes.size - 1441, 0)..]
  totals = simulation.history.totals()
  for i, peak in peaks_of(totals) { expect peak == day.map(worst => worst[i]).max() }
}

// What the meters and the peaks of both warehouses were as a minute ended.
data Snapshot { meters: (Meters, Meters), worst: List<F64> }

fn snapshot(simulation: Simulation) -> Snapshot {
  Snapshot {
    meters: (simulation.plant.meters, simulation.twin.meters),
    worst: worst_now(simulation),
  }
}

fn pass_and_check(edit simulation: Simulation, edit minutes: List<Snapshot>, count: Int) {
  for _ in 0..count {
    simulation.advance(1)
    minutes.push(snapshot(simulation))
  }

  day = minutes[minutes.size - 1441..]
  totals = simulation.history.totals()
  expect (totals.plant.opening, totals.twin.opening) == day[0].meters
  expect (totals.plant.closing, totals.twin.closing) == day[1440].meters
  for i, peak in peaks_of(totals) { expect peak == day.map(minute => minute.worst[i]).max() }
}

type Steps = List<Mischief> where it.size <= 8

test "at any minute, after any mischief, the totals are for the day that ends then" (
  extra: u8,
  steps: Steps,
) {
  set_time_limit(120s)
  var simulation = Simulation()
  var minutes: List<Snapshot> = [snapshot(simulation)]
  pass_and_check(edit simulation, edit minutes, 1440 + Int(extra))
  for step in steps {
    count = make_mischief(edit simulation, step)
    pass_and_check(edit simulation, edit minutes, count)
  }
}
