// Two identical warehouses get the same trucks, weather, doors, jams, isolations and repairs. The
// console runs one, and fixed timers run its twin. This file has the state, and what can be read
// from it. Time passes in minute.stet, and the operator acts in overrides.stet.
import ./alarm { Alarm }
import ./fan_safety { is_commanded }
import ./forecast { Booking, follows_repair }
import ./gauge { Gauge }
import ./history { History }
import ./isolations { Isolations }
import ./layout { BayId, CoilId, bay_count, coil_count }
import ./logbook { Logbook }
import ./one_minute { doors_of, panel_of }
import ./plant { Plant }
import ./scheduler { Panel, Scheduler }
import ./timers { Timers }
import ./trucks { Truck, is_door_booked, trucks_on }
import ./turn { Turn }
import ./warehouse { OpenDoors, Weather }
import ./workshop { Workshop, is_on_time }

part minute, overrides

pub type Simulation {
  pub readonly now: Int = 0,
  pub readonly trucks: List<Truck>,
  pub readonly plant: Plant = Plant(),
  pub readonly twin: Plant = Plant(),
  pub readonly gauges: [Gauge; coil_count] = [Gauge(); coil_count],
  pub readonly alarms: [Alarm?; coil_count] = [none; coil_count],
  pub readonly history: History = History(Plant(), Plant()),
  pub readonly latest_turn: Turn? = none,
  pub readonly scheduler: Scheduler = Scheduler {},
  pub readonly workshop: Workshop = Workshop(),
  pub readonly isolations: Isolations = Isolations(),
  pub readonly logbook: Logbook = Logbook(),
  pub timers: Timers = Timers {},
  pub weather: Weather = :damp,
  pub propped: OpenDoors = [false; bay_count],
}
  claim every coil: CoilId {
    @twin.warehouse.coils[coil].jam == @plant.warehouse.coils[coil].jam
  }
  claim every coil: CoilId {
    @twin.bank.cycles[coil].is_isolated() == @plant.bank.cycles[coil].is_isolated()
  }
  // A coil is isolated from when its repair is ordered until that ends or is withdrawn.
  claim every coil in @workshop.queue { @plant.bank.cycles[coil].is_isolated() }
  // The console learns nothing, and its clock doesn't move, except as a minute passes.
  claim every method except [advance, run_minute, run_warehouses, read_sensors, finish_due_repair] {
    identical(@gauges, old @gauges) and @alarms == old @alarms and @now == old @now
  }
  claim every pub method except [advance, set_held, set_threshold] { @scheduler == old @scheduler }
  // The operator can start a defrost or end its melt, and isolate a coil or return it, but can't
  // hurry a coil or its warehouse along.
  claim every pub method except [advance, isolate, return_to_service] {
    every coil: CoilId {
      is_commanded(old @plant.bank.cycles[coil], @plant.bank.cycles[coil])
    }
  }
  claim every pub method except [advance, set_jam, isolate, return_to_service] {
    identical(@plant.warehouse, old @plant.warehouse)
  }
  claim every pub method except [advance, return_to_service, order_repair] {
    identical(@workshop, old @workshop)
  }
  // No repair overruns its two hours, and so holds up the rest for ever.
  claim every pub method {
    if is_on_time(old @workshop, old @now) { is_on_time(@workshop, @now) }
  }
  // Setting a jam writes nothing in the log.
  claim every pub method except [advance, isolate, return_to_service] {
    identical(@logbook, old @logbook)
  }
  // Nothing reaches the twin but time, jams, isolations, returns and repairs.
  claim every method except [
    advance,
    run_minute,
    run_warehouses,
    finish_due_repair,
    set_jam,
    isolate,
    return_to_service,
  ] { identical(@twin, old @twin) }

pub fn Simulation.new() -> Simulation { Simulation { trucks: trucks_on(1) + trucks_on(2) } }

pub fn Simulation.is_isolated(self, coil: CoilId) -> Bool { @plant.bank.cycles[coil].is_isolated() }

pub fn Simulation.is_door_open(self, door: BayId) -> Bool {
  @propped[door] or is_door_booked(@trucks, door, @now, @now + 1)
}

fn Simulation.open_doors(self) -> OpenDoors {
  claim result == doors_of(self)

  [@is_door_open(0), @is_door_open(1), @is_door_open(2)]
}

// All that the console knows about its warehouse.
pub fn Simulation.panel(self) -> Panel {
  claim result == panel_of(self)

  var frost: [Int?; coil_count] = [none; coil_count]
  var presumed_frost = [0; coil_count]
  for coil in 0..coil_count {
    frost[coil] = @gauges[coil].frost()
    presumed_frost[coil] = @gauges[coil].presumed_frost()
  }

  Panel {
    now: @now,
    bank: @plant.bank,
    readings: @plant.warehouse.readings(),
    alarms: @alarms,
    frost,
    presumed_frost,
    open_doors: @open_doors(),
    trucks: @trucks,
    workshop: @workshop,
  }
}

pub fn Simulation.bookings(self) -> List<Booking> {
  claim every booking in result { booking.ends == booking.starts + 26 }

  // Behind a propped door, no coil is booked until its frost is urgent, whatever the trucks do.
  // Only the defrost that finishes a repair doesn't wait.
  claim every booking in result {
    if @propped[booking.coil / 2] {
      booking.frost >= @scheduler.threshold + 40 or follows_repair(panel_of(self), booking)
    }
  }

  // No defrost is promised to an isolated coil, unless its repair has been ordered.
  claim every booking in result {
    if @plant.bank.cycles[booking.coil].is_isolated() { @workshop.queue.has(booking.coil) }
  }

  forecast.bookings(@scheduler, @panel(), @propped, @weather.moisture)
}

// Whatever the real frost and the jams, two consoles that see the same things make the same
// bookings.
pub proof fn bookings_go_by_what_is_seen(a: Simulation, b: Simulation) {
  require panel_of(a) == panel_of(b), a.scheduler == b.scheduler
  require a.propped == b.propped, a.weather == b.weather

  claim a.bookings() == b.bookings()
}
