// Two identical warehouses get the same trucks, weather, doors and jams. The console runs one, and
// fixed timers run its twin.
import ./alarm { Alarm, next_alarm }
import ./coil { Jam }
import ./forecast { Booking }
import ./gauge { Gauge }
import ./history { History }
import ./layout { BayId, CoilId, bay_count, coil_count, coils }
import ./plant { Plant }
import ./scheduler { Panel, Scheduler, is_melt_over }
import ./timers { Timers }
import ./trucks { Truck, extra_truck, is_door_booked, minutes_per_day, trucks_on }
import ./turn { Turn }
import ./warehouse { OpenDoors, Weather }

pub type Simulation {
  pub readonly now: Int = 0,
  pub readonly trucks: List<Truck>,
  pub readonly plant: Plant = Plant(),
  pub readonly twin: Plant = Plant(),
  pub readonly gauges: [Gauge; coil_count] = [Gauge(); coil_count],
  pub readonly alarms: [Alarm?; coil_count] = [none; coil_count],
  pub readonly history: History = History(Plant(), Plant()),
  pub readonly latest_turn: Turn? = none,
  pub scheduler: Scheduler = Scheduler {},
  pub timers: Timers = Timers {},
  pub weather: Weather = :damp,
  pub propped: OpenDoors = [false; bay_count],
}

pub fn Simulation.new() -> Simulation { Simulation { trucks: trucks_on(1) + trucks_on(2) } }

pub fn Simulation.is_door_open(self, door: BayId) -> Bool {
  @propped[door] or is_door_booked(@trucks, door, @now, @now + 1)
}

fn Simulation.open_doors(self) -> OpenDoors {
  [@is_door_open(0), @is_door_open(1), @is_door_open(2)]
}

// All that the console knows about its warehouse.
pub fn Simulation.panel(self) -> Panel {
  claim every coil: CoilId { result.frost[coil] == @gauges[coil].frost() }
  claim result.bank == @plant.bank and result.readings == @plant.warehouse.readings()

  var frost: [Int?; coil_count] = [none; coil_count]
  for coil in 0..coil_count { frost[coil] = @gauges[coil].frost() }
  Panel {
    now: @now,
    bank: @plant.bank,
    readings: @plant.warehouse.readings(),
    frost,
    open_doors: @open_doors(),
    trucks: @trucks,
  }
}

pub fn Simulation.bookings(self) -> List<Booking> {
  // Behind a propped door, no coil is booked until its frost is urgent, whatever the trucks do.
  claim every booking in result {
    if @propped[booking.coil / 2] { booking.frost >= @scheduler.threshold + 40 }
  }

  forecast.bookings(@scheduler, @panel(), @alarms, @propped, @weather.moisture)
}

pub fn Simulation.advance(edit self, minutes: Int) {
  for _ in 0..minutes {
    doors = @open_doors()
    @now += 1
    if @now % minutes_per_day == 0 { @extend_timetable() }
    @run_console(doors)
    @twin.run(@now, doors, @weather)
    @timers.run(edit @twin, @now)
    @history.record(@now, @plant, @twin, @gauges.map(gauge => gauge.frost()))
  }
}

// The timetable runs from yesterday to tomorrow.
fn Simulation.extend_timetable(edit self) {
  yesterday = @now - minutes_per_day
  @trucks.retain(truck => truck.leaves > yesterday)
  for truck in trucks_on(@now / minutes_per_day + 2) {
    // The operator may have called in so many trucks that one of them has this slot.
    if not is_door_booked(@trucks, truck.door, truck.arrives, truck.leaves) { @trucks.push(truck) }
  }
}

fn Simulation.run_console(edit self, doors: OpenDoors) {
  // A reading belongs to the stage that its minute was spent in, which may have just ended.
  cycles = copy @plant.bank.cycles
  @plant.run(@now, doors, @weather)
  readings = @plant.warehouse.readings()
  for coil in coils {
    @gauges[coil].observe(cycles[coil].stage, readings[coil])
    @alarms[coil] = next_alarm(cycles[coil].stage, readings[coil].flow, @alarms[coil])
  }

  panel = @panel()
  @scheduler.take_notes(panel)
  @start_chosen_defrost(panel)
  for coil in coils {
    if is_melt_over(panel, coil) { @plant.end_melt(coil) }
  }
}

fn Simulation.start_chosen_defrost(edit self, panel: Panel) {
  // The coil that the scheduler chooses is started, and no other is touched.
  claim every coil: CoilId {
    if old @scheduler.choose(panel) == coil {
      @plant.bank.cycles[coil].stage == :pumping_out
    } else {
      @plant.bank.cycles[coil] == old @plant.bank.cycles[coil]
    }
  }

  chosen = @scheduler.choose(panel) else return
  @latest_turn = Turn(@scheduler, panel, chosen)
  @plant.start_defrost(chosen, :scheduler, @now) catch _ {
    panic("the scheduler's choice was refused")
  }
}

// The operator's overrides reach only the console's warehouse.
pub fn Simulation.start_defrost(edit self, coil: CoilId) {
  @plant.start_defrost(coil, :operator, @now)
}

pub fn Simulation.end_melt(edit self, coil: CoilId) { @plant.end_melt(coil) }

pub fn Simulation.set_jam(edit self, coil: CoilId, jam: Jam) {
  @plant.set_jam(coil, jam)
  @twin.set_jam(coil, jam)
}

pub fn Simulation.call_truck(edit self, door: BayId) -> Truck {
  truck = extra_truck(@trucks, door, @now)
  @trucks.push(truck)
  truck
}
