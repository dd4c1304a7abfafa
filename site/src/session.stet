// The page's state: the simulation, the clock that drives it, and what the operator can do to it.
import widgets/toasts

import ./explanations { explain_refusal }
import ./rules/calendar { minutes_per_day }
import ./rules/coil { Jam }
import ./rules/layout { BayId, CoilId, bay_name, coil_name }
import ./rules/scheduler { Threshold }
import ./rules/simulation { Simulation }
import ./rules/timers { GasMinutes, Hours }
import ./rules/warehouse { Weather }
import ./words { time_as_of }

// The page opens on a busy afternoon, with a whole day behind it to compare.
const opening_time = minutes_per_day + 17 * 60 + 22

pub table Speed | label: Str | tick: Duration | minutes: Int {
  slow          | "2 min/s"  | 500ms          | 1
  brisk         | "10 min/s" | 100ms          | 1
  fast          | "1 h/s"    | 100ms          | 6
}

pub var simulation = opening()
pub var is_running = true
pub var speed = Speed.slow
pub var selected: CoilId = 0
pub var is_guide_open = false

pub live panel = @simulation.panel()
pub live bookings = @simulation.bookings()

fn opening() -> Simulation {
  var fresh = Simulation()
  fresh.advance(opening_time)
  fresh
}

task run_clock {
  run while @is_running and not @is_guide_open
  restart on @speed

  loop {
    await sleep(@speed.tick)
    if Window.is_visible() { @simulation.advance(@speed.minutes) }
  }
}

pub fn toggle_running() { @is_running = not @is_running }

pub fn run_at(chosen: Speed) {
  @speed = chosen
  @is_running = true
}

pub fn skip_ahead(minutes: Int) { @simulation.advance(minutes) }

pub fn show_guide(is_open: Bool) { @is_guide_open = is_open }

pub fn select(coil: CoilId) { @selected = coil }

pub fn start_defrost(coil: CoilId) {
  @simulation.start_defrost(coil) catch refusal {
    toasts.show(explain_refusal(refusal, @panel, coil), kind: :warning)
  }
}

pub fn end_melt(coil: CoilId) { @simulation.end_melt(coil) }

pub fn set_held(coil: CoilId, is_held: Bool) { @simulation.set_held(coil, is_held) }

pub fn set_jam(coil: CoilId, jam: Jam) { @simulation.set_jam(coil, jam) }

pub fn set_isolated(coil: CoilId, is_isolated: Bool) {
  if is_isolated { return @simulation.isolate(coil) }
  @simulation.return_to_service(coil) catch _ {
    toasts.show("{coil_name(coil)} can't be returned until its repair ends.", kind: :warning)
  }
}

pub fn order_repair(coil: CoilId) {
  @simulation.order_repair(coil) catch _ {
    toasts.show("{coil_name(coil)} has to be isolated before it can be repaired.", kind: :warning)
  }
}

pub fn toggle_propped(door: BayId) { @simulation.propped[door] = not @simulation.propped[door] }

pub fn call_truck(door: BayId) {
  truck = @simulation.call_truck(door)
  when = time_as_of(truck.arrives, @simulation.now)
  toasts.show("A truck will reach door {bay_name(door)} at {when}.")
}

pub fn set_weather(weather: Weather) { @simulation.weather = weather }

pub fn set_threshold(threshold: Threshold) { @simulation.set_threshold(threshold) }

pub fn set_timer_hours(hours: Hours) { @simulation.timers.hours_apart = hours }

pub fn set_timer_gas(minutes: GasMinutes) { @simulation.timers.gas_minutes = minutes }

pub fn start_over() { @simulation = opening() }
