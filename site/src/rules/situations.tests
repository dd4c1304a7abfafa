// The times and the states that tests start from. The helpers that work the page are in
// browsing.tests.
import ./bank { Bank }
import ./layout { bay_count, coil_count }
import ./readings { Reading }
import ./scheduler { Panel }
import ./simulation { Simulation }
import ./workshop { Workshop }

// The minute at which the page's clock shows this day and time.
pub fn on_day(day: Int, time: Str) -> Int {
  (hours, minutes) = (time[..2].to_int(), time[3..].to_int())
  (day - 1) * 1440 + (hours else panic("no hours")) * 60 + (minutes else panic("no minutes"))
}

expect [on_day(1, "00:00"), on_day(1, "23:59"), on_day(2, "17:22")] == [0, 1439, 2482]

pub fn untouched_until(minute: Int) -> Simulation {
  var simulation = Simulation()
  simulation.advance(minute)
  simulation
}

// What the page opens on. A1 has just begun to melt, and the twin's C2 is melting.
pub fn at_opening() -> Simulation { untouched_until(on_day(2, "17:22")) }

// It's then 18:22 on day 2, and the repair will end at 20:22.
pub fn with_a1_repairing_for_no_gas() -> Simulation {
  var simulation = at_opening()
  simulation.set_jam(0, :gas_shut)
  simulation.advance(60)
  simulation.isolate(0)
  simulation.order_repair(0)
  simulation
}

// Every coil is cooling behind a shut door.
pub fn panel_with(frost: [Int?; coil_count]) -> Panel {
  reading = Reading { flow: :refrigerant, air: -21_00, metal: -26_00, watts: 10_000 }
  Panel {
    now: on_day(1, "10:00"),
    bank: Bank(),
    readings: [reading; coil_count],
    alarms: [none; coil_count],
    frost,
    presumed_frost: [0; coil_count],
    open_doors: [false; bay_count],
    trucks: [],
    workshop: Workshop(),
  }
}
