// Books defrosts ahead, by playing the real scheduler against an imagined future. That future is
// built from what the console knows and a rule of thumb, and never from the warehouse, so bookings
// can move.
import ./alarm { Alarm, next_alarm }
import ./bank { Sequel }
import ./cycle { Stage, chilled_metal, drain_minutes, least_chill_minutes, pump_out_minutes }
import ./layout { BayId, CoilId, bay_count, bays, coils, exposure }
import ./readings { Flow }
import ./scheduler { Panel, Scheduler }
import ./trucks { is_door_booked }
import ./workshop { Workshop }

pub const horizon = 14 * 60

const usual_melt_minutes = 14
const usual_minutes = pump_out_minutes + usual_melt_minutes + drain_minutes + least_chill_minutes
const frost_per_minute = 0.019

// The share of the moisture that reaches a coil that usually sticks to it.
const catch_rate = 0.86

// `frost` is the kg that the coil is forecast to have when its defrost starts.
pub data Booking { coil: CoilId, starts: Int, ends: Int, frost: Int }

// A propped door is expected to stay open, and a faulty coil to stay faulty until it's repaired.
type Future { panel: Panel, frost: List<F64>, is_propped: [Bool; bay_count], is_stuck: List<Bool> }

// `moisture` is the weather report's figure for an open door, in kg a minute.
pub fn bookings(
  scheduler: Scheduler,
  panel: Panel,
  is_propped: [Bool; bay_count],
  moisture: F64,
) -> List<Booking> {
  proved require every coil in panel.workshop.queue { panel.bank.cycles[coil].is_isolated() }

  // However far off it is, a booking has the time for a whole defrost.
  claim every booking in result { booking.ends == booking.starts + 26 }
  claim every booking in result {
    if is_propped[booking.coil / 2] {
      booking.frost >= scheduler.threshold + 40 or follows_repair(panel, booking)
    }
  }

  claim every booking in result {
    if panel.bank.cycles[booking.coil].is_isolated() { panel.workshop.queue.has(booking.coil) }
  }

  var future = Future(panel, is_propped)
  var stand_in = copy scheduler, booked = List<Booking>()
  for _ in 0..horizon {
    // The doors and the threshold are fixed, so each choice behind a propped door is an urgent one.
    invariant future.is_propped == is_propped and stand_in.threshold == scheduler.threshold

    // A repair ends when it was due to, and its coil's "No gas" stands until then.
    invariant is_later_workshop(panel.workshop, future.panel.workshop)
    invariant every coil in future.panel.workshop.queue {
      future.panel.bank.cycles[coil].is_isolated()
        and (future.panel.alarms[coil] == Alarm.no_gas) == (panel.alarms[coil] == Alarm.no_gas)
    }

    invariant every coil: CoilId {
      if panel.bank.cycles[coil].is_isolated() and not panel.workshop.queue.has(coil) {
        future.panel.bank.cycles[coil].is_isolated()
      }
    }

    future.advance(moisture)
    now = future.panel.now
    if future.panel.workshop.finish_due(now) is some(repaired) {
      stand_in.note_repair(repaired)
      if future.return_repaired(repaired) == :defrost_started {
        // It has no estimate, and has gained no frost while it was isolated.
        kept = panel.presumed_frost[repaired]
        booked.push(Booking { coil: repaired, starts: now, ends: now + usual_minutes, frost: kept })
      }
    }

    stand_in.take_notes(future.panel)
    coil = stand_in.choose(future.panel) else continue
    future.panel.bank.start_defrost(coil, future.panel.readings) catch _ {
      panic("the scheduler's choice was refused")
    }

    frost = future.panel.frost[coil] else panic("the chosen coil has no estimate")
    booked.push(Booking { coil, starts: now, ends: now + usual_minutes, frost })
  }

  booked
}

// Says that a booking is for a coil that shows "No gas", in the minute that its repair will end.
pub spec fn follows_repair(panel: Panel, booking: Booking) -> Bool {
  panel.alarms[booking.coil] == Alarm.no_gas and any place in 0..panel.workshop.queue.size {
    panel.workshop.queue[place] == booking.coil
      and booking.starts == panel.workshop.began + 120 * (place + 1)
  }
}

// Says that some repairs have ended, each on time, and that the rest are still in their order.
spec fn is_later_workshop(before: Workshop, after: Workshop) -> Bool {
  done = before.queue.size - after.queue.size
  done >= 0 and after.queue == before.queue[done..] and after.began == before.began + 120 * done
}

fn Future.new(take panel: Panel, is_propped: [Bool; bay_count]) -> Future {
  now = panel.now
  panel.trucks.retain(truck => truck.leaves > now)
  Future {
    frost: panel.presumed_frost.map(kg => F64(kg)),
    is_propped,
    is_stuck: coils.map(coil => panel.is_stuck(coil)),
    panel,
  }
}

fn Future.advance(edit self, moisture: F64) {
  claim every door: BayId {
    if @is_propped[door] { @panel.open_doors[door] }
  }

  claim every coil: CoilId {
    @panel.bank.cycles[coil].is_isolated() == old @panel.bank.cycles[coil].is_isolated()
  }

  claim every coil: CoilId {
    if @panel.bank.cycles[coil].is_isolated() {
      (@panel.alarms[coil] == Alarm.no_gas) == (old @panel.alarms[coil] == Alarm.no_gas)
    }
  }

  for coil in coils {
    if not @is_stuck[coil] { @imagine_coil(coil, moisture) }

    // A starved coil loses its alarm for the length of a defrost, and its partner then waits.
    (stage, flow) = (@panel.bank.cycles[coil].stage, @panel.readings[coil].flow)
    @panel.alarms[coil] = next_alarm(stage, flow, @panel.alarms[coil])
  }

  @panel.bank.tick(@panel.readings)
  for coil in coils {
    if @panel.bank.cycles[coil].minutes >= usual_melt_minutes { @panel.bank.end_melt(coil) }
  }

  @panel.now += 1
  for door in bays {
    has_truck = is_door_booked(@panel.trucks, door, @panel.now, @panel.now + 1)
    @panel.open_doors[door] = @is_propped[door] or has_truck
  }
}

fn Future.return_repaired(edit self, coil: CoilId) -> Sequel {
  @is_stuck[coil] = false
  alarm = @panel.alarms[coil].take()
  @panel.bank.return_repaired(coil, alarm, @panel.readings)
}

fn Future.imagine_coil(edit self, coil: CoilId, moisture: F64) {
  cycle = @panel.bank.cycles[coil]
  @panel.readings[coil].flow = usual_flow(cycle.stage)
  @panel.readings[coil].metal = chilled_metal
  if cycle.is_fan_on() {
    share = bays.sum(door => if @panel.open_doors[door] { exposure(coil, door) } else { 0.0 })
    @frost[coil] += frost_per_minute + catch_rate * moisture * share
    @panel.frost[coil] = @frost[coil].round().to_int()
  } else {
    // Only a melt clears a coil, and one that's under way is expected to finish.
    if cycle.stage == :melting { @frost[coil] = 0.0 }
    @panel.frost[coil] = none
  }
}

table usual_flow(stage: Stage) -> Flow {
  :cooling or :chilling                  => :refrigerant
  :melting                               => :hot_gas
  :pumping_out or :draining or :isolated => :still
}
