// Decides whose turn it is. The scheduler is given a Panel and nothing else, so it can't see the
// real frost, or which valves are jammed.
import ./alarm { Alarm }
import ./bank { Bank, Readings, has_too_few_suppliers, may_start }
import ./layout { CoilId, bay_count, bay_of, coil_count, coils, partner_of }
import ./trucks { Truck, is_door_booked }
import ./workshop { Workshop }

// With this many kg over the threshold, a coil can no longer wait for its door or its partner.
pub const urgent_margin = 40

const rest_minutes = 60
const rest_after_failure = 180
const clear_metal = 10_00
const patience_for_gas = 3

// The estimated frost, in kg, at which a coil is due a defrost.
pub type Threshold = Int where 15 <= it <= 90

// `frost` has the gauges' estimates. `presumed_frost` fills their gaps, for the bookings alone.
pub data Panel {
  now: Int,
  bank: Bank,
  readings: Readings,
  alarms: [Alarm?; coil_count],
  frost: [Int?; coil_count],
  presumed_frost: [Int; coil_count],
  open_doors: [Bool; bay_count],
  trucks: List<Truck>,
  workshop: Workshop,
}

// A coil that's starved or leaking won't cool again until someone mends it.
pub fn Panel.is_stuck(self, coil: CoilId) -> Bool {
  @alarms[coil] is some(:starved) | some(:leaking)
}

// `has_failed` says that no gas came the last time that the coil asked for it.
pub data Notes { is_held: Bool = false, has_failed: Bool = false, rests_until: Int = 0 }

pub data Scheduler {
  threshold: Threshold = 35,
  notes: [Notes; coil_count] = [Notes {}; coil_count],
}

// A defrost is started only if its door should stay shut for this long. Thick frost takes longer.
fn clear_minutes(frost: Int) -> Int { max(35, 20 + frost / 4) }

// Whether a coil may be picked, or else the first reason why not. A fan is off after a return as
// well as in a defrost.
pub type Standing =
  | eligible
  | isolated
  | fan_off
  | held
  | unmeasured
  | not_due
  | resting
  | door_open
  | truck_due
  | covering_for_partner
  | short_of_gas

pub fn Scheduler.standing(self, panel: Panel, coil: CoilId) -> Standing {
  claim (result == :eligible) == is_eligible(self, panel, coil)
  claim if result == :covering_for_partner { is_partner_coming_back(panel, coil) }

  if panel.bank.cycles[coil].is_isolated() { return :isolated }
  if panel.bank.cycles[coil].stage != :cooling { return :fan_off }
  if @notes[coil].is_held { return :held }
  frost = panel.frost[coil] else return :unmeasured
  if frost < @threshold { return :not_due }
  if panel.now < @notes[coil].rests_until { return :resting }
  if frost < @threshold + urgent_margin {
    door = bay_of(coil)
    if panel.open_doors[door] { return :door_open }
    if is_door_booked(panel.trucks, door, panel.now, panel.now + clear_minutes(frost)) {
      return :truck_due
    }

    partner = partner_of(coil)
    is_partner_off = panel.bank.cycles[partner].stage is not :cooling | :isolated
    if is_partner_off and not panel.is_stuck(partner) { return :covering_for_partner }
  }

  if panel.bank.refusal(coil, panel.readings) is none { :eligible } else { :short_of_gas }
}

spec fn is_eligible(scheduler: Scheduler, panel: Panel, coil: CoilId) -> Bool {
  frost = panel.frost[coil] else return false
  is_door_quiet = not panel.open_doors[coil / 2] and every truck in panel.trucks {
    is_far_off = truck.arrives >= panel.now + 35 and truck.arrives >= panel.now + 20 + frost / 4
    truck.door != coil / 2 or truck.leaves <= panel.now or is_far_off
  }

  frost >= scheduler.threshold
    and ((is_door_quiet and not is_partner_coming_back(panel, coil))
      or frost >= scheduler.threshold + 40)
    and not scheduler.notes[coil].is_held
    and panel.now >= scheduler.notes[coil].rests_until
    and may_start(panel.bank, coil, panel.readings)
}

// The other fan in the coil's bay is off, and neither isolation nor an alarm says that it will stay
// off.
spec fn is_partner_coming_back(panel: Panel, coil: CoilId) -> Bool {
  partner = coil / 2 * 2 + 1 - coil % 2
  not panel.bank.cycles[partner].is_fan_on()
    and panel.bank.cycles[partner].stage != :isolated
    and panel.alarms[partner] != Alarm.starved
    and panel.alarms[partner] != Alarm.leaking
}

// Returns the most frosted eligible coil. A tie goes to the first.
pub fn Scheduler.choose(self, panel: Panel) -> CoilId? {
  claim if result is some(chosen) { is_eligible(self, panel, chosen) }
  claim every coil: CoilId {
    if is_eligible(self, panel, coil) {
      result is some(chosen) and (panel.frost[chosen] else 0) >= (panel.frost[coil] else 0)
    }
  }

  // The operator's hold is never overruled, and the interlock never has to refuse the choice.
  claim if result is some(chosen) {
    not @notes[chosen].is_held and may_start(panel.bank, chosen, panel.readings)
  }

  claim if has_too_few_suppliers(panel.bank, panel.readings) { result is none }

  eligible = coils.filter(coil => @standing(panel, coil) == :eligible)
  eligible.max_by(coil => panel.frost[coil] else 0)
}

// A repaired coil is expected to get gas, so its rests are short again.
pub fn Scheduler.note_repair(edit self, coil: CoilId) { @notes[coil].has_failed = false }

// A melt is over when the metal warms up, as it can't under frost, or when no gas has come.
pub fn is_melt_over(panel: Panel, coil: CoilId) -> Bool {
  is_clear = panel.bank.cycles[coil].stage == :melting and panel.readings[coil].metal >= clear_metal
  is_clear or is_left_without_gas(panel, coil)
}

fn is_left_without_gas(panel: Panel, coil: CoilId) -> Bool {
  cycle = panel.bank.cycles[coil]
  cycle.stage == :melting
    and cycle.minutes >= patience_for_gas
    and panel.readings[coil].flow != :hot_gas
}

// A coil rests after each turn. Otherwise one that can't be cleared would take every turn.
pub fn Scheduler.take_notes(edit self, panel: Panel) {
  claim @threshold == old @threshold
  claim every coil: CoilId { @notes[coil].is_held == old @notes[coil].is_held }

  // While a fan is off, its coil's rest is all still to come. Once it's on, the rest's end is
  // fixed.
  claim every coil: CoilId {
    if panel.bank.cycles[coil].is_fan_on() {
      @notes[coil] == old @notes[coil]
    } else {
      @notes[coil].rests_until == panel.now + 1 + if @notes[coil].has_failed { 180 } else { 60 }
    }
  }

  for coil in 0..coil_count {
    if panel.bank.cycles[coil].stage == :cooling { continue }
    edit notes = @notes[coil]
    if is_left_without_gas(panel, coil) { notes.has_failed = true }
    if panel.readings[coil].flow == :hot_gas { notes.has_failed = false }

    // The rest begins when the fan restarts, which is a minute from now at the soonest.
    rest = if notes.has_failed { rest_after_failure } else { rest_minutes }
    notes.rests_until = panel.now + 1 + rest
  }
}
