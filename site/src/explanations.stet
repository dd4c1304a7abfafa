// What the console says about each coil.
import ./rules/alarm { Alarm }
import ./rules/bank { Balance, Refusal, earns_defrost }
import ./rules/cycle { Stage, chilled_metal, drain_minutes }
import ./rules/layout { CoilId, bay_name, bay_of, coil_name, partner_of }
import ./rules/scheduler { Panel, Scheduler, Standing, urgent_margin }
import ./rules/simulation { Simulation }
import ./rules/turn { Candidate, Turn }
import ./rules/workshop { Workshop }
import ./words { sensed_degrees, time_as_of, time_of_day }

// An isolated coil says so in place of any alarm that it still has.
pub fn shown_alarm(panel: Panel, coil: CoilId) -> Alarm? {
  if panel.bank.cycles[coil].is_isolated() { none } else { panel.alarms[coil] }
}

pub fn stage_label(stage: Stage, workshop: Workshop, coil: CoilId) -> Str {
  if workshop.is_repairing(coil) { return "Under repair" }
  if workshop.queue.has(coil) { "Awaiting repair" } else { stage.label }
}

// What's said of a coil that shows no alarm.
pub fn explain_coil(simulation: Simulation, panel: Panel, coil: CoilId) -> Text {
  match simulation.plant.setbacks[coil] {
    some(:cut_short) => "Its defrost was cut short because too few coils were cooling."
    some(:dropped) => "It was returned without its defrost because too few coils were cooling."
    none => explain_standing(simulation.scheduler, panel, coil)
  }
}

fn explain_standing(scheduler: Scheduler, panel: Panel, coil: CoilId) -> Text {
  door = bay_name(bay_of(coil))
  unless_urgent = "unless it reaches {scheduler.threshold + urgent_margin} kg"
  match scheduler.standing(panel, coil) {
    :isolated | :fan_off => explain_stage(panel, coil)
    :eligible => "It's eligible. The most frosted eligible coil goes next."
    :held => "You're holding it, so the scheduler passes it over."
    :unmeasured => "Its frost can't be judged until it has been cooling for a while."
    :not_due => "It isn't due a defrost until it has {scheduler.threshold} kg of frost."
    :resting => "It's due, but rests until {time_of_day(scheduler.notes[coil].rests_until)}."
    :door_open => "It's due, but waits for door {door} to shut, {unless_urgent}."
    :truck_due => "It's due, but waits for a truck to come and go, {unless_urgent}."
    :covering_for_partner =>
      "It's due, but covers for {coil_name(partner_of(coil))}, {unless_urgent}."
    :short_of_gas => explain_refusal(:short_of_gas, panel, coil)
  }
}

fn explain_stage(panel: Panel, coil: CoilId) -> Text {
  cycle = panel.bank.cycles[coil]
  match cycle.stage {
    :cooling => "Its fan is on."
    :pumping_out => "Its fan is off, and its refrigerant is boiling away to make room for hot gas."
    :melting => "It's calling for hot gas. The metal can't pass 0 °C until the frost has gone."
    :draining => "It has to drip for {drain_minutes - cycle.minutes} more min with the gas off."
    :chilling => "Its fan waits until it's refrigerated to {sensed_degrees(chilled_metal)}, so that it sprays no water."
    :isolated => explain_isolation(panel, coil)
  }
}

fn explain_isolation(panel: Panel, coil: CoilId) -> Text {
  ends = panel.workshop.repair_ends(coil)
    else return "Its hand valves are shut and its fan is off, until you return it or have it repaired."

  sequel = if earns_defrost(panel.alarms[coil]) {
    " A defrost will follow, if enough other coils are cooling to supply it."
  } else {
    ""
  }

  if panel.workshop.is_repairing(coil) {
    "Its repair will end at {time_of_day(ends)}.{sequel} It can't be returned while it's being worked on."
  } else {
    "Its repair is waiting its turn, and will end at {time_of_day(ends)}.{sequel} Returning it withdraws the repair."
  }
}

pub fn explain_refusal(refusal: Refusal, panel: Panel, coil: CoilId) -> Text {
  supply = panel.bank.supply_for(coil, panel.readings)
  match refusal {
    :isolated => "{coil_name(coil)} is isolated, so nothing can defrost it."
    :already_defrosting => "{coil_name(coil)} is already defrosting."
    :fan_off => "{coil_name(coil)} can't start a defrost until its fan restarts."
    :short_of_gas => "Too little hot gas: {coil_name(coil)} needs {supply.needed} other coils cooling, and has {supply.cooling}."
  }
}

pub fn explain_balance(balance: Balance) -> Text {
  counts = "{balance.supplying} cooling, {balance.drawing} drawing gas."
  if balance.supplying < balance.needed() { return "{counts} That's too few to supply it in full." }
  if balance.spare() == 0 { return "{counts} None can be spared for a defrost." }
  "{counts} {balance.spare().with_noun("coil", "coils")} can be spared for a defrost."
}

pub fn short_standing(scheduler: Scheduler, panel: Panel, coil: CoilId) -> Text {
  match scheduler.standing(panel, coil) {
    :isolated | :fan_off => stage_label(panel.bank.cycles[coil].stage, panel.workshop, coil)
    :eligible => "Eligible"
    :held => "Held by you"
    :unmeasured => "No estimate"
    :not_due => "Not due"
    :resting => "Resting"
    :door_open => "Door is open"
    :truck_due => "Truck is due"
    :covering_for_partner => "Covering {coil_name(partner_of(coil))}"
    :short_of_gas => "Short of gas"
  }
}

pub fn explain_turn(turn: Turn, now: Int) -> Text {
  rivals = if turn.runner_up is some(next) {
    "ahead of {with_frost(next)}"
  } else {
    "the only eligible coil"
  }

  taken = "At {time_as_of(turn.minute, now)} the scheduler took {with_frost(turn.taken)}, {rivals}."
  waiting = turn.passed_over else return taken
  "{taken} It passed over {with_frost(waiting)}, {reason_to_wait(waiting.standing)}."
}

fn with_frost(candidate: Candidate) -> Text { "{coil_name(candidate.coil)} ({candidate.frost} kg)" }

table reason_to_wait(standing: Standing) -> Str {
  :held                 => "which you were holding"
  :resting              => "which was resting"
  :door_open            => "whose door was open"
  :truck_due            => "which had a truck due"
  :covering_for_partner => "which was covering for its partner"
  else                  => "which wasn't eligible"
}
