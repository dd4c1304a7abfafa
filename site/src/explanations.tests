import ./rules/scheduler { panel_with }
import ./rules/trucks { Truck }

test "a coil that's due says whether it waits for a truck or for gas" {
  var panel = panel_with([60, 0, 50, 0, 0, 0])
  panel.trucks = [Truck { door: 0, arrives: 620, leaves: 650 }]
  for starved in [1, 3, 4, 5] { panel.readings[starved].flow = :still }
  expect explain_standing(Scheduler {}, panel, 0)
    == "It's due, but waits for a truck to come and go, unless it reaches 75 kg."
  expect explain_standing(Scheduler {}, panel, 2)
    == "Too little hot gas: B1 needs 2 other coils cooling, and has 1."
  expect short_standing(Scheduler {}, panel, 2) == "Short of gas"
}

test "a turn says why a more frosted coil was passed over" {
  (standing, reason) = each(
    (Standing.resting, "which was resting"),
    (Standing.truck_due, "which had a truck due"),
    (Standing.partner_defrosting, "which was covering for its partner"),
    (Standing.short_of_gas, "which wasn't eligible"),
  )
  turn = Turn {
    minute: 600,
    taken: Candidate { coil: 3, frost: 50, standing: :eligible },
    runner_up: none,
    passed_over: Candidate { coil: 0, frost: 70, standing },
  }

  expect explain_turn(turn)
    == "At 10:00 the scheduler took B2 (50 kg), the only eligible coil. It passed over A1 (70 kg), {reason}."
}
