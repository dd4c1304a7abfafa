import random

import ./rules/layout { coil_count, coils }
import ./rules/mischief { make_mischief, mending_step, no_gas_step }
import ./rules/situations { on_day, panel_with }
import ./rules/trucks { Truck }

test "a coil that's due says whether it waits for a truck or for gas" {
  var panel = panel_with([60, 0, 50, 0, 0, 0])
  panel.trucks = [Truck { door: 0, arrives: on_day(1, "10:20"), leaves: on_day(1, "10:50") }]
  for starved in [1, 3, 4, 5] { panel.readings[starved].flow = :still }
  expect explain_standing(Scheduler {}, panel, 0)
    == "It's due, but waits for a truck to come and go, unless it reaches 75 kg."
  expect explain_standing(Scheduler {}, panel, 2)
    == "Too little hot gas: B1 needs 2 other coils cooling, and has 1."
  expect short_standing(Scheduler {}, panel, 2) == "Short of gas"
}

test "a turn says why a more frosted coil was passed over" {
  (standing, reason) = each(
    (Standing.resting, "which was resting"),
    (Standing.truck_due, "which had a truck due"),
    (Standing.covering_for_partner, "which was covering for its partner"),
    (Standing.short_of_gas, "which wasn't eligible"),
  )
  turn = Turn {
    minute: on_day(1, "10:00"),
    taken: Candidate { coil: 3, frost: 50, standing: :eligible },
    runner_up: none,
    passed_over: Candidate { coil: 0, frost: 70, standing },
  }

  expect explain_turn(turn, on_day(1, "10:00"))
    == "At 10:00 the scheduler took B2 (50 kg), the only eligible coil. It passed over A1 (70 kg), {reason}."
}

// What last befell a coil, as worked out from its stages and its alarm.
type Story = defrosted | returned | denied_its_defrost

fn check_words(simulation: Simulation, coil: CoilId, story: Story) {
  panel = simulation.panel()
  said = explain_coil(simulation, panel, coil)
  expect said.contains("returned without its defrost") == (story == :denied_its_defrost)
  if story == :defrosted { return }
  refusal = panel.bank.refusal(coil, panel.readings).map(why => explain_refusal(why, panel, coil))
  for words in [said, short_standing(simulation.scheduler, panel, coil), refusal else ""] {
    for untruth in ["defrosting", "had a turn", "cut short"] { expect not words.contains(untruth) }
  }
}

// Returns how many coils have just been denied a defrost.
fn follow(edit stories: [Story; coil_count], before: Panel, after: Simulation) -> Int {
  var denials = 0
  for coil in coils {
    (was, stage) = (before.bank.cycles[coil].stage, after.plant.bank.cycles[coil].stage)
    is_owed = before.workshop.is_repairing(coil) and before.alarms[coil] == Alarm.no_gas
    if stage == :pumping_out {
      stories[coil] = :defrosted
    } else if was == :isolated and stage == :draining and is_owed {
      stories[coil] = :denied_its_defrost
      denials += 1
    } else if stage == :isolated or (stage == :cooling and stories[coil] == :denied_its_defrost) {
      stories[coil] = :returned
    }

    check_words(after, coil, stories[coil])
  }

  denials
}

test "in a busy week, no returned coil passes for defrosted, and each dropped defrost is told" {
  set_time_limit(120s)
  var rng = random.new(each(1..=2)), simulation = Simulation()
  var stories = [Story.defrosted; coil_count], denials = 0
  while simulation.now < 7 * 24 * 60 {
    step = if rng.below(3) == 0 {
      mending_step(edit rng)
    } else {
      no_gas_step(edit rng, simulation)
    }

    var before = simulation.panel()
    minutes = make_mischief(edit simulation, step)
    denials += follow(edit stories, before, simulation)
    for _ in 0..minutes {
      before = simulation.panel()
      simulation.advance(1)
      denials += follow(edit stories, before, simulation)
    }
  }

  expect denials > 2
}
