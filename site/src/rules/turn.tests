import ./situations { on_day, panel_with }

test "a turn names the next in line, and the most frosted coil that had to wait" {
  var panel = panel_with([60, 70, 40, 50, 45, none])
  panel.open_doors[0] = true
  expect Turn(Scheduler {}, panel, 3) == Turn {
    minute: on_day(1, "10:00"),
    taken: Candidate { coil: 3, frost: 50, standing: :eligible },
    runner_up: Candidate { coil: 4, frost: 45, standing: :eligible },
    passed_over: Candidate { coil: 1, frost: 70, standing: :door_open },
  }
}

test "a coil that's tied wasn't passed over, and one that isn't due isn't next" {
  var panel = panel_with([50, 0, 50, 34, 0, 0])
  panel.open_doors[0] = true
  turn = Turn(Scheduler {}, panel, 2)
  expect turn.runner_up is none and turn.passed_over is none
}
