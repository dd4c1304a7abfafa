// A record of one of the scheduler's choices, from which the page can say why it was made.
import ./layout { CoilId, coils }
import ./scheduler { Panel, Scheduler, Standing }

pub data Candidate { coil: CoilId, frost: Int, standing: Standing }

// `runner_up` would have gone next. `passed_over` had more frost than `taken`, but wasn't eligible.
pub data Turn { minute: Int, taken: Candidate, runner_up: Candidate?, passed_over: Candidate? }

pub fn Turn.new(scheduler: Scheduler, panel: Panel, chosen: CoilId) -> Turn {
  taken = candidate(scheduler, panel, chosen) else panic("the chosen coil has no estimate")
  others =
    coils.filter(coil => coil != chosen).filter_map(coil => candidate(scheduler, panel, coil))
  Turn {
    minute: panel.now,
    taken,
    runner_up: most_frosted(others.filter(other => other.standing == :eligible)),
    passed_over: most_frosted(others.filter(other => other.frost > taken.frost)),
  }
}

fn candidate(scheduler: Scheduler, panel: Panel, coil: CoilId) -> Candidate? {
  Candidate { coil, frost: try panel.frost[coil], standing: scheduler.standing(panel, coil) }
}

fn most_frosted(candidates: [Candidate]) -> Candidate? {
  copy try candidates.max_by(one => one.frost)
}
