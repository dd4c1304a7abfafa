// The keyboard shortcuts.
import widgets/shortcuts { Command }

import ./rules/layout { coil_count }
import ./session

pub type Action =
  | toggle_running
  | skip_hour
  | next_coil
  | defrost
  | end_early
  | toggle_isolated
  | repair
  | explain

pub live commands: List<Command<Action>> = [
  Command { id: Action.toggle_running, label: "Pause or run", keys: "p" },
  Command { id: Action.skip_hour, label: "Skip an hour", keys: "h" },
  Command { id: Action.next_coil, label: "Pick the next coil", keys: "n" },
  Command { id: Action.defrost, label: "Defrost it now", keys: "d" },
  Command { id: Action.end_early, label: "End its defrost early", keys: "e" },
  Command { id: Action.toggle_isolated, label: "Isolate it, or return it", keys: "i" },
  Command { id: Action.repair, label: "Order its repair", keys: "r" },
  Command { id: Action.explain, label: "Show this guide", keys: "?" },
]

pub fn run(chosen: Action) {
  match chosen {
    :toggle_running => session.toggle_running()
    :skip_hour => session.skip_ahead(60)
    :next_coil => session.select((session.selected + 1) % coil_count)
    :defrost => session.start_defrost(session.selected)
    :end_early => session.end_melt(session.selected)
    :toggle_isolated =>
      session.set_isolated(session.selected, not session.simulation.is_isolated(session.selected))
    :repair => session.order_repair(session.selected)
    :explain => session.show_guide(true)
  }
}
