// Every helper that the page tests share. The first ones open the page, the next ones work it, and
// the last ones read it.
import test_tabs { BrowserTab, css, open_tab, wait }

import ./views/timeline { Kind }

pub const coil_names: [Str; 6] = ["A1", "A2", "B1", "B2", "C1", "C2"]

// The page opens at 17:22 on day 2.
pub fn open_paused() -> BrowserTab {
  tab = open_tab("/")
  tab.click("Pause")
  tab
}

// It's then 18:22.
pub fn open_with_a1_leaking() -> BrowserTab {
  tab = open_paused()
  tab.type("Jam a valve", "Gas valve won't close")
  tab.click("+1 hour")
  expect tab.texts(css(".tag"))[0] == "A1 Gas leak"
  tab
}

// It's then 18:22.
pub fn open_with_a1_denied_gas() -> BrowserTab {
  tab = open_paused()
  tab.type("Jam a valve", "Gas valve won't open")
  tab.click("+1 hour")
  expect tab.texts(css(".tag"))[0] == "A1 No gas"
  tab
}

// It's then 20:22. A1's repair has just ended, while B1 is isolated and another coil has the gas.
pub fn open_with_a1s_defrost_dropped() -> BrowserTab {
  tab = open_paused()
  tab.click("Muggy")
  for name in ["A1", "B1"] {
    tab.click("Coil {name}")
    tab.type("Jam a valve", "Gas valve won't open")
  }

  tab.click("+1 hour")
  for name in ["A1", "B1"] {
    tab.click("Coil {name}")
    isolate_and_repair(tab)
  }

  for _ in 0..2 { tab.click("+1 hour") }
  tab
}

// Runs a paused page for some simulated minutes, at its first speed.
pub fn run_for(tab: BrowserTab, minutes: Int) {
  tab.click("Run")
  wait(500ms * minutes + 100ms)
  tab.click("Pause")
}

pub fn run_until(tab: BrowserTab, time: Str) {
  while not tab.texts(css(".clock"))[0].ends_with(time) { run_for(tab, 1) }
}

pub fn hold_every_coil(tab: BrowserTab) {
  for name in coil_names {
    tab.click("Coil {name}")
    tab.click("Hold")
  }
}

pub fn starve(tab: BrowserTab, names: [Str]) {
  for name in names {
    tab.click("Coil {name}")
    tab.type("Jam a valve", "Refrigerant valve shut")
  }
}

pub fn flip_isolate(tab: BrowserTab, names: [Str]) {
  for name in names {
    tab.click("Coil {name}")
    tab.click("Isolate")
  }
}

pub fn isolate_and_repair(tab: BrowserTab) {
  tab.click("Isolate")
  tab.click("Repair")
}

pub fn stage_of(tab: BrowserTab, name: Str) -> Text {
  tab.click("Coil {name}")
  tab.texts(css("[aria-current=step]"))[0]
}

pub fn said_of(tab: BrowserTab, name: Str) -> Text {
  tab.click("Coil {name}")
  tab.texts(css(".why"))[0]
}

pub fn style_of(tab: BrowserTab, selector: Str) -> Text {
  tab.attribute(css(selector), "style") else panic("it has no style")
}

// The opacity of the frost that's drawn on A1, which is 1 at 100 kg.
pub fn a1s_frost(tab: BrowserTab) -> Text? {
  tab.attribute(css("#bay-0 .gas-line + .cooler .frost rect"), "opacity")
}

pub fn twins_tags(tab: BrowserTab) -> List<Text> {
  tab.click("Twin on timers")
  tags = tab.texts(css(".tag"))
  tab.click("Console's freezer")
  tags
}

// The timeline's rows, from the top.
pub const row_names: [Str; 9] = ["Door A", "A1", "A2", "Door B", "B1", "B2", "Door C", "C1", "C2"]

// The selector of a row. The axis comes before the first.
pub fn lane_of(row: Str) -> Text {
  ".lane:nth-child({2 + (row_names.find(row) else panic("there's no such row"))})"
}

// The labels of a row's blocks, or of those of one kind, from left to right.
pub fn labels_in(tab: BrowserTab, row: Str, kind: Kind? = none) -> List<Text> {
  class = if kind is some(wanted) { "kind-{wanted.name}" } else { "block" }
  var labels = List<Text>()
  for position in 1..=tab.count(css("{lane_of(row)} .track > *")) {
    block = css("{lane_of(row)} .track > .{class}:nth-child({position})")
    if tab.count(block) == 0 { continue }
    labels.push(tab.attribute(block, "aria-label") else panic("it has no label"))
  }

  labels
}

// Says that just one block in the row has this whole label.
pub fn has_block(tab: BrowserTab, row: Str, label: Str) -> Bool {
  labels_in(tab, row).count(other => other == label) == 1
}

// Gives "17:44" for a label such as "Booked, 17:44 to 18:10".
pub fn start_time(label: Str) -> Text {
  label[(label.find(':') else panic("it has no time")) - 2..][..5]
}

pub fn start_times(tab: BrowserTab, row: Str, kind: Kind) -> List<Text> {
  labels_in(tab, row, kind: kind).map(label => start_time(label))
}

// Each of the scoreboard's rows has a measure, the console's figure and the timers'.
pub fn score_rows(tab: BrowserTab) -> List<List<Text>> {
  tab.texts(css("#scoreboard td")).chunks(3).map(cells => copy cells)
}

pub fn score(tab: BrowserTab, measure: Str) -> List<Text> {
  row = score_rows(tab).first_where(row => row[0] == measure) else panic("there's no such measure")
  row[1..]
}
