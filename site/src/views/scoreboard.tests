import test_tabs { BrowserTab, css }

import ../browsing { coil_names, flip_isolate, hold_every_coil, open_paused, score, score_rows }
import ../rules/plant { Plant }
import ../rules/situations { on_day, untouched_until }

with test_tabs

fn kilowatt_hours(day: [Plant]) -> F64 {
  (first, last) = (day[0].meters, day[1440].meters)
  last.compressor + last.fans + last.gas - first.compressor - first.fans - first.gas
}

// Works out a column from the plant's state at every minute, without the history.
fn column_for(day: [Plant]) -> List<Text> {
  frost = day.flat_map(plant => plant.warehouse.coils.map(coil => coil.frost))
  [
    "{kilowatt_hours(day).to_fixed(0)} kWh",
    degrees(day.map(plant => plant.warehouse.air.max() else 0.0).max() else 0.0),
    degrees(day.map(plant => plant.warehouse.stock.max() else 0.0).max() else 0.0),
    "{day[1..].count(plant => plant.warehouse.air.any(air => air > -18.0))} min",
    "{day[1440].defrosts.count(defrost => defrost.started > on_day(1, "17:22"))}",
    "{(frost.max() else 0.0).to_fixed(0)} kg",
  ]
}

test "every figure agrees with a minute by minute count" {
  var simulation = untouched_until(on_day(1, "17:22"))
  var ours = List<Plant>(), theirs = List<Plant>()
  for _ in 0..=1440 {
    ours.push(simulation.plant)
    theirs.push(simulation.twin)
    simulation.advance(1)
  }

  tab = open_paused()
  expect score_rows(tab).map(row => row[1]) == column_for(ours)
  expect score_rows(tab).map(row => row[2]) == column_for(theirs)
  saved = (kilowatt_hours(theirs) - kilowatt_hours(ours)) * 100.0 / kilowatt_hours(theirs)
  expect tab.texts(css(".verdict"))[0].starts_with("{saved.to_fixed(1)}% less electricity")
}

test "the fresh page's scoreboard is for the day that ends at 17:22" {
  tab = open_paused()
  expect score(tab, "Electricity") == ["1174 kWh", "1269 kWh"]
  expect tab.texts(css(".verdict"))[0].starts_with("7.5% less electricity")
}

test "the warmest stock is still shown after the stock has cooled again" {
  tab = open_paused()
  for _ in 0..2 {
    for door in ["A", "B", "C"] { tab.click("Prop door {door}") }
    tab.click("+1 day")
  }

  expect score(tab, "Warmest stock") == ["−20.0 °C", "−19.9 °C"]
}

test "a saving that's made by letting the freezer warm up says so" {
  tab = open_paused()
  expect tab.count(css(".verdict.warmer")) == 0
  hold_every_coil(tab)
  tab.click("+1 day")
  tab.click("+1 day")
  minutes = score(tab, "Air above −18 °C").filter_map(cell => cell.strip_suffix(" min")?.to_int())
  expect minutes[0] > minutes[1]
  expect tab.texts(css(".verdict.warmer"))[0].ends_with(
    "less electricity than the twin, with the air too warm for {minutes[0] - minutes[1]} min longer"
  )
}

// Neither warehouse can keep its air cold in this.
fn open_with_every_door_propped() -> BrowserTab {
  tab = open_paused()
  tab.click("Muggy")
  for door in ["A", "B", "C"] { tab.click("Prop door {door}") }
  tab
}

test "when both freezers are too warm all day, a saving that warms the stock says so" {
  tab = open_with_every_door_propped()
  hold_every_coil(tab)
  for _ in 0..3 { tab.click("+1 day") }
  expect score(tab, "Warmest stock") == ["−8.3 °C", "−16.4 °C"]
  expect score(tab, "Air above −18 °C") == ["1440 min", "1440 min"]
  expect tab.texts(css(".verdict.warmer"))
    == ["70.2% less electricity than the twin, with warmer stock"]
}

test "timers that save by letting their freezer warm up aren't shown as winning" {
  tab = open_with_every_door_propped()
  tab.type(css("#timer-hours"), "24")
  tab.click("+1 day")
  expect score(tab, "Air above −18 °C") == ["909 min", "1297 min"]
  expect tab.texts(css(".verdict.warmer"))
    == ["87.6% more electricity than the twin, which had the air too warm for 388 min longer"]
  expect tab.count(css(".verdict.losing")) == 0
}

test "a day with every coil isolated has no percentage" {
  tab = open_paused()
  flip_isolate(tab, coil_names)
  for (skip, ours, twins) in [("+1 day", 1430, 1439), ("+1 hour", 1440, 1440)] {
    tab.click(skip)
    expect score(tab, "Electricity") == ["0 kWh", "0 kWh"]
    expect score(tab, "Air above −18 °C") == ["{ours} min", "{twins} min"]
    expect tab.texts(css(".verdict"))
      == ["The twin used no electricity, so there's no saving to work out."]
  }

  flip_isolate(tab, ["A1"])
  tab.click("+1 hour")
  expect tab.texts(css(".verdict"))[0].contains("% ")
}
