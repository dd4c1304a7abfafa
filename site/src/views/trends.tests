import test_tabs { BrowserTab, css }

import ../browsing { open_paused, style_of }
import ../rules/situations { on_day, untouched_until }

with test_tabs

// Reads a line's last value off the drawing, by the labels on the chart's own axis.
fn drawn_value(tab: BrowserTab, chart: Str, pen: Str) -> F64 {
  levels = tab.texts(css("#{chart} .level")).filter_map(label => label.replace("−", "-").to_float())
  path = tab.attribute(css("#{chart} path.{pen}"), "d") else ""
  y = path.replace(" H1000", "").cut_last(' ').1?.to_float() else panic("no line")
  (low, high) = (levels[0], levels[levels.size - 1])
  high - (high - low) * y / 1000.0
}

test "each line ends at its own plant's latest value" {
  tab = open_paused()
  (before, latest) = (untouched_until(on_day(2, "17:15")), untouched_until(on_day(2, "17:20")))
  power = (latest.plant.meters.energy() - before.plant.meters.energy()) * 12.0
  twin_power = (latest.twin.meters.energy() - before.twin.meters.energy()) * 12.0
  expect drawn_value(tab, "power-chart", "pen-console").is_near(power, 0.1)
  expect drawn_value(tab, "power-chart", "pen-timers").is_near(twin_power, 0.1)
  expect tab.texts(css("#power-chart li"))
    == ["17:20", "Console {power.to_fixed(1)}", "Timers {twin_power.to_fixed(1)}"]

  // The timers have been defrosting C2 since 17:00, so their air is still warming.
  expect drawn_value(tab, "air-chart", "pen-timers").is_near(latest.twin.warehouse.air[2], 0.02)
  expect drawn_value(tab, "air-chart", "mark").is_near(-18.0, 0.02)
}

test "the frost chart follows the selected coil" {
  (tab, latest) = (open_paused(), untouched_until(on_day(2, "17:20")))
  tab.click("Coil B2")
  expect drawn_value(tab, "frost-chart", "pen-actual")
    .is_near(latest.plant.warehouse.coils[3].frost, 0.1)
  expect drawn_value(tab, "frost-chart", "pen-console")
    .is_near(F64(latest.gauges[3].frost() else -1), 0.1)
}

test "the frost chart's dashed line follows the threshold" {
  tab = open_paused()
  tab.type(css("#threshold"), "70")
  expect drawn_value(tab, "frost-chart", "mark").is_near(70.0, 0.1)
}

test "the times under a chart are where they belong" {
  tab = open_paused()
  expect tab.texts(css("#air-chart .time")) == ["18:00", "00:00", "06:00", "12:00"]

  // The chart runs from 17:25 to 17:20, so midnight is 395 minutes into its 1,435.
  expect style_of(tab, "#air-chart .level + .time + .time").contains("left: 27.5%")
}

test "pointing at a chart reads off an earlier time" {
  set_time_limit(120s)
  tab = open_paused()
  tab.point_at(css("#air-chart .plot"), 0, 20)
  expect tab.texts(css("#air-chart li"))[0] == "17:25"
  tab.hover(css("h1"))
  expect tab.texts(css("#air-chart li"))[0] == "17:20"
}

test "the keyboard can read off an earlier time, as the pointer can" {
  tab = open_paused()
  tab.focus("Jam a valve")
  tab.press("tab")
  tab.press("left")
  expect tab.texts(css("#frost-chart li"))[0] == "17:15"
  tab.press("pageup")
  expect tab.texts(css("#frost-chart li"))[0] == "16:15"
  tab.press("tab")
  expect tab.texts(css("#frost-chart li"))[0] == "17:20"
}

test "the keys move through a chart by five minutes or an hour, and stop at its ends" {
  tab = open_paused()
  tab.focus(css("#power-chart .plot"))
  for key in ["home", "left", "right"] { tab.press(key) }
  expect tab.texts(css("#power-chart li")) == ["17:30", "Console 43.5", "Timers 49.3"]
  tab.press("pagedown")
  expect tab.texts(css("#power-chart li")) == ["18:30", "Console 46.6", "Timers 56.9"]
  tab.press("end")
  expect tab.texts(css("#power-chart li")) == ["17:20", "Console 59.6", "Timers 67.6"]
}
