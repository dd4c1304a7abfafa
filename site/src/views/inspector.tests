import test_tabs { BrowserTab, css }

import ../browsing { open_paused, run_for, run_until, said_of, score }
import ../rules/alarm { Alarm }
import ../rules/situations { at_opening }
import ../words { degrees }

with test_tabs

fn stage_and_fan(tab: BrowserTab) -> List<Text> { tab.texts(css("[aria-current=step], #fan")) }

test "picking a coil shows its readings, and what's inferred from them" {
  (tab, expected) = (open_paused(), at_opening())
  tab.click("Coil B1")
  (warehouse, gauge) = (expected.plant.warehouse, expected.gauges[2])
  expect tab.texts(css(".figures dd")) == [
    degrees(warehouse.air[1]),
    degrees(warehouse.coils[2].metal),
    "On",
    "{(F64(warehouse.readings()[2].watts) / 1000.0).to_fixed(1)} kW",
    "{((gauge.performance() else 0.0) * 100.0).to_fixed(0)}%",
    "{gauge.frost() else -1} kg",
  ]
  expect tab.is_visible("It isn't due a defrost until it has 35 kg of frost.")
  tab.click("Coil A2")
  expect tab.is_visible("It's due, but covers for A1, unless it reaches 75 kg.")
}

test "the operator can start a second defrost, but is refused a third" {
  tab = open_paused()
  tab.click("Coil B1")
  expect tab.is_disabled("End early")
  tab.click("Defrost now")
  expect stage_and_fan(tab) == ["Pumping out", "Off"] and tab.is_disabled("Defrost now")
  tab.click("Coil C1")
  tab.click("Defrost now")
  expect tab.is_visible("Too little hot gas: C1 needs 6 other coils cooling, and has 3.")
  expect stage_and_fan(tab) == ["Cooling", "On"]
}

test "ending a defrost early doesn't skip the draining or the chilling" {
  tab = open_paused()
  tab.click("End early")
  run_for(tab, 5)
  expect stage_and_fan(tab) == ["Draining", "Off"]
  expect tab.is_visible("It has to drip for 1 more min with the gas off.")
  run_for(tab, 3)
  expect stage_and_fan(tab) == ["Chilling", "Off"]
  run_for(tab, 1)
  expect stage_and_fan(tab) == ["Cooling", "On"]
}

test "a held coil misses its turn, and takes it once it's released" {
  tab = open_paused()
  tab.click("Coil A2")
  tab.click("Hold")
  run_for(tab, 30)
  expect stage_and_fan(tab) == ["Cooling", "On"]
  tab.click("Coil B1")
  expect not tab.is_checked("Hold")
  tab.click("Coil A2")
  tab.click("Hold")
  run_for(tab, 1)
  expect stage_and_fan(tab) == ["Pumping out", "Off"]
}

test "a gas valve that won't close keeps the fan off until it's freed" {
  tab = open_paused()
  tab.type("Jam a valve", "Gas valve won't close")
  tab.click("+1 hour")
  expect stage_and_fan(tab) == ["Draining", "Off"] and tab.is_visible(Alarm.leaking.advice)
  expect tab.texts(css(".alarmed .tag")) == ["A1 Gas leak"]
  tab.type("Jam a valve", "No jam")
  run_for(tab, 12)
  expect stage_and_fan(tab) == ["Cooling", "On"] and tab.count(css(".alarmed")) == 0
}

test "a gas valve that won't open is found out by a defrost" {
  tab = open_paused()
  tab.click("Coil A2")
  tab.type("Jam a valve", "Gas valve won't open")
  run_for(tab, 2)
  expect tab.count(css(".alarmed")) == 0
  tab.click("+1 hour")
  expect tab.texts(css(".alarmed .tag")) == ["A2 No gas"]
  tab.click("Coil B1")
  expect tab.value("Jam a valve") == "free"
}

test "a coil whose defrost was ended early rests for an hour before it's taken again" {
  tab = open_paused()
  tab.click("End early")

  // Its fan restarts at 17:31, after six minutes of draining and three of chilling.
  run_for(tab, 25)
  expect tab.is_visible("It's due, but rests until 18:31.")
}

test "a starved coil isn't taken for a frosted one, and supplies no gas" {
  tab = open_paused()
  tab.click("Coil C1")
  tab.type("Jam a valve", "Refrigerant valve shut")
  tab.click("Coil B1")
  tab.click("Defrost now")
  expect tab.is_visible("Too little hot gas: B1 needs 4 other coils cooling, and has 3.")
  tab.click("+1 hour")
  expect tab.texts(css(".alarmed .tag")) == ["C1 Starved"]
}

test "a hold is given as the reason ahead of any other, and touches no other coil" {
  tab = open_paused()
  for name in ["C2", "A2"] {
    tab.click("Coil {name}")
    tab.click("Hold")
  }

  expect tab.texts(css(".standing"))
    == ["Melting", "Held by you", "Not due", "Not due", "Not due", "Held by you"]
  expect said_of(tab, "A2") == "You're holding it, so the scheduler passes it over."
  expect said_of(tab, "A1")
    == "It's calling for hot gas. The metal can't pass 0 °C until the frost has gone."
}

test "a coil that's due says that it's eligible, or that it waits for its door" {
  tab = open_paused()
  tab.type(css("#threshold"), "15")
  expect said_of(tab, "C2") == "It's due, but waits for door C to shut, unless it reaches 55 kg."
  expect said_of(tab, "B1") == "It's eligible. The most frosted eligible coil goes next."
}

fn fan_cooling_and_estimate(tab: BrowserTab) -> List<Text> {
  figures = tab.texts(css(".figures dd"))
  [figures[2], figures[3], figures[5]]
}

test "a defrost that's started while paused reaches the figures as the next minute ends" {
  tab = open_paused()
  tab.click("Coil B1")
  tab.click("Defrost now")
  expect fan_cooling_and_estimate(tab) == ["Off", "12.0 kW", "29 kg"]
  expect score(tab, "Defrosts") == ["12", "24"]
  run_until(tab, "17:23")
  expect fan_cooling_and_estimate(tab) == ["Off", "0.0 kW", "–"]
  expect score(tab, "Defrosts") == ["13", "24"]
}
