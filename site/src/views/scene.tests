import test_tabs { css }

import ../browsing { open_paused, run_for, starve }
import ../rules/situations { at_opening, on_day, untouched_until }

with test_tabs

test "the picture shows the defrost and the truck that the page opens on" {
  tab = open_paused()
  expect tab.texts(css(".tag"))[0] == "A1 Melting"
  expect tab.count(css("#bay-0 .heated")) == 1 and tab.count(css(".heated.blowing")) == 0
  expect tab.count(css(".lending.blowing")) == 5
  expect tab.count(css(".door.open")) == 1 and tab.count(css("#bay-2 .door.open .trailer")) == 1
  expect tab.texts(css(".bay .note"))
    == ["Next truck at 19:02", "Next truck at 19:06", "Unloading until 17:35"]
  run_for(tab, 16)
  expect tab.count(css(".door.open")) == 0 and tab.count(css(".lending")) == 0
  expect tab.texts(css(".tag"))[0] == "A1 Draining" and tab.count(css(".blowing")) == 5
}

test "each bay shows its own air, its real frost and the console's estimate" {
  (tab, expected) = (open_paused(), at_opening())
  expect tab.texts(css(".air")) == expected.plant.warehouse.air.map(degrees)
  for coil in 1..6 {
    expect tab.texts(css(".tag"))[coil]
      == "{coil_name(coil)} {expected.gauges[coil].frost() else -1} kg"
    place = if coil % 2 == 0 { ".gas-line" } else { ".cooler" }
    drawn = tab.attribute(css("#bay-{coil / 2} {place} + .cooler .frost rect"), "opacity")
    expect (drawn?.to_float() else -1.0).is_near(
      expected.plant.warehouse.coils[coil].frost / 100.0,
      0.006,
    )
  }
}

test "a propped door stays open and frosts its coil, until it's let go" {
  tab = open_paused()
  tab.click("Prop door B")
  tab.click("+1 hour")
  expect tab.count(css("#bay-1 .door.open")) == 1 and tab.count(css("#bay-1 .trailer")) == 0
  frost = tab.texts(css(".tag"))[2].split(' ').list()[1].to_int() else 0
  expect frost > (untouched_until(on_day(2, "18:22")).gauges[2].frost() else 99) + 8
  tab.click("Prop door B")
  expect tab.count(css("#bay-1 .door.open")) == 0
}

test "a bay that's too warm turns red, and the others don't" {
  tab = open_paused()
  expect tab.count(css(".air.warm")) == 0
  starve(tab, ["C1", "C2"])
  tab.click("+1 hour")
  air = tab.texts(css(".air"))
    .map(label => label.replace("−", "-").replace(" °C", "").to_float() else 0.0)
  expect air[0] < -18.0 and air[1] < -18.0 and air[2] > -18.0
  expect tab.count(css(".air.warm")) == 1 and tab.count(css("#bay-2 .air.warm")) == 1
  for bay in 0..3 {
    tint = tab.attribute(css("#bay-{bay} .warmth"), "opacity")?.to_float() else -1.0
    expect tint.is_near(max(air[bay] + 21.0, 0.0) * 0.045, 0.01)
  }
}

test "trucks that are called in come one after the other" {
  tab = open_paused()
  tab.click("Call truck to door B")
  tab.click("Call truck to door B")
  expect tab.is_visible("A truck will reach door B at 17:37.")

  // The 19:06 truck leaves no room for a second before it.
  expect tab.is_visible("A truck will reach door B at 19:41.")
  run_for(tab, 15)
  expect tab.texts(css("#bay-1 .note")) == ["Unloading until 18:22"]
}

test "the twin has its own defrosts and air, and shares a jam but not an override" {
  tab = open_paused()
  tab.click("Coil B1")
  tab.click("Defrost now")
  tab.type("Jam a valve", "Gas valve won't open")
  tab.click("Twin on timers")
  expect tab.texts(css(".tag"))
    == ["A1 Cooling", "A2 Cooling", "B1 Cooling", "B2 Cooling", "C1 Cooling", "C2 Melting"]
  expect tab.texts(css(".air")) == at_opening().twin.warehouse.air.map(degrees)
  expect tab.count(css("#bay-1 .jammed")) == 1
}

test "the hot gas balance follows defrosts and jams, in whichever freezer is shown" {
  tab = open_paused()
  expect tab.is_visible("Hot gas: 5 cooling, 1 drawing gas. 1 coil can be spared for a defrost.")
  tab.click("Coil B1")
  tab.click("Defrost now")
  expect tab.is_visible("Hot gas: 4 cooling, 2 drawing gas. None can be spared for a defrost.")
  tab.click("Coil C1")
  tab.type("Jam a valve", "Refrigerant valve shut")
  expect tab.is_visible("Hot gas: 3 cooling, 2 drawing gas. That's too few to supply it in full.")
  tab.click("Twin on timers")
  expect tab.is_visible("Hot gas: 4 cooling, 1 drawing gas. None can be spared for a defrost.")
}
