// What jammed valves do to defrosts, as the operator sees it. The page opens at 17:22, with A1
// melting and A2 covering for it. In the twin, C2 is melting.
import test_tabs { BrowserTab, css }

import ./browsing {
  has_block, labels_in, open_paused, run_until, said_of, stage_of, starve, twins_tags,
}
import ./rules/alarm { Alarm }

with test_tabs

const cut_short = "Its defrost was cut short because too few coils were cooling."

fn defrost(tab: BrowserTab, name: Str) {
  tab.click("Coil {name}")
  tab.click("Defrost now")
}

test "a defrost that loses every supplier is cut short in both freezers, and says why" {
  tab = open_paused()
  starve(tab, ["A2", "B1", "B2", "C1", "C2"])
  run_until(tab, "17:23")
  expect (stage_of(tab, "A1"), said_of(tab, "A1")) == ("Draining", cut_short)
  expect twins_tags(tab)[5] == "C2 Draining"
  run_until(tab, "17:28")
  expect stage_of(tab, "A1") == "Draining"
  run_until(tab, "17:29")
  expect stage_of(tab, "A1") == "Chilling"
  run_until(tab, "17:31")
  expect (stage_of(tab, "A1"), said_of(tab, "A1")) == ("Chilling", cut_short)
  run_until(tab, "17:32")
  expect stage_of(tab, "A1") == "Cooling"
  expect said_of(tab, "A1") == "Its frost can't be judged until it has been cooling for a while."
  run_until(tab, "17:42")
  expect said_of(tab, "A1") == "It's due, but rests until 18:32."
}

test "a coil that was cut short shows its alarm instead, for as long as it has one" {
  tab = open_paused()
  tab.type("Jam a valve", "Gas valve won't close")
  starve(tab, ["A2", "B1", "B2", "C1"])
  run_until(tab, "17:24")
  expect said_of(tab, "A1") == Alarm.leaking.advice
  tab.type("Jam a valve", "No jam")
  run_until(tab, "17:25")
  expect said_of(tab, "A1") == cut_short
}

test "one supplier is too few, so both defrosts are cut short, but the twin has three" {
  tab = open_paused()
  defrost(tab, "B1")
  starve(tab, ["B2", "C1", "C2"])
  run_until(tab, "17:23")
  for name in ["A1", "B1"] {
    expect (stage_of(tab, name), said_of(tab, name)) == ("Draining", cut_short)
  }

  run_until(tab, "17:27")
  expect twins_tags(tab)[5] == "C2 Melting"
  run_until(tab, "17:28")
  expect twins_tags(tab)[5] == "C2 Draining"
  run_until(tab, "17:31")
  expect (stage_of(tab, "A1"), stage_of(tab, "B1")) == ("Chilling", "Chilling")
  run_until(tab, "17:32")
  expect (stage_of(tab, "A1"), stage_of(tab, "B1")) == ("Cooling", "Cooling")
}

test "two suppliers keep two melts going, slowly" {
  tab = open_paused()
  defrost(tab, "B1")
  starve(tab, ["C1", "C2"])
  run_until(tab, "18:05")
  expect (stage_of(tab, "A1"), stage_of(tab, "B1")) == ("Melting", "Melting")
  run_until(tab, "18:06")
  expect (stage_of(tab, "A1"), stage_of(tab, "B1")) == ("Draining", "Draining")
  expect said_of(tab, "A1") == "It has to drip for 6 more min with the gas off."
}

fn standings_in_bay_a(tab: BrowserTab) -> List<Text> { tab.texts(css(".standing"))[..2] }

fn expect_a2_taken_now(tab: BrowserTab, time: Str) {
  expect tab.texts(css(".turn"))[0].starts_with("At {time} the scheduler took A2")
  expect stage_of(tab, "A2") == "Pumping out"
}

test "a coil stops covering for its partner once that shows a gas leak" {
  set_time_limit(120s)
  tab = open_paused()
  tab.type("Jam a valve", "Gas valve won't close")
  run_until(tab, "17:35")
  expect standings_in_bay_a(tab) == ["Melting", "Covering A1"]
  run_until(tab, "17:36")
  expect standings_in_bay_a(tab) == ["Draining", "Covering A1"]
  run_until(tab, "17:37")
  expect standings_in_bay_a(tab) == ["Gas leak", "Pumping out"]
  expect_a2_taken_now(tab, "17:37")
  run_until(tab, "18:22")
  expect has_block(tab, "A2", "Booked, 07:57 to 08:23")
  for _ in 0..14 { tab.click("+1 hour") }
  expect has_block(tab, "A2", "Defrost, 07:57 to 08:22")
}

test "a coil stops covering for its partner once that shows as starved" {
  tab = open_paused()
  starve(tab, ["A1"])
  run_until(tab, "17:42")
  expect standings_in_bay_a(tab) == ["Chilling", "Covering A1"]
  run_until(tab, "17:43")
  expect standings_in_bay_a(tab) == ["Starved", "Pumping out"]
  expect_a2_taken_now(tab, "17:43")
}

test "once its partner's alarm clears, a coil waits for that fan again" {
  tab = open_paused()
  tab.type("Jam a valve", "Gas valve won't close")
  tab.click("Coil A2")
  tab.click("Hold")
  run_until(tab, "17:40")
  tab.click("Hold")
  expect standings_in_bay_a(tab) == ["Gas leak", "Eligible"]
  tab.click("Coil A1")
  tab.type("Jam a valve", "No jam")
  run_until(tab, "17:41")
  expect standings_in_bay_a(tab) == ["Draining", "Covering A1"]
}

test "a coil doesn't wait for a starved partner whose fan is on" {
  tab = open_paused()
  tab.click("+1 hour")
  starve(tab, ["A1"])
  for _ in 0..14 { tab.click("+1 hour") }
  expect labels_in(tab, "A2", kind: :defrost) == ["Defrost, 07:57 to 08:22"]
}

test "a coil still covers for a partner that got no gas" {
  tab = open_paused()
  tab.type("Jam a valve", "Gas valve won't open")
  run_until(tab, "17:32")
  expect standings_in_bay_a(tab) == ["No gas", "Covering A1"]
  run_until(tab, "17:33")
  expect_a2_taken_now(tab, "17:33")
}
