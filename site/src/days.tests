// The scheduler's line and a called truck's notice give the day, whenever it isn't the clock's.
import random
import test_tabs { css, wait }

import ./browsing { hold_every_coil, open_paused }
import ./rules/layout { coils }
import ./rules/situations { at_opening }

with test_tabs

test "the scheduler's line and a truck's notice give their day once it isn't today" {
  tab = open_paused()
  hold_every_coil(tab)
  for _ in 0..6 { tab.click("+1 hour") }
  expect tab.texts(css(".turn")) == ["At 17:18 the scheduler took A1 (39 kg), ahead of A2 (39 kg)."]
  for _ in 0..2 { tab.click("Call truck to door A") }
  expect tab.is_visible("A truck will reach door A at 23:37.")
  expect tab.is_visible("A truck will reach door A at 00:22 on day 3.")
  tab.click("+1 hour")
  expect tab.texts(css(".turn"))
    == ["At 17:18 on day 2 the scheduler took A1 (39 kg), ahead of A2 (39 kg)."]
}

// Reads "17:18" or "17:18 on day 2" as an operator would, for whom a bare time is today's.
fn minute_meant(when: Str, now: Int) -> Int? {
  (time, named_day) = when.cut_text(" on day ")
  today = now / 1440 + 1
  day = if named_day is some(number) { try number.to_int() } else { today }
  expect (named_day is none) == (day == today)
  (day - 1) * 1440 + (try time[..2].to_int()) * 60 + try time[3..].to_int()
}

fn between(text: Str, before: Str, after: Str) -> Text {
  (text.cut_text(before).1 else panic("the words aren't there")).cut_text(after).0
}

// The holds leave the last turn behind, and the trucks queue up for more than a day.
test "at any hour, the line and the notices are read as the minutes that they mean" {
  set_time_limit(120s)
  var rng = random.new(1), expected = at_opening(), days_apart = Set<Int>()
  tab = open_paused()
  for round in 0..24 {
    if round == 8 {
      hold_every_coil(tab)
      for coil in coils { expected.set_held(coil, true) }
    }

    for _ in 0..1 + rng.below(5) {
      tab.press("h")
      expected.advance(60)
    }

    turn = expected.latest_turn else panic("there has been no turn")
    line = tab.texts(css(".turn"))[0]
    expect minute_meant(between(line, "At ", " the scheduler"), expected.now) == turn.minute
    _ = days_apart.add(turn.minute / 1440 - expected.now / 1440)
    for _ in 0..round / 3 {
      tab.click("Call truck to door A")
      truck = expected.call_truck(0)
      notice = tab.texts(css(".toast"))[0]
      expect minute_meant(between(notice, " at ", "."), expected.now) == truck.arrives
      _ = days_apart.add(truck.arrives / 1440 - expected.now / 1440)
      wait(30s)
    }
  }

  expect [-2, -1, 0, 1, 2].all(days => days_apart.has(days))
}
