test "the latest hundred entries are kept, newest first" {
  var logbook = Logbook()
  for minute in 1..=130 { logbook.add(minute, 0, :isolated) }
  expect logbook.entries.map(entry => entry.minute) == List.filled_by(100, i => 130 - i)
  expect logbook.entries.all(entry => entry.number == entry.minute)
}

test "an alarm that stands isn't logged again, and one that's replaced is cleared first" {
  var logbook = Logbook()
  logbook.note_alarm(1, 0, none, Alarm.no_gas)
  logbook.note_alarm(2, 0, Alarm.no_gas, Alarm.no_gas)
  logbook.note_alarm(3, 0, Alarm.no_gas, Alarm.starved)
  expect logbook.entries.map(entry => (entry.minute, entry.event))
    == [(3, :raised(:starved)), (3, :cleared(:no_gas)), (1, :raised(:no_gas))]
}
