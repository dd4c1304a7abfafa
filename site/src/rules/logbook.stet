// What has happened to the console's coils. It has no way to mention a jam, only an alarm.
import ./alarm { Alarm }
import ./layout { CoilId }

pub const most_entries = 100

pub type Event = raised(Alarm) | cleared(Alarm) | isolated | repaired | returned | defrost_dropped

// `number` counts the entries from the first, and tells apart two that are otherwise alike.
pub data Entry { number: Int, minute: Int, coil: CoilId, event: Event }

// The newest entry comes first.
pub type Logbook { pub readonly entries: List<Entry> = [] }
  claim @entries.size <= 100

pub fn Logbook.new() -> Logbook { Logbook {} }

pub fn Logbook.add(edit self, minute: Int, coil: CoilId, event: Event) {
  claim @entries.first() is some(new) and (new.minute, new.coil, new.event) == (minute, coil, event)
  claim @entries[1..] == old @entries[..min(@entries.size, 99)]

  number = (@entries.first()?.number else 0) + 1
  @entries.insert(0, Entry { number, minute, coil, event })
  @entries.truncate(most_entries)
}

// When one alarm takes another's place, the first is cleared and then the second is raised.
pub fn Logbook.note_alarm(edit self, minute: Int, coil: CoilId, before: Alarm?, after: Alarm?) {
  claim if before == after { identical(self, old self) }

  if before == after { return }
  if before is some(alarm) { @add(minute, coil, :cleared(alarm)) }
  if after is some(alarm) { @add(minute, coil, :raised(alarm)) }
}
