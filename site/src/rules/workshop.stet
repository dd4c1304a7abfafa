// The repairs that have been ordered. They're done one at a time, in the order asked.
import ./layout { CoilId }

pub const repair_minutes = 120

pub type UnderRepair {}

// The first coil in the queue is under repair, and has been since `began`.
pub type Workshop { pub readonly queue: List<CoilId> = [], pub readonly began: Int = 0 }
  claim every later in 0..@queue.size {
    every earlier in 0..later { @queue[earlier] != @queue[later] }
  }

pub fn Workshop.new() -> Workshop { Workshop {} }

pub fn Workshop.is_repairing(self, coil: CoilId) -> Bool { @queue.first() == coil }

pub fn Workshop.repair_ends(self, coil: CoilId) -> Int? {
  place = try @queue.find(coil)
  @began + (place + 1) * repair_minutes
}

pub fn Workshop.order(edit self, coil: CoilId, now: Int) {
  claim has_ordered(old self, self, coil, now)

  if @queue.is_empty() { @began = now }
  if not @queue.has(coil) { @queue.push(coil) }
}

// Says that a coil has joined the back of the queue, unless it was there, and that the first repair
// begins at once.
pub spec fn has_ordered(before: Workshop, after: Workshop, coil: CoilId, now: Int) -> Bool {
  after.queue == (if before.queue.has(coil) { before.queue } else { before.queue + [coil] })
    and after.began == (if before.queue.is_empty() { now } else { before.began })
}

pub fn Workshop.withdraw(edit self, coil: CoilId) {
  claim fails == (old @queue.first() == coil)
  claim if fails { identical(self, old self) }
  claim if succeeds { @queue == old @queue.filter(other => other != coil) }
  claim @began == old @began and @queue.first() == old @queue.first()

  if @is_repairing(coil) { fail UnderRepair {} }
  @queue.retain(other => other != coil)
}

// Returns the coil whose repair ends at `now`, and begins the next.
pub fn Workshop.finish_due(edit self, now: Int) -> CoilId? {
  claim result == due_at(old self, now) and has_moved_on(old self, self, now)

  if @queue.is_empty() or now != @began + repair_minutes { return none }
  @began = now
  @queue.remove(0)
}

// The coil that has had its two hours at `now`.
pub spec fn due_at(workshop: Workshop, now: Int) -> CoilId? {
  if now == workshop.began + 120 { workshop.queue.first() } else { none }
}

// Says that a repair which is due has left the queue, and that the next has begun at once.
pub spec fn has_moved_on(before: Workshop, after: Workshop, now: Int) -> Bool {
  if due_at(before, now) is none { return identical(after, before) }
  after.queue == before.queue[1..] and after.began == now
}

pub spec fn is_on_time(workshop: Workshop, now: Int) -> Bool {
  workshop.queue.is_empty() or workshop.began <= now < workshop.began + 120
}
