// The repairs that have been ordered. They're done one at a time, in the order asked.
import ./layout { CoilId }

pub const repair_minutes = 120

pub type UnderRepair {}

// The first coil in the queue is under repair, and has been since `began`.
pub type Workshop { pub readonly queue: List<CoilId> = [], pub readonly began: Int = 0 }
  claim every later in 0..@queue.size {
    every earlier in 0..later { @queue[earlier] != @queue[later] }
  }

pub fn Workshop.new() -> Workshop { Workshop {} }

pub fn Workshop.is_repairing(self, coil: CoilId) -> Bool { @queue.first() == coil }

pub fn Workshop.repair_ends(self, coil: CoilId) -> Int? {
  place = try @queue.find(coil)
  @began + (place + 1) * repair_minutes
}

pub fn Workshop.order(edit self, coil: CoilId, now: Int) {
  claim @queue == if old @queue.has(coil) { old @queue } else { old @queue + [coil] }
  claim @began == if old @queue.is_empty() { now } else { old @began }

  if @queue.is_empty() { @began = now }
  if not @queue.has(coil) { @queue.push(coil) }
}

pub fn Workshop.withdraw(edit self, coil: CoilId) {
  claim fails == (old @queue.first() == coil)
  claim if fails { identical(self, old self) }
  claim if succeeds { @queue == old @queue.filter(other => other != coil) }
  claim @began == old @began and @queue.first() == old @queue.first()

  if @is_repairing(coil) { fail UnderRepair {} }
  @queue.retain(other => other != coil)
}

// Returns the coil whose repair ends at `now`, and begins the next.
pub fn Workshop.finish_due(edit self, now: Int) -> CoilId? {
  claim result == if now == old @began + 120 { old @queue.first() } else { none }
  claim if result is none {
    identical(self, old self)
  } else {
    @queue == old @queue[1..] and @began == now
  }

  if @queue.is_empty() or now != @began + repair_minutes { return none }
  @began = now
  @queue.remove(0)
}
