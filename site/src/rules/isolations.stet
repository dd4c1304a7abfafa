// When each coil has stood isolated, for the timeline.
import ./calendar { minutes_per_day }
import ./layout { CoilId }

// `number` counts the isolations from the first, since a coil can have several in one minute.
pub data Isolation { number: Int, coil: CoilId, started: Int, ended: Int? = none }

// Those that ended over a day ago are dropped as the next begins.
pub type Isolations { kept: List<Isolation> = [] }

pub fn Isolations.new() -> Isolations { Isolations {} }

pub fn Isolations.of_coil(self, coil: CoilId) -> List<Isolation> {
  @kept.filter(isolation => isolation.coil == coil)
}

pub fn Isolations.begin(edit self, coil: CoilId, now: Int) {
  number = (@kept.last()?.number else 0) + 1
  @kept.retain(isolation => (isolation.ended else now) > now - minutes_per_day)
  @kept.push(Isolation { number, coil, started: now })
}

pub fn Isolations.end(edit self, coil: CoilId, now: Int) {
  for edit isolation in @kept {
    if isolation.coil == coil and isolation.ended is none { isolation.ended = now }
  }
}
