// The dock's timetable.
import random

import ./calendar { minutes_per_day }
import ./layout { BayId, bays }

const first_arrival = 5 * 60
const last_arrival = 21 * 60
const extra_truck_notice = 15
const extra_truck_stay = 45

// A truck's door is open from `arrives` until just before `leaves`.
pub data Truck { door: BayId, arrives: Int, leaves: Int }

pub fn Truck.is_there_between(self, from: Int, until: Int) -> Bool {
  @arrives < until and from < @leaves
}

pub fn is_door_booked(trucks: [Truck], door: BayId, from: Int, until: Int) -> Bool {
  trucks.any(truck => truck.door == door and truck.is_there_between(from, until))
}

// Returns the truck that's at this door, or else the next that's due there.
pub fn next_truck(trucks: [Truck], door: BayId, now: Int) -> Truck? {
  trucks.filter(truck => truck.door == door and truck.leaves > now).min_by(truck => truck.arrives)
}

// The doors aren't equally busy, so no one timer setting suits all of the coils.
table usual_gap(door: BayId) -> Int {
  0    => 70
  1    => 170
  else => 380
}

// A given day always has the same trucks, so that an experiment can be repeated.
pub fn trucks_on(day: Int) -> List<Truck> {
  var rng = random.new(day), trucks = List<Truck>()
  midnight = (day - 1) * minutes_per_day
  for door in bays {
    gap = usual_gap(door)
    var arrives = midnight + first_arrival + rng.below(gap)
    while arrives <= midnight + last_arrival {
      leaves = arrives + 25 + rng.below(26)
      trucks.push(Truck { door, arrives, leaves })
      arrives = leaves + gap / 2 + rng.below(gap)
    }
  }

  trucks
}

// Gives a truck that has just been called in the first slot that's free at its door.
pub fn extra_truck(trucks: [Truck], door: BayId, now: Int) -> Truck {
  var arrives = now + extra_truck_notice
  while is_door_booked(trucks, door, arrives, arrives + extra_truck_stay) { arrives += 1 }

  Truck { door, arrives, leaves: arrives + extra_truck_stay }
}
