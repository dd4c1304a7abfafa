test "a day's trucks come on that day, and never share a door" (days_gone: u16) {
  trucks = trucks_on(Int(days_gone) + 1)
  expect bays.all(door => trucks.any(truck => truck.door == door))
  for i, truck in trucks {
    expect truck.arrives / 1440 == days_gone and truck.leaves / 1440 == days_gone
    expect trucks[..i].all(other => other.door != truck.door or other.leaves < truck.arrives)
  }
}

const timetable: List<Truck> = [
  Truck { door: 0, arrives: 150, leaves: 180 },
  Truck { door: 0, arrives: 100, leaves: 130 },
]

test "an extra truck skips a gap that's too short for it" {
  expect extra_truck(timetable, 0, 40) == Truck { door: 0, arrives: 55, leaves: 100 }
  expect extra_truck(timetable, 0, 41) == Truck { door: 0, arrives: 180, leaves: 225 }
  expect extra_truck(timetable, 1, 90).arrives == 105
}

test "the next truck is the earliest that hasn't left" {
  expect next_truck(timetable, 0, 129)?.arrives == 100
  expect next_truck(timetable, 0, 130)?.arrives == 150
  expect next_truck(timetable, 1, 0) is none
}
