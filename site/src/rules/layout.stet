// The warehouse has three bays in a row. Each has a dock door, and two coils on its ceiling.
pub const bay_count = 3
pub const coil_count = 6

pub type BayId = Int where 0 <= it < bay_count
pub type CoilId = Int where 0 <= it < coil_count

pub const bays: [BayId; bay_count] = [0, 1, 2]
pub const coils: [CoilId; coil_count] = [0, 1, 2, 3, 4, 5]

pub fn bay_of(coil: CoilId) -> BayId { coil / 2 }

pub fn coils_in(bay: BayId) -> [CoilId; 2] { [bay * 2, bay * 2 + 1] }

// The other coil in the same bay.
pub fn partner_of(coil: CoilId) -> CoilId {
  if coil % 2 == 0 { coil + 1 } else { coil - 1 }
}

pub table bay_name(bay: BayId) -> Str {
  0    => "A"
  1    => "B"
  else => "C"
}

pub fn coil_name(coil: CoilId) -> Text { "{bay_name(bay_of(coil))}{coil % 2 + 1}" }

// The share of a door's damp air that reaches a coil. A bay's first coil hangs over its door.
pub fn exposure(coil: CoilId, door: BayId) -> F64 {
  match (bay_of(coil) - door).abs() {
    0 => if coil % 2 == 0 { 0.55 } else { 0.27 }
    1 => 0.04
    else => 0.01
  }
}

expect coils.map(coil_name) == ["A1", "A2", "B1", "B2", "C1", "C2"]
