// What a jam, an isolation and a return may each do to a warehouse, for the simulation's claims.
import ./fan_safety { after_isolating, after_returning }
import ./layout { CoilId }
import ./plant { Plant }
import ./readings { Flow }
import ./warehouse { Warehouse }

// A jam may stop refrigerant at once. It starts no flow, and changes no frost or temperature.
pub spec fn is_only_jammed(before: Warehouse, after: Warehouse) -> Bool {
  identical(after.air, before.air) and identical(after.stock, before.stock) and every coil: CoilId {
    (was, now) = (before.coils[coil], after.coils[coil])
    identical(now.frost, was.frost)
      and identical(now.metal, was.metal)
      and (now.flow == was.flow or (was.flow == :refrigerant and now.flow == :still))
  }
}

pub spec fn is_isolating(before: Plant, after: Plant, coil: CoilId) -> Bool {
  (was, now) = (before.warehouse.coils[coil], after.warehouse.coils[coil])
  after.bank.cycles[coil] == after_isolating(before.bank.cycles[coil])
    and now.flow == :still
    and now.is_leak_held_back
      == (was.is_leak_held_back or (was.flow == :hot_gas and was.jam == :gas_open))
    and is_only_valved(before, after, coil)
}

pub spec fn is_returning(before: Plant, after: Plant, coil: CoilId) -> Bool {
  (was, now) = (before.warehouse.coils[coil], after.warehouse.coils[coil])
  is_leak_let_out = before.bank.cycles[coil].is_isolated() and was.is_leak_held_back
  after.bank.cycles[coil] == after_returning(before.bank.cycles[coil])
    and now.flow == (if is_leak_let_out { Flow.hot_gas } else { was.flow })
    and is_only_valved(before, after, coil)
}

// A coil's hand valves mend nothing, change no frost, temperature or meter, and touch no other
// coil.
spec fn is_only_valved(before: Plant, after: Plant, coil: CoilId) -> Bool {
  (was, now) = (before.warehouse.coils[coil], after.warehouse.coils[coil])
  now.jam == was.jam
    and identical(now.frost, was.frost)
    and identical(now.metal, was.metal)
    and identical(after.warehouse.air, before.warehouse.air)
    and identical(after.warehouse.stock, before.warehouse.stock)
    and identical(after.meters, before.meters)
    and every other: CoilId {
      other == coil
        or (after.bank.cycles[other] == before.bank.cycles[other]
          and identical(after.warehouse.coils[other], before.warehouse.coils[other]))
    }
}
