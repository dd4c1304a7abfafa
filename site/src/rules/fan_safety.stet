// The proof that a coil always drains and chills again before its fan restarts. It's worded from
// the side of a witness, who sees the fan and the sensors but knows nothing about stages.
import ./cycle { Cycle }
import ./readings { Reading }

// Everything that can be done to a Cycle.
pub type Move =
  | start_defrost
  | end_melt
  | isolate
  | return_to_service
  | return_into_defrost
  | minute(Reading)

// What each move makes of a Cycle. The bank, the plant and the simulation claim to move their
// coils by these alone, which is how the proof below comes to cover them.
pub spec fn after_starting(before: Cycle) -> Cycle {
  var cycle = before
  cycle.start_defrost()
  cycle
}

pub spec fn after_ending(before: Cycle) -> Cycle {
  var cycle = before
  cycle.end_melt()
  cycle
}

pub spec fn after_isolating(before: Cycle) -> Cycle {
  var cycle = before
  cycle.isolate()
  cycle
}

pub spec fn after_returning(before: Cycle) -> Cycle {
  var cycle = before
  cycle.return_to_service()
  cycle
}

pub spec fn after_returning_into_defrost(before: Cycle) -> Cycle {
  var cycle = before
  cycle.return_into_defrost()
  cycle
}

pub spec fn after_reading(before: Cycle, reading: Reading) -> Cycle {
  var cycle = before
  cycle.tick(reading)
  cycle
}

// All that a controller can do to a coil between two minutes: nothing, start it, or end its melt.
pub spec fn is_commanded(before: Cycle, after: Cycle) -> Bool {
  after == before or after == after_starting(before) or after == after_ending(before)
}

// `still_minutes` counts the latest minutes in a row in which nothing flowed through the coil.
spec data Witness { still_minutes: Int, has_drained: Bool, has_chilled: Bool }

spec fn wet_coil() -> Witness {
  Witness { still_minutes: 0, has_drained: false, has_chilled: false }
}

spec fn dry_cold_coil() -> Witness {
  Witness { still_minutes: 0, has_drained: true, has_chilled: true }
}

spec fn after_seeing(witness: Witness, reading: Reading) -> Witness {
  still_minutes = if reading.flow == :still { witness.still_minutes + 1 } else { 0 }
  Witness {
    still_minutes,
    has_drained: witness.has_drained or still_minutes >= 6,
    has_chilled: witness.has_drained and reading.flow == :refrigerant and reading.metal <= -15_00,
  }
}

spec data Watched { coil: Cycle, witness: Witness }

spec fn after_move(before: Watched, move: Move) -> Watched {
  var coil = before.coil, witness = before.witness
  match move {
    :start_defrost => coil = after_starting(coil)
    :end_melt => coil = after_ending(coil)
    :isolate => coil = after_isolating(coil)
    :return_to_service => coil = after_returning(coil)
    :return_into_defrost => coil = after_returning_into_defrost(coil)
    :minute(reading) => {
      if not coil.is_fan_on() { witness = after_seeing(witness, reading) }
      coil = after_reading(coil, reading)
    }
  }

  // The time that a coil stands isolated doesn't count toward its draining.
  is_wet = coil.wants_gas() or coil.is_isolated()
  Watched { coil, witness: if is_wet { wet_coil() } else { witness } }
}

spec fn after_moves(moves: [Move]) -> Watched {
  latest = moves.last() else return Watched { coil: Cycle(), witness: dry_cold_coil() }
  after_move(after_moves(moves[..moves.size - 1]), latest)
}

// The coil never believes that it's further along than the witness has seen.
spec fn is_borne_out(watched: Watched) -> Bool {
  (coil, witness) = (watched.coil, watched.witness)
  match coil.stage {
    :cooling => witness.has_drained and witness.has_chilled
    :pumping_out | :melting | :isolated => witness == wet_coil()
    :draining => witness.still_minutes >= coil.minutes
    :chilling => witness.has_drained
  }
}

proof fn is_always_borne_out(moves: [Move]) {
  claim is_borne_out(after_moves(moves))

  if moves.size > 0 { is_always_borne_out(moves[..moves.size - 1]) }
}

// Whatever happens and in whatever order, a fan that has stopped runs again only after its coil has
// stood for six minutes since it last asked for gas or was isolated, and has then been refrigerated
// to -15 °C.
pub proof fn fan_waits_for_a_dry_cold_coil(moves: [Move]) {
  spec end = after_moves(moves)
  claim if end.coil.is_fan_on() { end.witness.has_drained and end.witness.has_chilled }

  is_always_borne_out(moves)
}
