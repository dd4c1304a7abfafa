// Less electricity is no win if it was saved by letting the freezer warm up.
import ./history { Comparison, Span }

// How one warehouse was warmer than the other.
pub type Warmth = air(extra_minutes: Int) | stock(extra_degrees: F64)

// Which warehouse was the warmer.
pub type Caveat = console(Warmth) | twin(Warmth)

pub fn caveat_for(totals: Comparison) -> Caveat? {
  // Whichever used less gets a plain win exactly when it kept its freezer as cold as the other did.
  claim if totals.saving() < 0.0 {
    (result is some(:twin(_))) == not is_kept_as_cold(totals.twin, totals.plant)
  } else {
    (result is some(:console(_))) == not is_kept_as_cold(totals.plant, totals.twin)
  }

  extra_minutes = totals.plant.warm_minutes() - totals.twin.warm_minutes()
  if extra_minutes > 0 { :console(:air(extra_minutes)) } else { none }
}

// A freezer whose air was never too warm has done its job, however cold the other was.
spec fn is_kept_as_cold(one: Span, other: Span) -> Bool {
  minutes = one.closing.warm_minutes - one.opening.warm_minutes
  has_warmer_stock = one.warmest_stock - other.warmest_stock >= 0.1
  minutes <= other.closing.warm_minutes - other.opening.warm_minutes
    and (minutes == 0 or not has_warmer_stock)
}
