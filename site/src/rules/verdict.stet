// Less electricity is no win if it was saved by letting the freezer warm up.
import ./history { Comparison, Span }

// The page shows temperatures to a tenth of a degree.
const least_degrees = 0.1

// How one warehouse was warmer than the other.
pub type Warmth = air(extra_minutes: Int) | stock

// Which warehouse was the warmer.
pub type Caveat = console(Warmth) | twin(Warmth)

pub fn caveat_for(totals: Comparison) -> Caveat? {
  // Whichever used less gets a plain win exactly when it kept its freezer as cold as the other did.
  claim if totals.saving() < 0.0 {
    (result is some(:twin(_))) == not is_kept_as_cold(totals.twin, totals.plant)
  } else {
    (result is some(:console(_))) == not is_kept_as_cold(totals.plant, totals.twin)
  }

  if totals.saving() < 0.0 and extra_warmth(totals.twin, totals.plant) is some(warmth) {
    return :twin(warmth)
  }

  :console(try extra_warmth(totals.plant, totals.twin))
}

// Minutes can't tell apart two freezers that are both too warm all day, but their stock can.
fn extra_warmth(one: Span, other: Span) -> Warmth? {
  minutes = one.warm_minutes() - other.warm_minutes()
  if minutes > 0 { return :air(minutes) }
  degrees = one.warmest_stock - other.warmest_stock
  if one.warm_minutes() != 0 and degrees >= least_degrees { :stock } else { none }
}

// A freezer whose air was never too warm has done its job, however cold the other was.
spec fn is_kept_as_cold(one: Span, other: Span) -> Bool {
  minutes = one.closing.warm_minutes - one.opening.warm_minutes
  has_warmer_stock = one.warmest_stock - other.warmest_stock >= 0.1
  minutes <= other.closing.warm_minutes - other.opening.warm_minutes
    and (minutes == 0 or not has_warmer_stock)
}
