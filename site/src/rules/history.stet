// The last 24 hours of both warehouses, by the minute for the totals, and in periods of five
// minutes for the charts.
import ./calendar { minutes_per_day }
import ./plant { Meters, Plant }

pub const period_minutes = 5

// What one plant did over a stretch of time: its meters at each end, and its worst moments.
pub data Span {
  opening: Meters,
  closing: Meters,
  warmest_air: F64,
  warmest_stock: F64,
  most_frost: F64,
}

fn instant(plant: Plant) -> Span {
  Span {
    opening: plant.meters,
    closing: plant.meters,
    warmest_air: plant.warmest_air(),
    warmest_stock: plant.warehouse.stock.max() else panic("there are no bays"),
    most_frost: frost_in(plant).max() else panic("there are no coils"),
  }
}

fn frost_in(plant: Plant) -> List<F64> { plant.warehouse.coils.map(coil => coil.frost) }

fn Span.extend(edit self, later: Span) {
  claim identical(@opening, old @opening) and identical(@closing, later.closing)
  claim is_higher_of(@warmest_air, old @warmest_air, later.warmest_air)
  claim is_higher_of(@warmest_stock, old @warmest_stock, later.warmest_stock)
  claim is_higher_of(@most_frost, old @most_frost, later.most_frost)

  @closing = later.closing
  @warmest_air = max(@warmest_air, later.warmest_air)
  @warmest_stock = max(@warmest_stock, later.warmest_stock)
  @most_frost = max(@most_frost, later.most_frost)
}

spec fn is_higher_of(peak: F64, a: F64, b: F64) -> Bool {
  not peak < a and not peak < b and (peak == a or peak == b or a.is_nan() or b.is_nan())
}

pub fn Span.energy(self) -> F64 { @closing.energy() - @opening.energy() }

pub fn Span.defrosts(self) -> Int { @closing.defrosts - @opening.defrosts }

pub fn Span.warm_minutes(self) -> Int { @closing.warm_minutes - @opening.warm_minutes }

pub data Comparison { plant: Span, twin: Span }

fn Comparison.new(plant: Plant, twin: Plant) -> Comparison {
  Comparison { plant: instant(plant), twin: instant(twin) }
}

fn Comparison.extend(edit self, later: Comparison) {
  @plant.extend(later.plant)
  @twin.extend(later.twin)
}

// The share of the timers' energy that the console saved. It's negative if the timers won.
pub fn Comparison.saving(self) -> F64 { 1.0 - @plant.energy() / @twin.energy() }

// `frost` and `estimates` are for the console's coils, as the period ended.
pub data Period { ends: Int, spans: Comparison, frost: List<F64>, estimates: List<Int?> }

// `instants` has both warehouses as each minute ended, from 24 hours ago to now.
pub type History { pub readonly periods: List<Period> = [], instants: Deque<Comparison> }

pub fn History.new(plant: Plant, twin: Plant) -> History {
  History { instants: Deque.of([Comparison(plant, twin)]) }
}

// This has to be called once every minute.
pub fn History.record(edit self, now: Int, plant: Plant, twin: Plant, estimates: [Int?]) {
  @instants.push_back(Comparison(plant, twin))
  if @instants.size > minutes_per_day + 1 { @instants.pop_front() }
  if now % period_minutes != 0 { return }

  spans = @latest(period_minutes)
  @periods.push(Period { ends: now, spans, frost: frost_in(plant), estimates: copy estimates })
  if @periods.size > minutes_per_day / period_minutes { _ = @periods.remove(0) }
}

// On the first day, these go back to the start.
pub fn History.totals(self) -> Comparison { @latest(@instants.size - 1) }

fn History.latest(self, minutes: Int) -> Comparison {
  first = @instants.size - 1 - minutes
  var spans = copy @instants[first]
  for later in first + 1..@instants.size { spans.extend(@instants[later]) }
  spans
}
