// The charts of the last 24 hours.
import ../rules/history { Span, period_minutes }
import ../rules/layout { CoilId }
import ../rules/plant { warm_limit }
import ../session
import ./chart { Chart, Line }

live periods = session.simulation.history.periods
live times = @periods.map(period => period.ends)

fn both_plants(measure: fn(Span) -> F64) -> List<Line> {
  [
    Line {
      name: "Console",
      pen: :console,
      values: @periods.map(period => some(measure(period.spans.plant))),
    },
    Line {
      name: "Timers",
      pen: :timers,
      values: @periods.map(period => some(measure(period.spans.twin))),
    },
  ]
}

pub view Trends() {
  live air = both_plants(span => span.warmest_air)
  live power = both_plants(span => span.energy() * 60.0 / F64(period_minutes))

  <section class="panel" aria-label="Trends">
    <header>
      <h2>"The last 24 hours"</h2>
      <p class="note">
        "Both warehouses get the same trucks, weather, propped doors, jams, isolations and repairs"
      </p>
    </header>
    <div class="charts">
      <Chart
        id="air-chart"
        title="Air in the warmest bay"
        unit="°C"
        times={@times}
        lines={@air}
        mark={warm_limit}
      />
      <Chart id="power-chart" title="Electricity" unit="kW" times={@times} lines={@power}/>
    </div>
  </section>
}

pub view FrostTrend(coil: CoilId) {
  live lines = [
    Line {
      name: "Estimate",
      pen: :console,
      values: @periods.map(period => period.estimates[coil].map(kg => F64(kg))),
    },
    Line { name: "Actual", pen: :actual, values: @periods.map(period => some(period.frost[coil])) },
  ]
  live threshold = F64(session.simulation.scheduler.threshold)

  <Chart id="frost-chart" title="Frost" unit="kg" times={@times} lines={@lines} mark={@threshold}/>
}
