// The last day's totals, for the console and for the twin on timers.
import fields
import extra/data_table

import ../rules/history { Comparison, Span }
import ../rules/verdict { Warmth, caveat_for }
import ../session
import ../words { degrees }

table Measure   | label: Str {
  energy        | "Electricity"
  warmest_air   | "Warmest air"
  warmest_stock | "Warmest stock"
  warm_minutes  | "Air above −18 °C"
  defrosts      | "Defrosts"
  most_frost    | "Thickest frost"
}

fn figure(measure: Measure, span: Span) -> Text {
  match measure {
    :energy => "{span.energy().to_fixed(0)} kWh"
    :warmest_air => degrees(span.warmest_air)
    :warmest_stock => degrees(span.warmest_stock)
    :warm_minutes => "{span.warm_minutes()} min"
    :defrosts => "{span.defrosts()}"
    :most_frost => "{span.most_frost.to_fixed(0)} kg"
  }
}

pub data Score { measure: Text, console: Text, timers: Text }
pub Score is fields.Fields

fn scores(totals: Comparison) -> List<Score> {
  Measure.all.map(measure => Score {
    measure: measure.label,
    console: figure(measure, totals.plant),
    timers: figure(measure, totals.twin),
  })
}

pub view Scoreboard() {
  live totals = session.simulation.history.totals()

  <section class="panel" id="scoreboard" aria-label="Scoreboard">
    <header>
      <h2>"Against fixed timers"</h2>
      <p class="note">"Last 24 hours"</p>
    </header>
    <Verdict totals={@totals}/>
    <Scores totals={@totals}/>
  </section>
}

view Verdict(totals: Comparison) {
  // That takes a whole day with every coil isolated or stuck.
  if totals.twin.energy() == 0.0 {
    <p class="verdict">"The twin used no electricity, so there's no saving to work out."</p>
    return
  }

  percent = totals.saving() * 100.0
  caveat = caveat_for(totals)
  is_losing = percent < 0.0 and caveat is not some(:twin(_))

  <p class="verdict" class.losing={is_losing} class.warmer={caveat is not none}>
    <b>"{percent.abs().to_fixed(1)}% "</b>
    <span>
      "{if percent < 0.0 { "more" } else { "less" }} electricity than "
      match caveat {
        some(:console(warmth)) => "the twin, with {describe(warmth)}"
        some(:twin(warmth)) => "the twin, which had {describe(warmth)}"
        none => "a twin warehouse that defrosts by the clock"
      }
    </span>
  </p>
}

fn describe(warmth: Warmth) -> Text {
  match warmth {
    :air(minutes) => "the air too warm for {minutes} min longer"
    :stock => "warmer stock"
  }
}

view Scores(totals: Comparison) {
  live columns = [
    data_table.column("measure", "Measure", sortable: false),
    data_table.column("console", "Console", sortable: false, numeric: true),
    data_table.column("timers", "Timers", sortable: false, numeric: true),
  ]
  live table = data_table.table(scores(totals), score => score.measure, @columns)

  <data_table.Table table={@table} label="The console against the timers" cards={false}/>
}
