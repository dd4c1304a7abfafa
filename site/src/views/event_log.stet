// What has happened to the console's coils, including all that a skipped day would hide.
import fields
import extra/data_table

import ../rules/layout { CoilId, coil_name }
import ../rules/logbook { Entry, Event, most_entries }
import ../session
import ../words { day_of, time_of_day }

pub data Row { number: Int, when: Text, coil: CoilId, name: Text, what: Text, is_alarm: Bool }
pub Row is fields.Fields

fn row_for(entry: Entry) -> Row {
  Row {
    number: entry.number,
    when: "{day_of(entry.minute)} {time_of_day(entry.minute)}",
    coil: entry.coil,
    name: coil_name(entry.coil),
    what: describe(entry.event),
    is_alarm: entry.event is :raised(_),
  }
}

fn describe(event: Event) -> Text {
  match event {
    :raised(alarm) => "\"{alarm.label}\" raised"
    :cleared(alarm) => "\"{alarm.label}\" cleared"
    :isolated => "Isolated"
    :repaired => "Repaired"
    :returned => "Returned"
    :defrost_dropped => "Defrost dropped: too few coils cooling"
  }
}

pub view EventLog() {
  live entries = session.simulation.logbook.entries
  live columns = [
    data_table.column("when", "When", sortable: false, width: 100),
    data_table.column("name", "Coil", sortable: false, width: 48),
    data_table.column("what", "What happened", sortable: false),
  ]

  // The whole log is one page, which scrolls.
  live query = data_table.Query { page_size: most_entries }
  live table = data_table.table(@entries.map(row_for), row => "{row.number}", @columns, @query)

  <section class="panel" id="log" aria-label="Log">
    <header>
      <h2>"Log"</h2>
      <p class="note">
        "The latest {most_entries} in the console's freezer. Pick one to select its coil."
      </p>
    </header>
    <data_table.Table
      table={@table}
      label="Alarms, isolations, repairs, returns and dropped defrosts"
      empty="No alarm has been raised, and no coil has been isolated."
      cards={false}
      style.max-height="19rem"
    >
      view cell(row, field) {
        match field {
          "when" => "{row.when}"
          "name" => <CoilButton row={row}/>
          else => <span class="what" class.alarm={row.is_alarm}>{row.what}</span>
        }
      }
    </data_table.Table>
  </section>
}

view CoilButton(row: Row) {
  <button
    class="plain row-link"
    aria-label="{row.name}, {row.when}, {row.what}"
    aria-current={if row.coil == session.selected { "true" } else { none }}
    on.click={session.select(row.coil)}
  >
    {row.name}
  </button>
}
