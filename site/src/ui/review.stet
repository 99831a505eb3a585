// The longest journeys and waits so far. Any of them can be traced on the map.
import fields
import icons { Icon }
import extra/data_table
import ../sim/clock { time_text, whole_minutes }
import ../sim/review { Hardship, tally, worst }
import ../sim/trip { Trip }
import ../state
import ./words { outcome_text }

const rows_shown = 5

data Row { id: Int, time: Text, from: Text, outcome: Text, amount: Text }
Row is fields.Fields

fn row_for(trip: Trip, hardship: Hardship) -> Row {
  amount = match hardship {
    :journey => "{trip.metres()} m"
    :wait => "{whole_minutes(trip.waited)} min"
  }

  Row {
    id: trip.id,
    time: time_text(trip.began),
    from: trip.area.label,
    outcome: outcome_text(trip.stage),
    amount,
  }
}

pub view ReviewPanel() {
  live trips = state.festival.visitors.all()
  live totals = tally(@trips)

  <dl class="stats">
    <div><dt>"Served"</dt><dd>"{@totals.served}"</dd></div>
    <div><dt>"Gave up"</dt><dd class.danger={@totals.gave_up > 0}>"{@totals.gave_up}"</dd></div>
    <div><dt>"Average wait"</dt><dd>"{whole_minutes(@totals.average_wait)} min"</dd></div>
  </dl>
  <Worst
    trips={@trips}
    hardship={:journey}
    title="Longest journeys"
    heading="Distance"
    empty="Nobody has set out yet."
  />
  <Worst
    trips={@trips}
    hardship={:wait}
    title="Longest waits"
    heading="Wait"
    empty="Nobody has had to wait yet."
  />
}

view Worst(trips: [Trip], hardship: Hardship, title: Str, heading: Str, empty: Str) {
  live rows = worst(trips, hardship, rows_shown).map(trip => row_for(trip, hardship))
  live columns = [
    data_table.column("time", "Left", sortable: false),
    data_table.column("from", "From", sortable: false),
    data_table.column("outcome", "Outcome", sortable: false),
    data_table.column("amount", heading, sortable: false, numeric: true),
    data_table.column("id", "Map", sortable: false),
  ]
  live table = data_table.table(@rows, row => "{row.id}", @columns)

  <section data-hardship={hardship.name}>
    <h3>{title}</h3>
    <data_table.Table table={@table} label={title} empty={empty} cards={false} class="compact">
      view cell(row, field) {
        if field == "id" { <TraceButton row={row}/> } else { "{@table.cell_text(row, field)}" }
      }
    </data_table.Table>
  </section>
}

// On a phone, the map is above the panel and may be out of sight.
fn trace(row: Row) {
  state.toggle_trace(row.id)
  if state.traced_id is not none { Window.scroll_into_view("field") }
}

view TraceButton(row: Row) {
  <button
    class="small icon"
    data-tip="Trace on the map"
    aria-label="Trace {row.amount} from {row.from} at {row.time}"
    aria-pressed={state.traced_id == row.id}
    on.click={trace(row)}
  >
    <Icon name={icons.route}/>
  </button>
}
