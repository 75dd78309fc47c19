// The hour in figures, for whoever wants exact times or can't see the timeline.
import fields
import extra/data_table
import ./act
import ./display
import ./playback
import ./readings { Lane, reading }
import ./showtime
import ./water { Hour }
import ./words { amount, clock }

pub view Ledger() {
  live frame = display.real_hour[playback.minute]

  <section class="step ledger">
    totals = @frame.totals
    shares = [("stored", @frame.stored()), ("drained", totals.drained), ("erupted", totals.erupted)]
    <p>
      "By {clock(playback.minute)} the model has had {totals.sprung.with_noun("unit", "units")} " "from springs and {totals.poured} from cups."
    </p>
    <div class="shares" aria-hidden="true">
      for (fate, units) in shares key fate { <span style.flex-grow={units}></span> }
    </div>
    <ul>
      for (fate, units) in shares key fate { <li>"{units} {fate}"</li> }
    </ul>
  </section>
}

data Entry { time: Text, place: Text, model: Text, cutaway: Text }
Entry is fields.Fields

fn entries(real: Hour, drawn: Hour, known_until: Int) -> List<Entry> {
  var found = List<Entry>()
  for minute, frame in real {
    for lane in Lane.all {
      seen: Int? = if minute <= known_until { reading(frame, lane) } else { none }
      forecast = reading(drawn[minute], lane)
      if (seen else 0) == 0 and forecast == 0 { continue }
      model = seen.map(units => amount(lane, units)) else "not yet seen"
      found.push(Entry {
        time: clock(minute),
        place: lane.label,
        model,
        cutaway: amount(lane, forecast),
      })
    }
  }

  found
}

pub view Logbook() {
  live model_columns: List<data_table.Column> = [
    data_table.column("time", "Time"),
    data_table.column("place", "Where", filter: true),
    data_table.column("model", "The model", sortable: false),
  ]
  live columns = if act.current.has_cutaway {
    @model_columns + [data_table.column("cutaway", "Your cutaway", sortable: false)]
  } else {
    @model_columns
  }

  live rows = entries(display.real_hour, display.drawn_hour, showtime.known_until)
  live table = data_table.table(@rows, entry => "{entry.time} {entry.place}", @columns)

  <data_table.DataTable table={@table} label="Readings"/>
}
