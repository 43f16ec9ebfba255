// The timetable as people read it, with a row for each part.
import fields
import extra/data_table
import ./machine { Machine }
import ./time_text { exact_seconds }
import ./timetable { Remedy }
import ./workshop

pub data Row { part: Text, takes: Text, holds: Text, travels: Text, early: Text, remedy: Text }
pub Row is fields.Fields

fn rows(machine: Machine) -> List<Row> {
  List.filled_by(machine.stages().size, i => {
    (stage, next) = (machine.stages()[i], (i + 1) % machine.stages().size)
    Row {
      part: part_name(machine, i),
      takes: exact_seconds(stage.start),
      holds: exact_seconds(stage.trip.delay),
      travels: exact_seconds(stage.trip.travel),
      early: exact_seconds(stage.remedy.time()),
      remedy: describe(stage.remedy, if next == 0 { "the lift" } else { part_name(machine, next) }),
    }
  })
}

fn part_name(machine: Machine, station: Size) -> Text {
  label = machine.layout.stations[station].label()
  if station == 0 { label } else { "{station}. {label}" }
}

// A cup is at the end of a row's trip, so it hangs over the next row's part.
fn describe(remedy: Remedy, next_part: Str) -> Text {
  match remedy {
    :on_time => "Nothing"
    :longer_chute(_) => "A longer chute"
    :waiting_cup(_) => "A waiting cup over {next_part}"
  }
}

fn time_column(field: Str, label: Str) -> data_table.Column {
  data_table.column(field, label, sortable: false, numeric: true)
}

pub view TimetableView() {
  live columns = [
    data_table.column("part", "Part", sortable: false),
    time_column("takes", "Takes the drop at"),
    time_column("holds", "Holds it for"),
    time_column("travels", "Trip to the next part"),
    time_column("early", "Would be early by"),
    data_table.column("remedy", "So it gets", sortable: false),
  ]

  // Don't pass `is_paged: false`, even though the rows never need a second page. That's meant for
  // long lists, so it makes the columns equally wide and cuts off the words that don't fit.
  live table = data_table.table(rows(workshop.built), row => row.part, @columns)
  live timing = workshop.built.drizzle.timetable

  <section class="timetable">
    <header>
      <h2>"Why it never misses"</h2>
      <p id="total">
        "One drop’s journey takes {exact_seconds(@timing.circuit_time())}, which is exactly {@timing.loops.with_noun("loop", "loops")}."
      </p>
    </header>
    <data_table.Table table={@table} label="One drop’s journey"/>
  </section>
}
