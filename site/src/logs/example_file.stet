// The worked example, as a file like hers.
import csv
import ../rules/logbook { seconds_per_reading }
import ./dates { parse_seconds, timestamp }
import ./log_file { Column }
import ./petrel
import ./worked_example

// Our logs have no dates, so the file is given a day on which she's unlikely to have a passage.
const midnight = parse_seconds("2000-01-01 00:00:00") else panic("that's a time")

// Four places are enough for the true wind to come out the same, to the hundredth.
fn figure(value: F64) -> Text { "{value.round_to(4)}" }

pub fn example_file() -> Text {
  logbook = worked_example.logbook()
  var file = csv.Writer.for_programs(',')
  file.write_row(Column.all.map(column => "{column.name}"))
  for at, found in logbook.readings {
    reading = found else continue
    file.write_row(Column.all.map(column => match column {
      :time => timestamp(midnight / seconds_per_reading + logbook.start + at)
      :heading => figure(reading.heading)
      :boat_speed => figure(reading.boat_knots)
      :aws => figure(reading.apparent.knots)
      :awa => figure(reading.apparent.angle)
      :waves => figure(reading.wave_meters)
      :sail => "{petrel.names.sail(reading.sail).code}"
      :watch => "{petrel.names.watch(reading.watch)}"
    }))
  }

  file.take_text()
}
