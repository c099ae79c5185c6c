// A table of stretches, which can be sorted by any column. Its figures aren't rounded, since that
// could put one on the wrong side of a cell's edge or a brush's.
import fields
import extra/data_table { column }
import ../rules/boat { Sail }
import ../rules/stretch { Stretch }
import ../state
import ./sail_tag { SailTag }
import ./times { clock, exact_clock }
import ./words { decimal, duration }

data Line {
  began: Int,
  middle: Int,
  ended: Int,
  sail: Sail,
  seconds: Int,
  wind_speed: Int,
  wind_angle: Int,
  waves: Int,
  watch: Text,
  boat_speed: Int,
  level_speed: Int,
}

Line is fields.Fields

fn line_for(stretch: Stretch) -> Line {
  Line {
    began: stretch.began,
    middle: stretch.middle(),
    ended: stretch.ended(),
    sail: stretch.sail,
    seconds: stretch.seconds(),
    wind_speed: stretch.wind_speed,
    wind_angle: stretch.wind_angle,
    waves: stretch.waves,
    watch: state.boat.watch(stretch.watch),
    boat_speed: stretch.boat_speed,
    level_speed: stretch.level_speed,
  }
}

pub view StretchTable(stretches: [Stretch]) {
  live columns = [
    column("began", "Began", width: if state.is_own { 148 } else { 112 }),
    column("sail", "Sail", width: if state.is_own { 92 } else { 64 }),
    column("level_speed", "Leveled", width: 86, numeric: true),
    column("boat_speed", "Logged", width: 84, numeric: true),
    column("seconds", "Lasted", width: 100, numeric: true),
    column("wind_speed", "Wind", width: 76, numeric: true),
    column("wind_angle", "Angle", width: 72, numeric: true),
    column("waves", "Waves", width: 78, numeric: true),
    column("watch", "Watch", width: if state.is_own { 144 } else { 76 }),
  ]
  live table = data_table.table(
    stretches.map(line_for),
    line => "{line.began}",
    @columns,
    default_sort: "began",
    is_paged: false,
  )

  <data_table.Table
    table={@table}
    label="Stretches"
    empty="There's no steady sailing here in these conditions."
    cards={false}
    class="stretches"
  >
    view cell(line, field) {
      match field {
        "began" => <Opener line={line}/>
        "sail" => <SailTag sail={line.sail}/>
        "watch" => "{line.watch}"
        "seconds" => "{duration(line.seconds)}"
        "wind_speed" => "{decimal(line.wind_speed)} kn"
        "wind_angle" => "{decimal(line.wind_angle)}°"
        "waves" => "{decimal(line.waves)} m"
        "boat_speed" => "{decimal(line.boat_speed)} kn"
        else => "{decimal(line.level_speed)} kn"
      }
    }
  </data_table.Table>
}

// A `row-link` covers its whole row.
view Opener(line: Line) {
  <button
    class="link row-link"
    aria-current={if line.began <= state.time < line.ended { "true" }}
    on.click={
      state.read_at(line.middle)
      Window.scroll_into_view("log")
    }
  >
    // Hers are given as they are in her file, so that she can find the row.
    if state.is_own { {exact_clock(line.began)} } else { {clock(line.began)} }
  </button>
}
