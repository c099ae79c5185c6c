// Two plain files of hers, march.csv and june.csv, and ways to change their rows.
import time
import ./log_file { LogFile, read_log }

pub const header = "time,heading,boat_speed,aws,awa,waves,sail,watch"

// A header and a row every ten seconds, in which only the time changes.
pub fn lines_from(first: Str, rows: Int, values: Str = "90,5,12,90,1,FR0,Anna") -> List<Text> {
  start = time.parse("{first.replace(" ", "T")}Z") else panic("{first} isn't a time")
  var lines: List<Text> = [header]
  for row in 0..rows {
    lines.push("{time.format(start + 10s * row)[..19].replace("T", " ")},{values}")
  }

  lines
}

pub fn march() -> List<Text> { lines_from("2027-03-01 09:50:00", 240) }

pub fn june() -> List<Text> {
  lines_from("2027-06-01 22:00:00", 180, values: "90,5.5,12,90,1,MH0,Ben")
}

// The header is line 1.
pub fn with_line(take lines: List<Text>, number: Int, line: Str) -> List<Text> {
  lines[number - 1] = line
  lines
}

// Gives each of the first rows a sail of its own, from S1 up.
pub fn with_sails(take lines: List<Text>, count: Int) -> List<Text> {
  for row in 1..lines.size { lines[row] = lines[row].replace("FR0", "S{min(row, count)}") }
  lines
}

// A row's time of day, as in "10:10:00". The header has none.
fn time_of(line: Str) -> Str? { line.cut(',').0.cut(' ').1 }

// Leaves out the rows at some times of day.
pub fn without(lines: [Text], times: [Str]) -> List<Text> {
  lines.filter(line => not times.any(at => time_of(line) == at))
}

// Gives other values to the rows from one time of day to another, both included.
pub fn with_values_between(lines: [Text], first: Str, last: Str, values: Str) -> List<Text> {
  lines.map(line => {
    is_changed = time_of(line) is some(at) and first <= at <= last
    if is_changed { "{line.cut(',').0},{values}" } else { line }
  })
}

pub fn with_values(lines: [Text], at: Str, values: Str) -> List<Text> {
  with_values_between(lines, at, at, values)
}

pub fn with_values_from(lines: [Text], first: Str, values: Str) -> List<Text> {
  with_values_between(lines, first, "23:59:50", values)
}

pub fn as_text(lines: [Text]) -> Text { lines.join("\n") + "\n" }

pub fn read_lines(lines: [Text]) -> LogFile { read_log("log.csv", as_text(lines), []) }
