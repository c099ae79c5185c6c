// Reads one of her passages from a CSV file, or says why it's refused.
import csv
import unicode
import ../rules/boat { Sail, Watch, most_sails, most_watches }
import ../rules/dropouts { PartialRow, PartialRows, mend_dropouts }
import ../rules/logbook { Logbook, Reading, Time, readings_per_day, seconds_per_reading }
import ../rules/terms
import ../rules/wind { Wind }
import ./dates { parse_seconds }

pub const most_days = 60
pub const longest_sail = 6
pub const longest_watch = 20

// The least and the most that a number in a row may be.
pub data Bounds { low: Int, high: Int }

pub fn Bounds.in_words(self) -> Text { "{@low} to {@high}" }

pub const heading_bounds = Bounds { low: 0, high: 360 }
pub const speed_bounds = Bounds { low: 0, high: 100 }
pub const awa_bounds = Bounds { low: -180, high: 180 }
pub const wave_bounds = Bounds { low: 0, high: 30 }

pub type Column = time | heading | boat_speed | aws | awa | waves | sail | watch

// Its readings number the sails and the watches by their places in its own lists.
pub data LogFile { name: Text, sails: List<Text>, watches: List<Text>, logbook: Logbook }

pub data Refusal { file: Text, line: Int?, problem: Text }

// What's wrong with the line that's being read.
data BadLine { problem: Text }

// A passage has some length, shares no second with another, and keeps them all within 60 days.
spec fn fits_among(passage: Logbook, open: [LogFile]) -> Bool {
  0 < terms.length(passage) <= 60 * 86_400 - open.sum(file => terms.length(file.logbook))
    and every file in open {
      terms.ends_before(file.logbook, passage) or terms.ends_before(passage, file.logbook)
    }
}

// The limits are checked row by row, with the files that are open, so that a refusal names the
// first line that can't be taken.
pub fn read_log(name: Str, text: Str, open: [LogFile]) -> LogFile fails Refusal {
  claim if succeeds { fits_among(result.logbook, open) }

  repaired = csv.repair(text, ',')
  var rows = csv.reader(repaired, ',')
  found = read_rows(name, edit rows, open) catch error {
    match error {
      BadLine(bad) => fail Refusal { file: name, line: Int(rows.line), problem: bad.problem }
      csv.ParseError(bad) => fail Refusal {
        file: name,
        line: Int(bad.line),
        problem: "{bad.kind.message()}",
      }
    }
  }

  found else fail Refusal { file: name, line: none, problem: "it has no rows" }
}

// Returns none if there are no rows.
fn read_rows(name: Str, edit rows: csv.Reader, open: [LogFile]) -> LogFile? {
  claim if succeeds and result is some(file) { fits_among(file.logbook, open) }

  if not next_row(edit rows) { return none }
  header = Header(rows.row)
  room = most_days * readings_per_day - open.sum(file => file.logbook.readings.size)
  var sails = Names("sails", most_sails, open.flat_map(file => file.sails))
  var watches = Names("watches", most_watches, open.flat_map(file => file.watches))
  var logbook = Logbook { start: 0, readings: [] }
  var partial_rows: PartialRows = Map()
  while next_row(edit rows) {
    invariant logbook.readings.is_empty() or fits_among(logbook, open)

    if rows.row.size != header.width {
      fail BadLine {
        problem: "it has {rows.row.size.with_noun("cell", "cells")}, and the header has {header.width}",
      }
    }

    extend_to(edit logbook, header.time(rows.row), room, open)
    values = header.values(rows.row)
    reading = values.reading(edit sails, edit watches)
    if reading is none { partial_rows[logbook.readings.size] = values.partial_row() }
    logbook.readings.push(reading)
  }

  if logbook.readings.is_empty() { return none }
  mend_dropouts(edit logbook.readings, partial_rows, sails.in_file)
  LogFile { name, sails: sails.in_file, watches: watches.in_file, logbook }
}

// Skips any lines with nothing in any cell, since a spreadsheet saves an empty row as a line of
// commas. Returns false at the end of the file.
fn next_row(edit rows: csv.Reader) -> Bool {
  while rows.next() {
    if not rows.row.all(cell => cell.is_blank()) { return true }
  }

  false
}

// Leaves a log without readings up to the time of its next row, if a row may be at that time.
fn extend_to(edit logbook: Logbook, time: Time, room: Int, open: [LogFile]) {
  claim if succeeds { logbook.end() == time and logbook.readings.size < room }
  claim if succeeds {
    every file in open {
      time < file.logbook.start or file.logbook.end() <= logbook.start
    }
  }

  if logbook.readings.is_empty() { logbook.start = time }
  if time < logbook.end() {
    fail BadLine { problem: "its time isn't later than the row before" }
  }

  if time - logbook.start >= room {
    fail BadLine { problem: "your passages would last over {most_days} days in all" }
  }

  for file in open {
    if file.logbook.start <= time and logbook.start < file.logbook.end() {
      fail BadLine { problem: "this passage overlaps {file.name} in time" }
    }
  }

  logbook.readings.grow_by(time - logbook.end(), none)
}

// The names of one kind in this file, and in all of the files together.
type Names { kind: Literal, most: Int, in_all: Set<Text>, in_file: List<Text> = [] }

fn Names.new(kind: Literal, most: Int, open: [Text]) -> Names {
  Names { kind, most, in_all: Set.of(open) }
}

fn Names.number(edit self, name: Str) -> Int {
  if @in_file.find(name) is some(number) { return number }
  @in_all.add(name)
  if @in_all.size > @most {
    fail BadLine { problem: "with {name}, your files would have more than {@most} {@kind}" }
  }

  @in_file.push(name)
  @in_file.size - 1
}

// Where each Column is in a row.
type Header { width: Int, places: List<Int> }

fn Header.new(cells: [Text]) -> Header {
  places = Column.all.map(column => {
    if cells.count(cell => cell.trim() == column.name) > 1 {
      fail BadLine { problem: "the header has more than one {column.name} column" }
    }

    Int(cells.find_where(cell => cell.trim() == column.name)
      else fail BadLine { problem: "the header has no {column.name} column" })
  })

  Header { width: cells.size, places }
}

fn Header.cell(self, row: [Text], column: Column) -> Str { row[@places[Int(column)]].trim() }

fn Header.time(self, row: [Text]) -> Time {
  seconds = parse_seconds(@cell(row, :time))
    else fail BadLine { problem: "time must be a date and a time, as in 2027-03-01 09:50:00" }
  if seconds % seconds_per_reading != 0 {
    fail BadLine { problem: "time must be on a multiple of ten seconds" }
  }

  seconds / seconds_per_reading
}

// Returns none for an empty cell, as `name` does.
fn Header.number(self, row: [Text], column: Column, bounds: Bounds) -> F64? {
  cell = @cell(row, column)
  if cell.is_empty() { return none }
  if cell.to_float() is some(number) and F64(bounds.low) <= number <= F64(bounds.high) {
    return number
  }

  fail BadLine { problem: "{column.name} must be a number from {bounds.in_words()}" }
}

fn Header.name(self, row: [Text], column: Column, longest: Int) -> Str? {
  cell = @cell(row, column)
  if cell.size > longest and unicode.grapheme_count(cell) > longest {
    fail BadLine { problem: "{column.name} must be a name of up to {longest} characters" }
  }

  if cell.is_empty() { none } else { cell }
}

// What a row has besides its time. A value is none if its cell is empty.
data Values {
  heading: F64?,
  boat_speed: F64?,
  aws: F64?,
  awa: F64?,
  waves: F64?,
  sail: Str?,
  watch: Str?,
}

fn Header.values(self, row: [Text]) -> Values {
  Values {
    heading: @number(row, :heading, heading_bounds),
    boat_speed: @number(row, :boat_speed, speed_bounds),
    aws: @number(row, :aws, speed_bounds),
    awa: @number(row, :awa, awa_bounds),
    waves: @number(row, :waves, wave_bounds),
    sail: @name(row, :sail, longest_sail),
    watch: @name(row, :watch, longest_watch),
  }
}

// Returns none if any value is empty, and then the row's names aren't listed.
fn Values.reading(self, edit sails: Names, edit watches: Names) -> Reading? {
  (heading, boat_knots, wave_meters) = (try @heading, try @boat_speed, try @waves)
  apparent = Wind { knots: try @aws, angle: try @awa }
  (sail, watch) = (try @sail, try @watch)
  Reading {
    heading,
    boat_knots,
    apparent,
    wave_meters,
    sail: Sail(sails.number(sail)),
    watch: Watch(watches.number(watch)),
  }
}

fn Values.partial_row(self) -> PartialRow {
  PartialRow { heading: @heading, awa: @awa, sail: @sail }
}
