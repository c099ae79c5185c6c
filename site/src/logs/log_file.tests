import ./dates { timestamp }
import ./sample_files {
  as_text, header, june, lines_from, march, read_lines, with_line, with_sails, with_values, without,
}

// The line and the problem that a file is refused for.
fn refusal(lines: [Text], open: [LogFile] = []) -> (Int?, Text)? {
  text_refusal(as_text(lines), open: open)
}

fn text_refusal(text: Str, open: [LogFile] = []) -> (Int?, Text)? {
  _ = read_log("log.csv", text, open) catch error { return (error.line, error.problem) }
  none
}

fn with_fifth(values: Str) -> List<Text> { with_line(march(), 5, "2027-03-01 09:50:30,{values}") }

test "each column is read into its own place" {
  file = read_log("log.csv", "{header}\n2027-03-01 09:50:10,1,2,3,-4,5.5, J 1 ,Åse\n", [])
  expect timestamp(file.logbook.start) == "2027-03-01 09:50:10"
  expect file.sails == ["J 1"] and file.watches == ["Åse"]
  expect file.logbook.readings == [
    Reading {
      heading: 1.0,
      boat_knots: 2.0,
      apparent: Wind { knots: 3.0, angle: -4.0 },
      wave_meters: 5.5,
      sail: 0,
      watch: 0,
    },
  ]
}

test "a spreadsheet's column order, extra columns, mark and line ends change nothing" {
  ending = each("\r\n", "\r")
  lines = march()
    .map(line => line.split(',').list().reversed().join(",") + `,"reefed, wet","reefed, wet"`)
  text = "\u{feff}{lines.join(ending)}{ending},,,,,,,,,{ending}{ending}"
  expect read_log("log.csv", text, []) == read_lines(march())
}

// The values of a row that's unlike the others in march.csv, but for one that's empty.
fn with_empty(column: Int) -> Text {
  var values = "91,6,13,91,2,C0,Cy".split(',').list()
  values[column] = " "
  values.join(",")
}

test "four rows that are missing or have any empty value are a gap" {
  lines = with_values(march(), "09:50:40", with_empty(each(0..7)))
  file = read_lines(without(lines, ["09:50:10", "09:50:20", "09:50:30"]))
  expect file.logbook.readings.size == 240 and file.sails == ["FR0"] and file.watches == ["Anna"]
  expect file.logbook.readings[..6].map(it => it is none) == [false, true, true, true, true, false]
}

test "three are filled in, with all the values of the row before and none of their own" {
  lines = with_fifth(with_empty(each(0..7)).replace("C0", "FR0"))
  file = read_lines(without(lines, ["09:50:10", "09:50:20"]))
  expect file.logbook.readings.size == 240 and file.sails == ["FR0"] and file.watches == ["Anna"]
  whole = read_lines(march()).logbook.readings
  filled = whole[0].map(reading => Reading { ..reading, is_filled_in: true })
  expect file.logbook.readings[..5] == [whole[0], filled, filled, filled, whole[4]]
}

test "three stay a gap if one has another sail, which isn't listed" {
  lines = with_fifth(with_empty(each(0, 1, 2, 3, 4, 6)))
  file = read_lines(without(lines, ["09:50:10", "09:50:20"]))
  expect file.logbook.readings.size == 240 and file.sails == ["FR0"] and file.watches == ["Anna"]
  expect file.logbook.readings[..5].map(it => it is none) == [false, true, true, true, false]
}

test "a value may be at either of its limits" {
  expect refusal(with_fifth("0,0,0,-180,0,A,B")) is none
  expect refusal(with_fifth("360,100,100,180,30,Génois,Åsa Þórunn Ødegårdén")) is none
}

test "a value beyond its limits is refused, even in a row that's a gap" {
  (values, problem) = each(
    ("-0.1,5,12,90,1,A,B", "heading must be a number from 0 to 360"),
    ("360.1,5,12,90,1,A,B", "heading must be a number from 0 to 360"),
    ("90,-1,12,90,1,A,B", "boat_speed must be a number from 0 to 100"),
    ("90,100.01,12,90,1,A,B", "boat_speed must be a number from 0 to 100"),
    ("90,5,-1,90,1,A,B", "aws must be a number from 0 to 100"),
    ("90,5,101,90,1,A,B", "aws must be a number from 0 to 100"),
    ("90,5,NaN,90,1,A,B", "aws must be a number from 0 to 100"),
    ("90,5,12,-181,1,A,B", "awa must be a number from -180 to 180"),
    (",5,12,181,1,A,B", "awa must be a number from -180 to 180"),
    ("90,5,12,90,-1,A,B", "waves must be a number from 0 to 30"),
    ("90,5,12,90,31,A,B", "waves must be a number from 0 to 30"),
    ("90,5,12,90,1,Genoa 2,B", "sail must be a name of up to 6 characters"),
    ("90,5,12,90,1,A,Anna and the boatswain", "watch must be a name of up to 20 characters"),
    ("90,5,5,12,90,1,A,B", "it has 9 cells, and the header has 8"),
    ("90,5,12,90,1,A", "it has 7 cells, and the header has 8"),
    (`90,5,12,90,1,"A,B`, "a quote isn't closed"),
  )
  expect refusal(with_fifth(values)) == some((some(5), problem))
}

test "a time is refused unless it's well written, on ten seconds and later than the last" {
  (written, problem) = each(
    ("", "time must be a date and a time, as in 2027-03-01 09:50:00"),
    ("2027-03-01 09:51", "time must be a date and a time, as in 2027-03-01 09:50:00"),
    ("2027-03-01 24:00:00", "time must be a date and a time, as in 2027-03-01 09:50:00"),
    ("01/03/2027 09:50:30", "time must be a date and a time, as in 2027-03-01 09:50:00"),
    ("2027-03-01 09:50:35", "time must be on a multiple of ten seconds"),
    ("2027-03-01 09:50:20", "its time isn't later than the row before"),
    ("2026-03-01 09:50:30", "its time isn't later than the row before"),
    ("9999-03-01 09:50:30", "your passages would last over 60 days in all"),
  )
  expect refusal(with_line(march(), 5, "{written},90,5,12,90,1,FR0,Anna"))
    == some((some(5), problem))
}

test "a file needs each column once, and a row" {
  expect refusal([]) == some((none, "it has no rows"))
  expect refusal([header, ",,,,,,,"]) == some((none, "it has no rows"))
  expect refusal(with_line(march(), 1, header.replace("waves", "swell")))
    == some((some(1), "the header has no waves column"))
  expect refusal(march().map(line => line + ",awa"))
    == some((some(1), "the header has more than one awa column"))
}

test "ten sails and six watches are allowed, among all of the files" {
  open = [read_lines(june())]
  expect refusal(with_sails(march(), 10)) is none
    and refusal(with_sails(march(), 9), open: open) is none
  expect refusal(with_sails(march(), 10).map(line => line.replace("S4", "MH0")), open: open) is none
  expect refusal(with_sails(march(), 10), open: open)
    == some((some(11), "with S10, your files would have more than 10 sails"))

  six = with_line(with_sails(march(), 6), 1, header.replace("sail,watch", "watch,sail"))
  expect refusal(six) is none
  expect refusal(six, open: open)
    == some((some(7), "with S6, your files would have more than 6 watches"))
}

test "sixty days are allowed, gaps and all, among all of the files" {
  open = [read_lines(june())]
  expect refusal(with_line(march(), 241, "2027-04-30 09:19:50,,,,,,,"), open: open) is none
  expect refusal(with_line(march(), 241, "2027-04-30 09:20:00,,,,,,,"), open: open)
    == some((some(241), "your passages would last over 60 days in all"))
}

test "a passage may touch another, but not share a second with it or have it in a gap" {
  open = [read_lines(march())]
  overlaps = "this passage overlaps log.csv in time"
  expect refusal(lines_from("2027-03-01 10:30:00", 30), open: open) is none
  expect refusal(lines_from("2027-03-01 09:45:00", 30), open: open) is none
  expect refusal(lines_from("2027-03-01 10:29:50", 30), open: open) == some((some(2), overlaps))
  expect refusal(lines_from("2027-03-01 09:45:10", 30), open: open) == some((some(31), overlaps))
  expect refusal([header, "2027-03-01 09:00:00,,,,,,,", "2027-03-01 11:00:00,,,,,,,"], open: open)
    == some((some(3), overlaps))
}

test "the first bad line is the one that's named, and blank lines are counted" {
  lines = with_line(with_line(with_sails(march(), 11), 200, "bad"), 100, "")
  expect refusal(lines)?.0 == 12
  expect refusal(with_line(with_line(march(), 200, "bad"), 100, ""))?.0 == 200
}

table EmptyLine | text: Str {
  nothing       | ""
  space         | " "
  one_comma     | ","
  cleared_row   | ",,,,,,,"
  wider_row     | " ,\t,,,,,,,,"
  quoted        | `"",""," "`
}

// A line of a file that has a header and three rows, or the end of that file.
type LinePlace = Int where 0 <= it <= 4

test "empty lines change nothing but the numbers of the lines below them, wherever they are" (
  empties: List<(LinePlace, EmptyLine)>,
  bad: LinePlace,
  has_mark: Bool,
) {
  ending = each("\n", "\r\n", "\r")
  var plain = lines_from("2027-03-01 09:50:00", 3), text = if has_mark { "\u{feff}" } else { "" }
  if bad < plain.size { plain[bad] = plain[bad].replace(",", ",?") }
  for at in 0..=plain.size {
    for (place, empty) in empties {
      if place == at { text += "{empty.text}{ending}" }
    }

    if plain.get(at) is some(line) { text += "{line}{ending}" }
  }

  if refusal(plain) is some((_, problem)) {
    line = bad + 1 + empties.count(empty => empty.0 <= bad)
    expect text_refusal(text) == some((some(line), problem))
  } else {
    expect bad == plain.size and read_log("log.csv", text, []) == read_lines(plain)
  }
}

test "a file of nothing but empty lines has no rows" (empties: List<EmptyLine>) {
  expect refusal(empties.map(empty => "{empty.text}")) == some((none, "it has no rows"))
}
