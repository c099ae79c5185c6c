import ../rules/logbook { Logbook }
import ../rules/survey { Survey }
import ./log_file { read_log }
import ./sample_files { as_text, march, with_values, without }

fn read_lines(lines: [Text]) -> Logbook { read_log("log.csv", as_text(lines), []).logbook }

// The seconds that are filled in, and those that are a gap.
fn outcome(lines: [Text]) -> (Int, Int) {
  logbook = read_lines(lines)
  (logbook.seconds_filled_in(), 10 * logbook.readings.count(reading => reading is none))
}

test "a dropout stays a gap, all of it, if one of its rows records a turn or a sail change" {
  values = each("98.01,5,,90,1,FR0,Anna", ",5,12,-90,1,FR0,Anna", "90,5,12,90,,MH0,Anna")
  lines = without(march(), ["10:10:00", "10:10:20", "10:20:00"])
  expect outcome(with_values(lines, "10:10:10", values)) == (10, 30)
}

test "a row that records no turn and no sail change is filled in, whatever else it has" {
  values = each("98,5,,90,1,FR0,Anna", "82,20,40,10,9,,Ben", ",,,,,,")
  expect outcome(with_values(march(), "10:10:00", values)) == (10, 0)
}

test "a swing is from any heading that's recorded within half a minute, in a whole row or not" {
  lines = with_values(march(), "10:10:00", "95,5,,90,1,FR0,Anna")
  other = each("86,5,12,90,1,FR0,Anna", "86,5,12,90,,FR0,Anna")
  expect outcome(with_values(lines, each("10:09:30", "10:10:30"), other)).0 == 0
  expect outcome(with_values(lines, each("10:09:20", "10:10:40"), other)).1 == 0
}

test "a dropout in a maneuver that the whole rows show is filled in, and cut with it" {
  after = each("130,5,12,90,1,FR0,Anna", "90,5,12,-90,1,FR0,Anna", "90,5,12,90,1,MH0,Anna")
  lines = march()
    .map(line => if "2027-03-01 10:10" < line < "3" { "{line.cut(',').0},{after}" } else { line })
  logbook = read_lines(with_values(lines, "10:10:00", after.replace(",12,", ",,")))
  expect logbook.seconds_filled_in() == 10 and not logbook.readings.has(none)
  expect not Survey(logbook).stretches.any(stretch => stretch.from <= 120 < stretch.to)
}

test "so is one that's too near a passage's start to be steady" {
  expect outcome(with_values(march(), "09:53:50", "130,5,,90,1,FR0,Anna")) == (10, 0)
  expect outcome(with_values(march(), "09:54:00", "130,5,,90,1,FR0,Anna")) == (0, 10)
}

type Place = Int where 0 <= it < 24
type Swing = Int where -9 <= it <= 9
type Kind = whole | partial | missing
data Row { kind: Kind, swing: Swing, is_port: Bool, is_other_sail: Bool }

const usual = Row { kind: :whole, swing: 0, is_port: false, is_other_sail: false }

type Change = swing(Swing) | tack | change_sail

// The harm, without looking at the rule. The changes are close together so that they meet, and the
// headings are on both sides of north.
test "no stretch has a turn or a sail change that's anywhere in the file" (
  changes: List<(Place, Kind, Change)>,
) {
  var rows = List.filled(240, usual)
  for (place, kind, change) in changes {
    rows[120 + place] = match change {
      :swing(swing) => Row { ..usual, kind, swing }
      :tack => Row { ..usual, kind, is_port: true }
      :change_sail => Row { ..usual, kind, is_other_sail: true }
    }
  }

  var lines = march()
  for at, row in rows {
    aws = if row.kind == :whole { "12" } else { "" }
    awa = if row.is_port { -90 } else { 90 }
    sail = if row.is_other_sail { "MH0" } else { "FR0" }
    line = "{lines[at + 1].cut(',').0},{row.swing.floor_mod(360)},5,{aws},{awa},1,{sail},Anna"
    lines[at + 1] = if row.kind == :missing { "" } else { line }
  }

  stretches = Survey(read_lines(lines)).stretches
  expect stretches.first()?.from == 24 and stretches.last()?.to == 222
  for stretch in stretches {
    for at in stretch.from..stretch.to {
      if rows[at].kind == :missing { continue }
      expect not rows[at].is_port and not rows[at].is_other_sail
      for earlier in rows[max(stretch.from, at - 3)..at] {
        expect earlier.kind == :missing or (earlier.swing - rows[at].swing).abs() <= 8
      }
    }
  }
}
