// Files with rows that are missing or have an empty value, from their text to their stretches.
import ../rules/stretch { Stretch }
import ../rules/survey { Survey }
import ./sample_files { march, read_lines, with_values, with_values_from, without }

// The seconds that are filled in, and those that are a gap.
fn outcome(lines: [Text]) -> (Int, Int) {
  logbook = read_lines(lines).logbook
  (logbook.seconds_filled_in(), 10 * logbook.readings.count(reading => reading is none))
}

test "a dropout stays a gap, all of it, if one of its rows records a turn or a sail change" {
  values = each("98.01,5,,90,1,FR0,Anna", ",5,12,-90,1,FR0,Anna", "90,5,12,90,,MH0,Anna")
  lines = without(march(), ["10:10:00", "10:10:20", "10:20:00"])
  expect outcome(with_values(lines, "10:10:10", values)) == (10, 30)
}

test "a row that records no turn and no sail change is filled in, whatever else it has" {
  values = each("98,5,,90,1,FR0,Anna", "82,20,40,10,9,,Ben", ",,,,,,")
  expect outcome(with_values(march(), "10:10:00", values)) == (10, 0)
}

test "a swing is from any heading that's recorded within half a minute, in a whole row or not" {
  lines = with_values(march(), "10:10:00", "95,5,,90,1,FR0,Anna")
  other = each("86,5,12,90,1,FR0,Anna", "86,5,12,90,,FR0,Anna")
  expect outcome(with_values(lines, each("10:09:30", "10:10:30"), other)).0 == 0
  expect outcome(with_values(lines, each("10:09:20", "10:10:40"), other)).1 == 0
}

test "a dropout that records a maneuver stays a gap, even if the whole rows show it too" {
  after = each("130,5,12,90,1,FR0,Anna", "90,5,12,-90,1,FR0,Anna", "90,5,12,90,1,MH0,Anna")
  lines = with_values_from(march(), "10:10:00", after)
  expect outcome(with_values(lines, "10:10:00", after.replace(",12,", ",,"))) == (0, 10)
}

test "so does one that's too near a passage's start to be steady" {
  at = each("09:50:10", "09:53:50", "09:54:00")
  expect outcome(with_values(march(), at, "130,5,,90,1,FR0,Anna")) == (0, 10)
}

test "a dropout that records nothing of a maneuver is filled in, and cut with it" {
  after = each("130,5,12,90,1,FR0,Anna", "90,5,12,-90,1,FR0,Anna", "90,5,12,90,1,MH0,Anna")
  lines = with_values_from(march(), "10:10:00", after)
  logbook = read_lines(with_values(lines, "10:10:00", ",5,12,,1,,Anna")).logbook
  expect logbook.seconds_filled_in() == 10 and not logbook.readings.has(none)
  expect not Survey(logbook).stretches.any(stretch => stretch.from <= 120 < stretch.to)
}

// What a row of a file records. One that's missing records nothing.
data Recorded { heading: Int? = 0, awa: Int? = 90, sail: Text? = "FR0", has_aws: Bool = true }

// The headings are on both sides of north.
type Swing = Int where -9 <= it <= 9
type Change = swing(Swing) | tack | change_sail
type Loss = nothing | aws | heading | awa | sail | row

// Events gather where a margin ends, which is where a filled-in row is next to a stretch.
table Spot        | first: Int {
  after_the_start | 16
  midway          | 110
  before_the_end  | 210
}

// Those at one spot are close together, so that they meet.
type Place = Int where 0 <= it < 24
type Rows = Int where 1 <= it <= 4

// Some rows lose a value, and make a change that's either undone after them or lasts.
data Event { spot: Spot, place: Place, rows: Rows, loss: Loss, change: Change, lasts: Bool }

fn recorded_with(events: [Event]) -> List<Recorded> {
  var rows = List.filled(240, Recorded {})
  for event in events {
    from = event.spot.first + event.place
    for at in from..if event.lasts { rows.size } else { from + event.rows } {
      match event.change {
        :swing(swing) => rows[at].heading = swing
        :tack => rows[at].awa = -(rows[at].awa else 90)
        :change_sail => rows[at].sail = if rows[at].sail == "FR0" { "MH0" } else { "FR0" }
      }
    }
  }

  for event in events {
    from = event.spot.first + event.place
    for at in from..from + event.rows {
      match event.loss {
        :nothing => {}
        :aws => rows[at].has_aws = false
        :heading => rows[at].heading = none
        :awa => rows[at].awa = none
        :sail => rows[at].sail = none
        :row => rows[at] = Recorded { heading: none, awa: none, sail: none, has_aws: false }
      }
    }
  }

  rows
}

fn written(rows: [Recorded]) -> List<Text> {
  var lines = march()
  for at, row in rows {
    heading = row.heading.map(it => "{it.floor_mod(360)}") else ""
    (aws, awa) = (if row.has_aws { "12" } else { "" }, row.awa.map(it => "{it}") else "")
    line = "{lines[at + 1].cut(',').0},{heading},5,{aws},{awa},1,{row.sail else ""},Anna"
    lines[at + 1] = if line.ends_with(",,5,,,1,,Anna") { "" } else { line }
  }

  lines
}

fn stretches_of(rows: [Recorded]) -> List<Stretch> {
  Survey(read_lines(written(rows)).logbook).stretches
}

// The harm, without looking at the rule. Here each event is one row in mid-passage, so any number
// of them leave the first stretch's start and the last one's end alone.
test "no stretch has a turn or a sail change that's anywhere in the file" (events: List<Event>) {
  rows = recorded_with(events.map(event => Event { ..event, spot: :midway, rows: 1, lasts: false }))
  stretches = stretches_of(rows)
  expect stretches.first()?.from == 24 and stretches.last()?.to == 222
  for stretch in stretches {
    for at in stretch.from..stretch.to {
      expect rows[at].awa != -90 and rows[at].sail != "MH0"
      heading = rows[at].heading else continue
      for earlier in rows[max(stretch.from, at - 3)..at].filter_map(row => row.heading) {
        expect (earlier - heading).abs() <= 8
      }
    }
  }
}

fn is_turn_at(rows: [Recorded], at: Int) -> Bool {
  last_awa = rows[..at].filter_map(row => row.awa).last()
  if rows[at].awa is some(awa) and last_awa is some(last) and awa != last { return true }
  heading = rows[at].heading else return false
  rows[max(0, at - 3)..at].filter_map(row => row.heading).any(it => (it - heading).abs() > 8)
}

fn is_sail_change_at(rows: [Recorded], at: Int) -> Bool {
  last_sail = rows[..at].last_where(row => row.sail is not none)?.sail
  rows[at].sail is some(sail) and last_sail is some(last) and sail != last
}

// This goes by the file alone, and knows nothing of dropouts.
test "no stretch has a reading within the margins of a maneuver that the file records" (
  events: List<Event>,
) {
  rows = recorded_with(events[..min(events.size, 6)])
  stretches = stretches_of(rows)
  expect not stretches.is_empty()
  for at in 0..rows.size {
    if is_turn_at(rows, at) {
      expect stretches.all(it => it.to <= at - 6 or it.from >= at + 12)
    }

    if is_sail_change_at(rows, at) {
      expect stretches.all(it => it.to <= at - 18 or it.from >= at + 24)
    }
  }
}
