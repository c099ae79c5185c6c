// What the words in README.md mean. The claims are written in these terms.
//
// This file imports only types, and writes each limit out as the README gives it. Keep it so: if it
// shared a function or a constant with the code, one slip would change a rule and its claim
// together. Speeds, angles and heights are in hundredths.
import ./boat { Sail }
import ./brush { Brush }
import ./cutting { Fate, Piece }
import ./focus { Focus }
import ./grid { Cell }
import ./logbook { Logbook, Reading, Sample }
import ./stretch { Stretch }

// The seconds from one reading to another.
pub spec fn elapsed(from: Int, to: Int) -> Int { (to - from) * 10 }

// A passage lasts from its first reading until ten seconds after its last.
pub spec fn length(passage: Logbook) -> Int { elapsed(0, passage.readings.size) }

pub spec fn ends_before(earlier: Logbook, later: Logbook) -> Bool {
  length(earlier) <= elapsed(earlier.start, later.start)
}

// One, two or three readings are missing between two whole rows.
pub spec fn is_dropout(log: [Reading?], from: Int, to: Int) -> Bool {
  0 < from < to < log.size
    and to - from <= 3
    and log[from - 1] is not none
    and log[to] is not none
    and every at in from..to { log[at] is none }
}

pub spec fn is_in_dropout(log: [Reading?], at: Int) -> Bool {
  any from in 0..=at {
    any to in at + 1..log.size { is_dropout(log, from, to) }
  }
}

// A reading has all the values of a row, and says that it was filled in.
pub spec fn is_filled_from(reading: Reading?, row: Reading?) -> Bool {
  reading is some(filled)
    and row is some(whole)
    and identical(filled, Reading { ..whole, is_filled_in: true })
}

// A figure is an instrument's reading to the nearest hundredth, give or take a float's error.
pub spec fn is_rounded(hundredths: Int, reading: F64) -> Bool {
  (F64(hundredths) - reading * 100.0).abs() <= 0.500_001
}

// A heading that rounds up to 360 degrees is north.
pub spec fn is_rounded_heading(hundredths: Int, reading: F64) -> Bool {
  is_rounded(hundredths, reading) or (hundredths == 0 and is_rounded(36_000, reading))
}

// Two headings are within 8 degrees, perhaps with north between them.
pub spec fn is_one_course(a: Sample, b: Sample) -> Bool {
  (a.heading - b.heading).abs() <= 800 or (a.heading - b.heading).abs() >= 35_200
}

// A turn is timed at the reading that shows the new tack, or at the later reading of a swing.
pub spec fn is_turn(log: [Sample?], at: Int) -> Bool {
  0 < at < log.size
    and log[at] is some(now)
    and ((log[at - 1] is some(last) and last.tack != now.tack) or any earlier in 0..at {
      elapsed(earlier, at) <= 30 and log[earlier] is some(then) and not is_one_course(then, now)
    })
}

pub spec fn is_sail_change(log: [Sample?], at: Int) -> Bool {
  0 < at < log.size and log[at] is some(now) and log[at - 1] is some(last) and now.sail != last.sail
}

pub spec fn is_near_turn(log: [Sample?], at: Int) -> Bool {
  any turn in 0..log.size { is_turn(log, turn) and -60 <= elapsed(turn, at) < 120 }
}

pub spec fn is_near_sail_change(log: [Sample?], at: Int) -> Bool {
  any change in 0..log.size {
    is_sail_change(log, change) and -180 <= elapsed(change, at) < 240
  }
}

// A reading is in the 4 minutes after a gap or its passage's start, or in the 3 before a gap or its
// end. A gap is near itself.
pub spec fn is_near_gap(log: [Sample?], at: Int) -> Bool {
  elapsed(0, at) < 240 or elapsed(at, log.size) <= 180 or any gap in 0..log.size {
    log[gap] is none and elapsed(gap + 1, at) < 240 and elapsed(at, gap) <= 180
  }
}

pub spec fn is_in_a_margin(log: [Sample?], at: Int) -> Bool {
  is_near_gap(log, at) or is_near_turn(log, at) or is_near_sail_change(log, at)
}

spec fn are_alike(one: Sample?, another: Sample?) -> Bool {
  one is some(a)
    and another is some(b)
    and -200 <= a.wind_speed - b.wind_speed <= 200
    and -150 <= a.boat_speed - b.boat_speed <= 150
    and -800 <= a.wind_angle - b.wind_angle <= 800
    and is_one_course(a, b)
    and a.watch == b.watch
}

// The whole hours on the clock at a reading, in a log whose first reading is at `start`.
spec fn hours_at(start: Int, at: Int) -> Int { elapsed(0, start + at) / 3600 }

// The boat is making a knot or more.
spec fn is_under_way(reading: Sample?) -> Bool {
  reading is some(sample) and sample.boat_speed >= 100
}

// The readings are within one hour of the clock, clear of every gap and maneuver, under way, and
// all alike.
pub spec fn is_calm(log: [Sample?], start: Int, from: Int, to: Int) -> Bool {
  0 <= from < to <= log.size
    and hours_at(start, from) == hours_at(start, to - 1)
    and (every at in from..to {
      not is_near_gap(log, at) and not is_near_turn(log, at) and not is_near_sail_change(log, at)
    })
    and (every at in from..to { is_under_way(log[at]) })
    and (every later in from..to {
      every at in from..later { are_alike(log[at], log[later]) }
    })
}

pub spec fn is_steady(log: [Sample?], start: Int, from: Int, to: Int) -> Bool {
  elapsed(from, to) >= 180 and is_calm(log, start, from, to)
}

// Why a reading is discarded. An unsettled one is where no steady three minutes begin.
pub spec fn is_reason(log: [Sample?], start: Int, at: Int, fate: Fate) -> Bool {
  if log.get(at) is some(none) { return fate == :no_readings }
  if is_near_gap(log, at) { return fate == :near_gap }
  if is_near_sail_change(log, at) { return fate == :sail_change }
  if is_near_turn(log, at) { return fate == :turn }
  fate == :unsettled and not is_steady(log, start, at, at + 18)
}

// A stretch goes on for as long as it can, and a discarded piece has its reason throughout.
pub spec fn is_fair(log: [Sample?], start: Int, piece: Piece) -> Bool {
  if piece.fate == :steady {
    return is_steady(log, start, piece.from, piece.to)
      and not is_steady(log, start, piece.from, piece.to + 1)
  }

  every at in piece.from..piece.to { is_reason(log, start, at, piece.fate) }
}

// A cell is 2 knots by 10 degrees, from 4 knots and 40 degrees. The last column takes in a dead
// run, which is exactly 180 degrees.
pub spec fn holds(cell: Cell, wind_speed: Int, wind_angle: Int) -> Bool {
  400 + 200 * cell.row <= wind_speed < 600 + 200 * cell.row
    and 4000 + 1000 * cell.column <= min(wind_angle, 17_999) < 5000 + 1000 * cell.column
}

pub spec fn is_on_map(wind_speed: Int, wind_angle: Int) -> Bool {
  400 <= wind_speed < 2800 and wind_angle >= 4000
}

// To the nearest whole number, with a half rounded up.
spec fn mean(total: Int, count: Int) -> Int {
  if count > 0 { (total + count / 2) / count } else { 0 }
}

// A stretch's figures are the means of its own readings.
pub spec fn has_true_means(log: [Sample?], stretch: Stretch) -> Bool {
  if stretch.to > log.size { return false }
  own = log[stretch.from..stretch.to].filter_map(sample => sample)
  stretch.wind_speed == mean(own.sum(sample => sample.wind_speed), own.size)
    and stretch.wind_angle == mean(own.sum(sample => sample.wind_angle), own.size)
    and stretch.boat_speed == mean(own.sum(sample => sample.boat_speed), own.size)
    and stretch.waves == mean(own.sum(sample => sample.waves), own.size)
}

// Every one of a stretch's readings has its sail, its tack, its watch and its hour of the clock.
pub spec fn has_true_labels(log: [Sample?], start: Int, stretch: Stretch) -> Bool {
  stretch.to <= log.size
    and stretch.began == start + stretch.from
    and every at in stretch.from..stretch.to {
      log[at] is some(sample)
        and sample.sail == stretch.sail
        and sample.tack == stretch.tack
        and sample.watch == stretch.watch
        and hours_at(start, at) % 24 == stretch.hour
    }
}

// A stretch is filed in the cell that holds its wind, or in none if that's off the map.
pub spec fn has_true_cell(stretch: Stretch) -> Bool {
  match stretch.cell {
    some(cell) => holds(cell, stretch.wind_speed, stretch.wind_angle)
    none => not is_on_map(stretch.wind_speed, stretch.wind_angle)
  }
}

pub spec fn time_in(stretches: [Stretch]) -> Int {
  stretches.sum(stretch => elapsed(stretch.from, stretch.to))
}

pub spec fn time_under(stretches: [Stretch], sail: Sail) -> Int {
  time_in(stretches.filter(stretch => stretch.sail == sail))
}

pub spec fn distance_in(stretches: [Stretch]) -> Int {
  stretches.sum(stretch => stretch.level_speed * elapsed(stretch.from, stretch.to))
}

// A sail's mean leveled speed over its time, to the nearest hundredth of a knot.
pub spec fn speed_under(stretches: [Stretch], sail: Sail) -> Int {
  seconds = time_under(stretches, sail)
  distance = distance_in(stretches.filter(stretch => stretch.sail == sail))
  if seconds > 0 { (distance + seconds / 2) / seconds } else { 0 }
}

// A sail has enough time, so has a rival, and it's faster than every rival that has.
pub spec fn wins(stretches: [Stretch], enough: Int, sail: Sail) -> Bool {
  time_under(stretches, sail) >= enough
    and (any rival: Sail { rival != sail and time_under(stretches, rival) >= enough })
    and every rival: Sail {
      rival == sail
        or time_under(stretches, rival) < enough
        or speed_under(stretches, rival) < speed_under(stretches, sail)
    }
}

// A brush counts waves in bars of 25 cm, the last of which has all from 3.75 m up, and it counts
// hours from 06:00.
pub spec fn passes(brush: Brush, stretch: Stretch) -> Bool {
  since_dawn = if stretch.hour >= 6 { stretch.hour - 6 } else { stretch.hour + 18 }
  brush.waves.from * 25 <= min(stretch.waves, 375) < brush.waves.to * 25
    and brush.hours.from <= since_dawn < brush.hours.to
    and not brush.skipped.has(stretch.watch)
}

pub spec fn time_cut_as(pieces: [Piece], fate: Fate) -> Int {
  pieces.sum(piece => if piece.fate == fate { elapsed(piece.from, piece.to) } else { 0 })
}

// The cell is the one that was clicked, or is on either side of the boundary that was.
pub spec fn touches(focus: Focus, cell: Cell?) -> Bool {
  match focus {
    :cell(clicked) => cell == clicked
    :edge(edge) => cell == edge.from or cell == edge.to
  }
}
