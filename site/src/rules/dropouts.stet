// The rule for dropouts. A short run of missing readings is filled in, so that steady sailing
// carries on through it, unless that would hide a turn or a sail change that her file records.
import ./logbook { Reading, Sample, angle_between, round_heading }
import ./maneuvers { turn_readings, turn_swing }
import ./terms { elapsed, is_dropout, is_filled_from, is_in_a_margin, is_in_dropout }

pub const longest_dropout = 3

// A row with an empty value gives no reading, but may still record a turn or a sail change. Its
// sail is a name, since one that's in no whole row has no number.
pub data PartialRow { heading: F64?, awa: F64?, sail: Text? }

// The partial rows of one file, by their places in its log.
pub type PartialRows = Map<Size, PartialRow>

// The whole rule. `sail_names` has the name of each sail that the readings number.
pub fn mend_dropouts(edit readings: List<Reading?>, rows: PartialRows, sail_names: [Text]) {
  spec recorded = old readings
  claim readings.size == recorded.size

  // The harms: a recorded reading that's changed, and one that's made up outside a dropout or
  // without saying so.
  claim every at in 0..recorded.size {
    if recorded[at]?.is_filled_in == false { identical(readings[at], recorded[at]) }
  }

  claim every at in 0..recorded.size {
    if recorded[at] is none and readings[at] is not none {
      is_in_dropout(recorded, at) and is_filled_at(readings, at)
    }
  }

  fill_dropouts(edit readings)
  hiding = places_that_hide_a_maneuver(readings, rows, sail_names)
  leave_as_gaps(edit readings, hiding)
}

// Each dropout that's over before `end` is filled in from the row before it.
spec fn is_filled_up_to(readings: [Reading?], recorded: [Reading?], end: Int) -> Bool {
  readings.size == recorded.size and every to in 0..end {
    every from in 0..to {
      if is_dropout(recorded, from, to) {
        every at in from..to { is_filled_from(readings[at], recorded[from - 1]) }
      }
    }
  }
}

fn fill_dropouts(edit readings: List<Reading?>) {
  spec recorded = old readings
  claim is_filled_up_to(readings, recorded, recorded.size)
  claim every at in 0..recorded.size {
    is_in_dropout(recorded, at) or identical(readings[at], recorded[at])
  }

  // The harms: a reading that passes for a recorded one, and a recorded one that's lost.
  claim every at in 0..recorded.size {
    if readings[at]?.is_filled_in != true or recorded[at] is not none {
      identical(readings[at], recorded[at])
    }
  }

  var last_whole: Size? = none
  for at in 0..readings.size {
    // A run is only known to be a dropout at the whole row that ends it, and is filled in then.
    invariant is_filled_up_to(readings, recorded, at)
    invariant if last_whole is some(last) { last < at and recorded[last] is not none }
    invariant every later in (last_whole else -1) + 1..at { recorded[later] is none }
    invariant every i in 0..recorded.size {
      identical(readings[i], recorded[i])
        or (i < at and is_in_dropout(recorded, i) and readings[i]?.is_filled_in == true)
    }

    if readings[at] is none { continue }
    if last_whole is some(last) and 0 < at - last - 1 <= longest_dropout {
      filled = readings[last].map(reading => Reading { ..reading, is_filled_in: true })
      readings[last + 1..at].fill(filled)
    }

    last_whole = at
  }
}

// The places where a filled-in reading stands for a row that records a turn or a sail change.
fn places_that_hide_a_maneuver(
  readings: [Reading?],
  rows: PartialRows,
  sail_names: [Text],
) -> List<Size> {
  var places = List<Size>()
  for at, row in rows {
    before = readings[at] else continue  // It's a copy of the last whole row.
    has_changed_sail = row.sail is some(sail) and sail != sail_names[Int(before.sail)]

    // The true wind is always on the same side as the wind that's felt.
    has_tacked = row.awa is some(awa) and (awa < 0.0) != (before.apparent.angle < 0.0)
    if has_changed_sail or has_tacked or has_swung(readings, rows, at) { places.push(at) }
  }

  places
}

// A row records a swing if it's either one of the swing's two readings.
fn has_swung(readings: [Reading?], rows: PartialRows, at: Size) -> Bool {
  heading = recorded_heading(readings, rows, at) else return false
  for near in max(0, at - turn_readings)..min(readings.size, at + turn_readings + 1) {
    other = recorded_heading(readings, rows, near) else continue
    if angle_between(round_heading(heading), round_heading(other)) > turn_swing { return true }
  }

  false
}

fn recorded_heading(readings: [Reading?], rows: PartialRows, at: Size) -> F64? {
  if readings[at] is some(reading) and not reading.is_filled_in { return reading.heading }
  rows.get(at)?.heading
}

// The dropout at each of these places becomes a gap again.
fn leave_as_gaps(edit readings: List<Reading?>, places: [Size]) {
  spec filled = old readings
  claim loses_only_what_it_must(readings, filled, places)
  claim every place in places {
    if is_filled_at(filled, place) { readings[place] is none }
  }

  // The harm: a stretch in the margins of that maneuver. The widest are a sail change's, and if the
  // old sail is back in the next row, that's a change too.
  claim every place in places {
    if is_filled_at(filled, place) {
      every at in 0..filled.size {
        if -180 <= elapsed(place, at) and elapsed(place + 1, at) < 240 {
          is_in_a_margin(samples_of(readings), at)
        }
      }
    }
  }

  for at in places { empty_dropout(edit readings, at) }
}

// A reading is as it was, unless its dropout had one of the places.
spec fn loses_only_what_it_must(readings: [Reading?], filled: [Reading?], places: [Size]) -> Bool {
  readings.size == filled.size and every at in 0..filled.size {
    identical(readings[at], filled[at])
      or (readings[at] is none and any place in places { are_filled_together(filled, place, at) })
  }
}

spec fn is_filled_at(readings: [Reading?], at: Int) -> Bool {
  0 <= at < readings.size and readings[at]?.is_filled_in == true
}

spec fn samples_of(readings: [Reading?]) -> [Sample?] { readings.map(reading => reading?.sample()) }

spec fn are_filled_together(readings: [Reading?], one: Int, another: Int) -> Bool {
  every at in min(one, another)..=max(one, another) { is_filled_at(readings, at) }
}

fn empty_dropout(edit readings: List<Reading?>, at: Size) {
  spec filled = old readings
  claim readings.size == filled.size
  claim if is_filled_at(filled, at) { readings[at] is none }
  claim every i in 0..filled.size {
    identical(readings[i], filled[i])
      or (readings[i] is none and are_filled_together(filled, at, i))
  }

  if readings[at]?.is_filled_in != true { return }
  var from = at, to = at + 1
  while from > 0 and readings[from - 1]?.is_filled_in == true { from -= 1 }
  while to < readings.size and readings[to]?.is_filled_in == true { to += 1 }
  readings[from..to].fill(none)
}
