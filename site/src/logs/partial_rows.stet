// A row with an empty value gives no reading, but may still record a turn or a sail change.
import ../rules/logbook { Reading, angle_between, round_heading }
import ../rules/maneuvers { turn_readings, turn_swing }

pub data PartialRow { heading: F64?, awa: F64?, sail: Text? }

// The rows of one file, by their places in its log.
pub type PartialRows = Map<Size, PartialRow>

// The places of the rows that were filled in, and that record a turn or a sail change.
pub fn find_maneuvering(rows: PartialRows, readings: [Reading?], sails: [Text]) -> List<Size> {
  var places = List<Size>()
  for at, row in rows {
    before = readings[at] else continue  // It's a copy of the last whole row.
    has_changed_sail = row.sail is some(sail) and sail != sails[Int(before.sail)]

    // The true wind is always on the same side as the wind that's felt.
    has_tacked = row.awa is some(awa) and (awa < 0.0) != (before.apparent.angle < 0.0)
    if has_changed_sail or has_tacked or has_swung(rows, readings, at) { places.push(at) }
  }

  places
}

fn has_swung(rows: PartialRows, readings: [Reading?], at: Size) -> Bool {
  heading = recorded_heading(rows, readings, at) else return false
  for near in max(0, at - turn_readings)..min(readings.size, at + turn_readings + 1) {
    other = recorded_heading(rows, readings, near) else continue
    if angle_between(round_heading(heading), round_heading(other)) > turn_swing { return true }
  }

  false
}

fn recorded_heading(rows: PartialRows, readings: [Reading?], at: Size) -> F64? {
  if readings[at] is some(reading) and not reading.is_filled_in { return reading.heading }
  rows.get(at)?.heading
}
