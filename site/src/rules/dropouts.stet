// Fills in the short dropouts of a log, so that steady sailing carries on through them.
import ./logbook { Reading }
import ./maneuvers { find_maneuvers, find_near_gaps }

pub const longest_dropout = 3

pub fn fill_dropouts(edit readings: List<Reading?>) {
  var last_whole: Size? = none
  for at in 0..readings.size {
    if readings[at] is none { continue }
    if last_whole is some(last) and 0 < at - last - 1 <= longest_dropout {
      filled = readings[last].map(reading => Reading { ..reading, is_filled_in: true })
      readings[last + 1..at].fill(filled)
    }

    last_whole = at
  }
}

// Filling in must not put a turn or a sail change in a steady stretch. So the dropout at each of
// these places becomes a gap again, unless that reading is cut anyway.
pub fn keep_out_of_stretches(edit readings: List<Reading?>, places: [Size]) {
  if places.is_empty() { return }
  samples = readings.map(reading => reading?.sample())
  (near_gaps, maneuvers) = (find_near_gaps(samples), find_maneuvers(samples))
  for at in places {
    if not near_gaps[at] and maneuvers[at] is none { empty_dropout(edit readings, at) }
  }
}

fn empty_dropout(edit readings: List<Reading?>, at: Size) {
  var from = at, to = at
  while from > 0 and readings[from - 1]?.is_filled_in == true { from -= 1 }
  while to < readings.size and readings[to]?.is_filled_in == true { to += 1 }
  readings[from..to].fill(none)
}
