// Fills in the short dropouts of a log, so that steady sailing carries on through them.
import ./logbook { Reading }

pub const longest_dropout = 3

pub fn fill_dropouts(edit readings: List<Reading?>) {
  var last_whole: Size? = none
  for at in 0..readings.size {
    if readings[at] is none { continue }
    if last_whole is some(last) and 0 < at - last - 1 <= longest_dropout {
      filled = readings[last].map(reading => Reading { ..reading, is_filled_in: true })
      readings[last + 1..at].fill(filled)
    }

    last_whole = at
  }
}
