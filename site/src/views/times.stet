// How the page writes the ship's time. Her logs have dates, and ours only count their days.
import ../logs/dates { date_of }
import ../rules/logbook { Time, readings_per_day, readings_per_minute, seconds_per_reading }
import ../state

// A time in the log that's shown, as in "Day 2, 04:35" or "2027-03-01 04:35".
pub fn clock(at: Time) -> Text {
  if state.is_own { with_date(at) } else { with_day_number(at) }
}

// The same to the second, as in "Day 2, 04:35:20".
pub fn exact_clock(at: Time) -> Text { "{clock(at)}:{seconds_of(at)}" }

pub fn time_of_day(at: Time) -> Text {
  minutes = at / readings_per_minute
  "{(minutes / 60 % 24).zero_pad(2)}:{(minutes % 60).zero_pad(2)}"
}

// From the first row of one of her passages to its last, whichever log is shown.
pub fn passage_dates(start: Time, end: Time) -> Text {
  last = end - 1
  ends = if date_of(last) == date_of(start) { time_of_day(last) } else { with_date(last) }
  "{with_date(start)} to {ends}"
}

fn with_date(at: Time) -> Text { "{date_of(at)} {time_of_day(at)}" }
fn with_day_number(at: Time) -> Text { "Day {at / readings_per_day + 1}, {time_of_day(at)}" }
fn seconds_of(at: Time) -> Text { (at % readings_per_minute * seconds_per_reading).zero_pad(2) }

expect with_day_number(6 * 360) == "Day 1, 06:00"
expect with_day_number(24 * 360 - 1) == "Day 1, 23:59"
expect seconds_of(24 * 360 - 1) == "50"
expect with_day_number(24 * 360) == "Day 2, 00:00"
