// The ship's clock in her own logs, which counts from the first day of the year 0.
import time { Date, TimeOfDay }
import ../rules/logbook { Time, readings_per_day, seconds_per_reading }

const first_day_number = -719_528
const seconds_per_day = readings_per_day * seconds_per_reading

// The seconds on the clock at a time such as 2027-03-01 09:50:00.
pub fn parse_seconds(text: Str) -> Int? {
  (day, some(clock)) = text.cut(' ') else return none
  if clock.size != "09:50:00".size { return none }
  (date, of_day) = (try Date.parse(day), try TimeOfDay.parse(clock))
  (date.day_number() - first_day_number) * seconds_per_day + of_day.ms_since_midnight() / 1000
}

pub fn date_of(at: Time) -> Date {
  Date.from_day_number(at / readings_per_day + first_day_number)
}

// As in "2027-03-01 09:50:00".
pub fn timestamp(at: Time) -> Text {
  seconds = at % readings_per_day * seconds_per_reading
  parts = [seconds / 3600, seconds / 60 % 60, seconds % 60].map(part => part.zero_pad(2))
  "{date_of(at)} {parts.join(":")}"
}

expect parse_seconds("0000-01-02 00:01:10") == 86_470
expect parse_seconds("2027-02-29 09:50:00") is none

type DrawnTime = Int where 0 <= it < 10_000 * 365 * readings_per_day

test "a time reads back as it's written" (at: DrawnTime) {
  expect parse_seconds(timestamp(at)) == at * 10
}
