import ./brush { Brush }
import ./ledger { Ledger }
import ./logbook { Time }
import ./samples { plain_reading }

fn passage(start: Time, minutes: Int) -> Logbook {
  Logbook { start, readings: List.filled(minutes * 6, some(plain_reading)) }
}

test "two passages that touch still have an end each, and no stretch joins them" {
  season = Season([passage(0, 20), passage(120, 20)])
  expect season.stretches.map(it => (Int(it.began), it.ended())) == [(24, 102), (144, 222)]
  expect Ledger(season, Brush {}) == Ledger { charted: 1560, near_gaps: 840 }
}

test "the time between passages isn't counted" {
  season = Season([passage(0, 20), passage(900_000, 5)])
  expect season.seconds() == 1500
  expect Ledger(season, Brush {}) == Ledger { charted: 780, near_gaps: 720 }
}

test "a step goes from one passage to the next, and stops at the season's ends" {
  season = Season([passage(100, 10), passage(1000, 10)])
  expect [season.step(158, 1), season.step(159, 1), season.step(157, 6)] == [159, 1000, 1000]
  expect [season.step(1001, -1), season.step(1000, -1), season.step(1002, -6)] == [1000, 159, 159]
  expect [season.step(102, -6), season.step(1057, 6)] == [100, 1059]
}

test "a time outside the passages is moved into one, and only their readings are counted" {
  season = Season([passage(100, 10), passage(1000, 10)])
  expect [0, 130, 999, 1000, 5000].map(time => season.time_in_log(time))
    == [100, 130, 159, 1000, 1059]
  expect [100, 159, 1000, 1059].map(time => season.readings_before(time)) == [0, 59, 60, 119]
}
