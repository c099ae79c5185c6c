// A rule that's made for her logs must not move the figures of ours.
import ../rules/brush { Brush }
import ../rules/ledger { Ledger }
import ../rules/season { Season }

// The sums stand in for the stretches, which are too many to write out.
fn expect_stretches(season: Season, count: Int, sums: (Int, Int, Int)) {
  expect season.stretches.size == count
  expect season.stretches.sum(it => Int(it.from)) == sums.0
  expect season.stretches.sum(it => Int(it.to)) == sums.1
  expect season.stretches.sum(it => Int(it.level_speed)) == sums.2
}

test "the Atlantic log keeps its ledger and its stretches" {
  season = Season([Source.atlantic.logbook()])
  expect Ledger(season, Brush {}) == Ledger {
    charted: 1_236_640,
    off_map: 30_770,
    sail_changes: 240_780,
    turns: 163_030,
    unsettled: 142_760,
    near_gaps: 420,
  }

  expect_stretches(season, 1648, (150_202_712, 150_329_453, 1_599_729))
}

test "the Biscay log keeps its ledger and its stretches" {
  season = Season([Source.biscay.logbook()])
  expect Ledger(season, Brush {}) == Ledger {
    charted: 419_420,
    off_map: 11_600,
    sail_changes: 76_980,
    turns: 54_260,
    unsettled: 42_120,
    near_gaps: 420,
  }

  expect_stretches(season, 559, (16_779_757, 16_822_859, 535_844))
}

// Its ledger is worked out by hand in worked_example.tests.
test "the worked example keeps its stretches" {
  expect_stretches(Season([Source.example.logbook()]), 12, (8046, 9144, 10_774))
}
