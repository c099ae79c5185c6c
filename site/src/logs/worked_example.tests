import ../rules/brush { Brush, night_hours }
import ../rules/contest { Win }
import ../rules/grid { Cell }
import ../rules/ledger { Ledger }
import ../rules/sail_map { SailMap }
import ../rules/samples { a3, c0 }
import ../rules/season { Season }

// There are six turns of 200 seconds, four sail changes of 420, a gust, a calm and two ends.
test "the four hours are all accounted for" {
  season = Season([logbook()])
  whole = Ledger {
    charted: 9960,
    off_map: 1020,
    sail_changes: 1680,
    turns: 1200,
    unsettled: 120,
    near_gaps: 420,
  }

  expect Ledger(season, Brush {}) == whole
  expect Ledger(season, Brush { hours: night_hours })
    == Ledger { ..whole, charted: 5220, brushed_out: 4740 }
}

test "bearing away from one cell to the next parts two stretches" {
  stretches = Season([logbook()]).stretches[..2]
  expect stretches.map(stretch => (stretch.wind_angle, stretch.seconds()))
    == [(10_500, 900), (11_500, 880)]
}

test "the kite wins at 115 degrees, but not at night" {
  stretches = Season([logbook()]).stretches
  cell = Cell { row: 4, column: 7 }
  expect SailMap(stretches, 600).at(cell).verdict == :won(Win { sail: a3, rival: c0, margin: 16 })
  expect SailMap(Brush { hours: night_hours }.select(stretches), 600).at(cell).verdict
    == :won(Win { sail: c0, rival: a3, margin: 30 })
}
