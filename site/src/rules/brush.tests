import ./samples { flown, ines, j1, mere, tomas }

fn sailed(minutes: Int, waves: Int, hour: Int, watch: Watch) -> Stretch {
  Stretch { ..flown(j1, minutes, 800), waves, hour, watch }
}

const stretches = [
  sailed(1, 49, 19, ines),
  sailed(2, 50, 20, tomas),
  sailed(4, 99, 5, ines),
  sailed(8, 900, 6, mere),
  Stretch { ..sailed(16, 50, 12, ines), cell: none },
]

fn minutes(brush: Brush) -> Int {
  brush.select(stretches).sum(stretch => stretch.seconds()) / 60
}

test "each brush takes its lower edge and leaves out its upper" {
  expect minutes(Brush {}) == 15
  expect minutes(Brush { waves: Span { from: 2, to: 4 } }) == 6
  expect minutes(Brush { waves: Span { from: 15, to: 16 } }) == 8
  expect minutes(Brush { hours: night_hours }) == 6
  expect minutes(Brush { hours: night_hours, skipped: [tomas] }) == 4
  expect minutes(Brush { waves: Span { from: 2, to: 2 } }) == 0
}

test "a histogram heeds the other brushes, and not its own" {
  brush = Brush { hours: night_hours, skipped: [tomas] }
  expect brush.watch_bars(stretches) == [240, 120, 0, 0, 0, 0]
  expect brush.wave_bars(stretches)[..5] == [0, 0, 0, 240, 0]
  expect brush.hour_bars(stretches).filter(seconds => seconds > 0) == [480, 60, 240]
}
