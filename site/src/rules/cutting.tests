import ./samples { c0, held, mere, reaching, steered }

fn whole_outline(log: [Sample?], start: Time = 0) -> List<(Int, Int, Fate)> {
  cut(log, start).map(piece => (Int(piece.from), Int(piece.to), piece.fate))
}

// How some readings are cut when they're all that's left of a passage without its ends.
fn outline(log: [Sample?], start: Time = 360) -> List<(Int, Int, Fate)> {
  whole = whole_outline(held(4, log[0]) + log + held(3, log[log.size - 1]), start: start - 24)
  whole[1..whole.size - 1].map(((from, to, fate)) => (from - 24, to - 24, fate))
}

test "a passage's first four minutes and its last three are cut" {
  expect whole_outline(held(10, reaching))
    == [(0, 24, :near_gap), (24, 42, :steady), (42, 60, :near_gap)]
  expect whole_outline(held(5, reaching)) == [(0, 30, :near_gap)]
  expect whole_outline([]).is_empty()
}

test "an end outranks a turn and a sail change, which have what's left of their margins" {
  log = held(3, Sample { ..reaching, tack: :port })
    + held(12, reaching)
    + held(5, Sample { ..reaching, sail: c0 })
  expect whole_outline(log) == [
    (0, 24, :near_gap), (24, 30, :turn), (30, 72, :steady), (72, 102, :sail_change),
    (102, 120, :near_gap),
  ]
}

test "one missing reading is cut with three minutes before it and four after" {
  expect outline(held(10, reaching) + [none] + held(10, reaching)) == [
    (0, 42, :steady), (42, 60, :near_gap), (60, 61, :no_readings), (61, 85, :near_gap),
    (85, 121, :steady),
  ]
}

test "a tack and a sail change that a gap hides cost no more than the gap" {
  after = Sample { ..reaching, sail: c0, heading: 17_000, tack: :port }
  expect outline(held(10, reaching) + [none] + held(10, after))
    == outline(held(10, reaching) + [none] + held(10, reaching))
}

test "a passage may begin in a gap, or be all gap" {
  expect whole_outline(held(1, none) + held(10, reaching))
    == [(0, 6, :no_readings), (6, 30, :near_gap), (30, 48, :steady), (48, 66, :near_gap)]
  expect whole_outline(held(10, none)) == [(0, 60, :no_readings)]
}

test "a sail change is cut from between two stretches" {
  log = held(10, reaching) + held(10, Sample { ..reaching, sail: c0 })
  expect outline(log) == [(0, 42, :steady), (42, 84, :sail_change), (84, 120, :steady)]
}

test "a tack is cut from between two stretches" {
  log = held(10, reaching) + held(10, Sample { ..reaching, heading: 17_000, tack: :port })
  expect outline(log) == [(0, 54, :steady), (54, 74, :turn), (74, 120, :steady)]
}

test "a quick swing that comes back to its course is cut as a turn" {
  log = held(10, reaching) + steered([352, 8]) + held(10, reaching)
  expect outline(log) == [(0, 55, :steady), (55, 73, :turn), (73, 122, :steady)]
}

test "a gust is unsettled" {
  log = held(5, reaching) + held(2, Sample { ..reaching, wind_speed: 1501 }) + held(5, reaching)
  expect outline(log) == [(0, 30, :steady), (30, 42, :unsettled), (42, 72, :steady)]
}

test "a stopped boat is unsettled, unless it's cut for another reason" {
  stopped = Sample { ..reaching, boat_speed: 0 }
  log = held(5, reaching) + held(5, stopped) + held(5, Sample { ..stopped, sail: c0 })
  expect outline(log)
    == [(0, 30, :steady), (30, 42, :unsettled), (42, 84, :sail_change), (84, 90, :unsettled)]
}

test "a turn that's too slow to notice still isn't steady" {
  log = List.filled_by(60, at => some(Sample { ..reaching, heading: at * 100 }))
  expect outline(log) == [(0, 60, :unsettled)]
}

test "a stretch ends on the hour, and when the watch changes" {
  log = held(70, reaching) + held(5, Sample { ..reaching, watch: mere })
  expect outline(log) == [(0, 360, :steady), (360, 420, :steady), (420, 450, :steady)]
}

test "it's the clock's hour that ends a stretch, whenever the log began" {
  expect outline(held(80, reaching), start: 9 * 360 + 301)
    == [(0, 59, :steady), (59, 419, :steady), (419, 480, :steady)]
}

test "three minutes make a stretch, and ten seconds less don't" {
  expect outline(held(3, reaching)) == [(0, 18, :steady)]
  expect outline(held(3, reaching)[1..]) == [(0, 17, :unsettled)]
}

test "each instrument may wander up to its limit, and no further" {
  for (inside, outside) in [
    (Sample { ..reaching, wind_speed: 1500 }, Sample { ..reaching, wind_speed: 1501 }),
    (Sample { ..reaching, boat_speed: 650 }, Sample { ..reaching, boat_speed: 649 }),
    (Sample { ..reaching, wind_angle: 10_300 }, Sample { ..reaching, wind_angle: 10_301 }),
  ] {
    expect outline(held(2, reaching) + held(2, inside)) == [(0, 24, :steady)]
    expect outline(held(2, reaching) + held(2, outside)) == [(0, 24, :unsettled)]
  }
}
