import ./samples { c0, held, reaching, steered }

// The first and the last reading that are blamed on a maneuver.
fn spoiled(log: [Sample?], maneuver: Maneuver) -> (Int?, Int?) {
  found = find_maneuvers(log)
  (found.find_where(it => it == maneuver), found.find_last_where(it => it == maneuver))
}

test "a sail change spoils three minutes before it and four after" {
  log = held(10, reaching) + held(10, Sample { ..reaching, sail: c0 })
  expect spoiled(log, :sail_change) == (some(42), some(83))
  expect spoiled(log, :turn) == (none, none)
}

test "a gybe is a turn, however little the heading changes" {
  log = held(10, reaching) + held(10, Sample { ..reaching, tack: :port })
  expect spoiled(log, :turn) == (some(54), some(71))
}

test "a swing of just over eight degrees is a turn, and one of eight across north is not" {
  expect spoiled(held(10, reaching) + held(10, Sample { ..reaching, heading: 801 }), :turn)
    == (some(54), some(73))
  expect spoiled(held(10, reaching) + held(10, Sample { ..reaching, heading: 35_200 }), :turn)
    == (none, none)
}

test "a turn during a sail change counts as the sail change" {
  log = held(10, reaching) + held(10, Sample { ..reaching, sail: c0, heading: 4000 })
  expect spoiled(log, :turn) == (none, none)
}

test "the margins stop at the ends of the log" {
  log = held(1, reaching) + held(1, Sample { ..reaching, sail: c0 })
  expect spoiled(log, :sail_change) == (some(0), some(11))
  expect find_maneuvers([]).is_empty()
}

test "a swing is a turn if it takes 10, 20 or 30 seconds, and not if it takes 40" {
  between = each(0..=3)
  swing = steered([352] + List.filled(between, 0) + [8])
  log = held(10, reaching) + swing + held(10, reaching)
  expect spoiled(log, :turn)
    == if between < 3 { (some(55 + between), some(72 + between)) } else { (none, none) }
}

test "a swing is found in a log's first readings, and in its last" {
  expect spoiled(steered([0, 352, 8]) + held(10, reaching), :turn) == (some(0), some(13))
  expect spoiled(held(10, reaching) + steered([352, 8]), :turn) == (some(55), some(61))
}
