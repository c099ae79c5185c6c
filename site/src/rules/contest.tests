import ./samples { a3, beam_cell, c0, flown, j1, j2 }

const ten_minutes = 600

fn verdict(stretches: [Stretch]) -> Verdict { Contest(stretches, beam_cell, ten_minutes).verdict }

test "the fastest sail wins, by its margin over the next" {
  expect verdict([flown(j1, 10, 800), flown(c0, 10, 850), flown(a3, 10, 830)])
    == :won(Win { sail: c0, rival: a3, margin: 20 })
}

test "a sail doesn't win until a rival has enough time too" {
  expect verdict([]) == :untested
  expect verdict([flown(c0, 9, 850), flown(j1, 9, 800)]) == :untested
  expect verdict([flown(c0, 50, 850), flown(j1, 9, 800)]) == :unrivaled(c0)
  expect verdict([flown(c0, 50, 850), flown(j1, 6, 800), flown(j1, 4, 800)]) is :won(_)
}

test "a lucky few minutes don't beat a sail that had a fair trial" {
  stretches = [flown(a3, 3, 990), flown(j1, 10, 800), flown(c0, 10, 850)]
  expect verdict(stretches) == :won(Win { sail: c0, rival: j1, margin: 50 })
  standings = Contest(stretches, beam_cell, ten_minutes).standings()
  expect standings.map(tally => (tally.sail, tally.has_enough))
    == [(c0, true), (j1, true), (a3, false)]
}

test "a rival's time in another cell doesn't count" {
  elsewhere = flown(j1, 30, 800, cell: Cell { row: 4, column: 6 })
  expect verdict([flown(c0, 10, 850), elsewhere]) == :unrivaled(c0)
}

test "a long stretch counts for more than a short one" {
  expect speed_under([flown(c0, 9, 800), flown(c0, 3, 1000), flown(j1, 5, 100)], c0) == 850
}

test "nobody wins a dead heat" {
  contest = Contest([flown(j1, 10, 800), flown(c0, 20, 800)], beam_cell, ten_minutes)
  expect contest.verdict is :dead_heat(_, _) and contest.winner() is none
}

test "a hundredth of a knot is enough to win" {
  contest = Contest([flown(j1, 10, 800), flown(c0, 10, 801)], beam_cell, ten_minutes)
  expect contest.verdict == :won(Win { sail: c0, rival: j1, margin: 1 })
  expect contest.winner() == c0
}

test "half a hundredth rounds up to a lead, and less is a dead heat" {
  expect verdict([flown(j1, 10, 800), flown(c0, 5, 800), flown(c0, 5, 801)]) is :won(_)
  expect verdict([flown(j1, 10, 800), flown(c0, 6, 800), flown(c0, 5, 801)]) is :dead_heat(_, _)
}

test "a tie for second place leaves a winner, and a tie for first doesn't" {
  expect verdict([flown(j1, 10, 800), flown(j2, 10, 800), flown(c0, 10, 810)]) is :won(_)
  expect verdict([flown(j1, 10, 800), flown(j2, 10, 810), flown(c0, 10, 810)]) is :dead_heat(_, _)
}
