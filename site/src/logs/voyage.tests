import random
import ../rules/dropouts { mend_dropouts }
import ../rules/sail_map { SailMap }
import ../rules/stretch { Stretch }
import ../rules/survey { Survey }

fn expect_undisturbed(stretches: [Stretch], disturbed: [Int]) {
  expect stretches.size > 400
  for stretch in stretches {
    next = disturbed.partition_point(at => at < stretch.from)
    expect (disturbed.get(next) else stretch.to) >= stretch.to
  }
}

test "no stretch includes a moment when the crew were really maneuvering" {
  (days, seed) = each((21, 1), (7, 1), (7, 2), (7, 3), (7, 4), (7, 5), (7, 6))
  voyage = sail_for(days, seed)
  expect voyage.logbook.readings.size == days * 24 * 360 and voyage.disturbed.size > 3000
  expect_undisturbed(Survey(voyage.logbook).stretches, voyage.disturbed)
}

// Leaves out some readings in each hundred, at random, and fills in the dropouts.
fn with_dropouts(take logbook: Logbook, percent: Int) -> Logbook {
  var chance = random.new(1)
  for edit reading in logbook.readings {
    if chance.below(100) < percent { reading = none }
  }

  mend_dropouts(edit logbook.readings, Map(), [])
  logbook
}

test "nor does one when readings drop out and are filled in" {
  voyage = sail_for(7, 4)
  expect_undisturbed(
    Survey(with_dropouts(voyage.logbook, each(1, 10, 30))).stretches,
    voyage.disturbed,
  )
}

test "the Biscay log keeps its 120 steady hours and its 111 cells, with a row in a hundred left out" {
  stretches = Survey(with_dropouts(sail_for(7, 4).logbook, 1)).stretches
  hours = F64(stretches.sum(stretch => stretch.seconds())) / 3600.0
  expect hours.round() == 120.0 and SailMap(stretches, 600).cells_won() == 111
}

test "the Biscay log's quick swing at reading 4535 is cut from a full minute before" {
  survey = Survey(sail_for(7, 4).logbook)
  expect survey.logbook.readings[4535]?.heading.round() == 287.0
  expect survey.logbook.readings[4533..4535].any(reading => reading?.heading.round() == 278.0)
  expect not survey.stretches.any(stretch => stretch.from < 4547 and stretch.to > 4529)
}

// How much faster the best sail really is than this one, in average conditions.
fn knots_lost(sail: Sail, knots: Int, angle: Int) -> F64 {
  usual = Conditions {
    knots: F64(knots),
    angle: F64(angle),
    wave_meters: 1.8,
    is_night: false,
    watch: :mere,
  }

  var best = 0.0
  for other in Sail.all { best = max(best, true_speed(other, usual)) }
  best - true_speed(sail, usual)
}

test "the map finds the sails that really are fastest" {
  map = SailMap(Survey(sail_for(21, 1).logbook).stretches, 600)
  right = map.contests.count(
    contest => contest.winner() is some(sail)
      and knots_lost(Sail.all[Int(sail)], contest.cell.middle_knots(), contest.cell.middle_angle())
        < 0.1
  )
  expect map.cells_won() > 140 and right * 100 >= map.cells_won() * 85
}
