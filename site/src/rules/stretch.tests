import ./samples { a2, held, j1, reaching }

fn whole(log: [Sample?]) -> Stretch {
  summarize(log, 6 * 360, Piece { from: 0, to: log.size, fate: :steady })
}

test "a stretch has the means of its own readings" {
  later = Sample { ..reaching, boat_speed: 900, wind_speed: 1200, wind_angle: 9900, waves: 140 }
  log = held(60, Sample { ..reaching, sail: a2 }) + held(3, reaching) + held(1, later)
  stretch = summarize(log, 23 * 360, Piece { from: 360, to: 384, fate: :steady })
  expect (stretch.boat_speed, stretch.wind_speed, stretch.wind_angle) == (825, 1275, 9600)
  expect (stretch.waves, stretch.seconds(), stretch.hour) == (110, 240, 0)
  expect stretch.sail == j1 and stretch.cell == Cell { row: 4, column: 5 }
}

test "a stretch has the clock's time and hour, in a log that began at ten to ten" {
  stretch = summarize(held(20, reaching), 9 * 360 + 300, Piece { from: 60, to: 120, fate: :steady })
  expect (stretch.began, stretch.hour) == (10 * 360, 10)
}

test "a speed is leveled to the middle of its cell" {
  expect whole(held(3, reaching)).level_speed == 800

  // The designer predicts 9.90 knots at this corner of the cell, and 10.35 at its middle.
  corner = Sample { ..reaching, wind_speed: 1200, wind_angle: 9000 }
  expect whole(held(3, corner)).level_speed == 836
}

test "a stretch in a calm is off the map" {
  calm = whole(held(3, Sample { ..reaching, wind_speed: 0, boat_speed: 20 }))
  expect calm.cell is none and calm.level_speed == 20
}

type MappedSpeed = Int where 400 <= it < 2800
type MappedAngle = Int where 4000 <= it <= 18_000
type Percent = Int where 50 <= it <= 120

// The speed is rounded to a hundredth of a knot before it's leveled, and again after.
test "a sail gains nothing by where in its cell it was flown" (
  wind_speed: MappedSpeed,
  wind_angle: MappedAngle,
  of_design: Percent,
) {
  (knots, angle) = (F64(wind_speed) / 100.0, F64(wind_angle) / 100.0)
  boat_speed = (F64(of_design) * design_speed(knots, angle)).round().to_int_clamped()
  stretch = whole(held(3, Sample { ..reaching, wind_speed, wind_angle, boat_speed }))
  at_middle =
    design_speed(F64(wind_speed / 200 * 2 + 1), F64(min(wind_angle, 17_999) / 1000 * 10 + 5))
  expect F64(stretch.level_speed).is_near(F64(of_design) * at_middle, 1.2)
}
