fn is_near(wind: Wind, knots: F64, angle: F64) -> Bool {
  wind.knots.is_near(knots, 0.01) and wind.angle.is_near(angle, 0.01)
}

test "a 3-4-5 triangle puts the true wind on the beam, on either tack" {
  expect is_near(true_wind(Wind { knots: 10.0, angle: 53.13 }, 6.0), 8.0, 90.0)
  expect is_near(true_wind(Wind { knots: 10.0, angle: -53.13 }, 6.0), 8.0, -90.0)
}

test "the boat's speed comes off a headwind, and adds to a following wind" {
  expect is_near(true_wind(Wind { knots: 15.0, angle: 0.0 }, 5.0), 10.0, 0.0)
  expect is_near(true_wind(Wind { knots: 7.0, angle: 180.0 }, 9.0), 16.0, 180.0)
}

test "a wind that's felt on the beam really comes from behind it" {
  expect is_near(true_wind(Wind { knots: 8.0, angle: 90.0 }, 8.0), 11.31, 135.0)
}

type Knots = Int where 1 <= it <= 60
type Degrees = Int where -179 <= it <= 179

test "the true wind is recovered from what's felt" (knots: Knots, angle: Degrees, boat: Knots) {
  felt = apparent_wind(Wind { knots: F64(knots), angle: F64(angle) }, F64(boat))
  expect is_near(true_wind(felt, F64(boat)), F64(knots), F64(angle))
}
