const reading = Reading {
  heading: 359.7,
  boat_knots: 6.0,
  apparent: Wind { knots: 10.0, angle: -53.13 },
  wave_meters: 1.25,
  sail: :c0,
  watch: :mere,
}

test "a sample has the true wind, in whole numbers" {
  expect reading.sample() == Sample {
    heading: 0,
    boat_speed: 600,
    wind_speed: 800,
    wind_angle: 90,
    tack: :port,
    waves: 125,
    sail: :c0,
    watch: :mere,
  }
}

test "headings are compared across north" {
  expect degrees_between(358, 3) == 5
  expect degrees_between(3, 358) == 5
  expect degrees_between(90, 270) == 180
}
