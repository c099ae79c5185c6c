import ./samples { c0, mere }

const reading = Reading {
  heading: 359.997,
  boat_knots: 6.0,
  apparent: Wind { knots: 10.0, angle: -53.13 },
  wave_meters: 1.25,
  sail: c0,
  watch: mere,
}

test "a sample has the true wind, in whole hundredths" {
  expect reading.sample() == Sample {
    heading: 0,
    boat_speed: 600,
    wind_speed: 800,
    wind_angle: 9000,
    tack: :port,
    waves: 125,
    sail: c0,
    watch: mere,
  }
}

test "headings are compared across north" {
  expect angle_between(35_800, 300) == 500
  expect angle_between(300, 35_800) == 500
  expect angle_between(9000, 27_000) == 18_000
}
