// The wind triangle. A moving boat feels the true wind plus a headwind of its own speed.

// A wind's speed, and its angle off the bow in degrees, which is positive to starboard.
pub data Wind { knots: F64, angle: F64 }

// The part of the wind that comes from dead ahead.
pub fn Wind.from_ahead(self) -> F64 { @knots * @angle.to_radians().cos() }

// The part of the wind that comes from the starboard beam.
pub fn Wind.from_starboard(self) -> F64 { @knots * @angle.to_radians().sin() }

fn Wind.with_headwind(self, headwind: F64) -> Wind {
  (ahead, across) = (@from_ahead() + headwind, @from_starboard())
  Wind { knots: (ahead * ahead + across * across).sqrt(), angle: across.atan2(ahead).to_degrees() }
}

// The wind over the water, given the wind that's felt aboard. Leeway and heel are left out.
pub fn true_wind(apparent: Wind, boat_knots: F64) -> Wind { apparent.with_headwind(-boat_knots) }

// The wind that's felt aboard, given the wind over the water.
pub fn apparent_wind(wind: Wind, boat_knots: F64) -> Wind { wind.with_headwind(boat_knots) }
