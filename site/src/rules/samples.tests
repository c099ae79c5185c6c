// Builds small logs for the rules' tests.
import ./logbook { Sample, readings_per_minute }

// A beam reach at 8 knots, in 13 knots of wind.
pub const reaching = Sample {
  heading: 0,
  boat_speed: 800,
  wind_speed: 1300,
  wind_angle: 95,
  tack: :starboard,
  waves: 100,
  sail: :j1,
  watch: :ines,
}

pub fn held(minutes: Int, sample: Sample) -> List<Sample> {
  List.filled(minutes * readings_per_minute, sample)
}
