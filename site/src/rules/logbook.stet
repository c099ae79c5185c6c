// The instrument log, and the samples that are derived from it.
import ./boat { Sail, Watch }
import ./terms
import ./wind { Wind, true_wind }

// The instruments are read this often, and each reading stands for the time until the next.
pub const seconds_per_reading = 10
pub const readings_per_minute = 60 / seconds_per_reading
pub const readings_per_hour = 60 * readings_per_minute
pub const readings_per_day = 24 * readings_per_hour

// One line of the log. It has nothing about the true wind, which no instrument can measure.
pub data Reading {
  heading: F64,
  boat_knots: F64,
  apparent: Wind,
  wave_meters: F64,
  sail: Sail,
  watch: Watch,
  // It wasn't recorded, and is a copy of the last reading that was.
  is_filled_in: Bool = false,
}

pub type Hour = Int where 0 <= it < 24

// The ship's clock, counted in readings from a midnight.
pub type Time = Size

// The log of one passage. It has a place for every ten seconds, which is none in a gap.
pub data Logbook { start: Time, readings: List<Reading?> }

pub fn Logbook.end(self) -> Int { @start + @readings.size }

pub fn Logbook.seconds_filled_in(self) -> Int {
  @readings.count(reading => reading?.is_filled_in == true) * seconds_per_reading
}

// The rules count in whole hundredths of a knot, a meter or a degree, so that their sums and
// comparisons are exact.
pub type Centiknots = Int where 0 <= it <= 100_000
pub type Centimeters = Int where 0 <= it <= 100_000
pub type Heading = Int where 0 <= it < 36_000
pub type WindAngle = Int where 0 <= it <= 18_000
pub type Tack = port | starboard

// A reading with its true wind worked out.
pub data Sample {
  heading: Heading,
  boat_speed: Centiknots,
  wind_speed: Centiknots,
  wind_angle: WindAngle,
  tack: Tack,
  waves: Centimeters,
  sail: Sail,
  watch: Watch,
}

pub fn hundredths(value: F64) -> Centiknots {
  claim if 0.0 <= value <= 1000.0 { terms.is_rounded(result, value) }

  (value * 100.0).round().to_int_clamped(0, 100_000)
}

pub fn round_heading(degrees: F64) -> Heading {
  claim if 0.0 <= degrees <= 360.0 { terms.is_rounded_heading(result, degrees) }

  (degrees * 100.0).round().to_int_clamped().floor_mod(36_000)
}

pub fn Reading.sample(self) -> Sample {
  claim result.sail == @sail and result.watch == @watch
  claim if 0.0 <= @heading <= 360.0 { terms.is_rounded_heading(result.heading, @heading) }
  claim if 0.0 <= @boat_knots <= 1000.0 { terms.is_rounded(result.boat_speed, @boat_knots) }
  claim if 0.0 <= @wave_meters <= 1000.0 { terms.is_rounded(result.waves, @wave_meters) }

  // These take the trigonometry on trust. It's only tested.
  spec derived = true_wind(@apparent, @boat_knots)
  claim if 0.0 <= derived.knots <= 1000.0 { terms.is_rounded(result.wind_speed, derived.knots) }
  claim if derived.angle.abs() <= 180.0 { terms.is_rounded(result.wind_angle, derived.angle.abs()) }
  claim (result.tack == :port) == (derived.angle < 0.0)

  wind = true_wind(@apparent, @boat_knots)
  Sample {
    heading: round_heading(@heading),
    boat_speed: hundredths(@boat_knots),
    wind_speed: hundredths(wind.knots),
    wind_angle: (wind.angle.abs() * 100.0).round().to_int_clamped(0, 18_000),
    tack: if wind.angle < 0.0 { :port } else { :starboard },
    waves: hundredths(@wave_meters),
    sail: @sail,
    watch: @watch,
  }
}

// The angle between two headings, the short way round the compass.
pub fn angle_between(a: Heading, b: Heading) -> Int {
  claim 0 <= result <= 18_000
  claim (a + result) % 36_000 == b or (b + result) % 36_000 == a

  gap = (a - b).abs()
  min(gap, 36_000 - gap)
}
