// Made-up weather: fronts that take a day to pass, gusts, squalls and a sea that lags the wind.
import random { Rng }
import ../rules/design { blend }

// A value from 0 to 1 that glides to a new random one every so many hours.
type Drift { stops: List<F64>, hours_apart: F64 }

fn Drift.new(edit rng: Rng, hours: Int, hours_apart: F64) -> Drift {
  count = (F64(hours) / hours_apart).to_int_clamped(0) + 2
  Drift { stops: List.filled_by(count, _ => rng.float()), hours_apart }
}

fn Drift.at(self, hours: F64) -> F64 {
  place = hours / @hours_apart
  stop = place.to_int_clamped(0)
  blend(@stops[stop], @stops[stop + 1], place - F64(stop))
}

// A quick random wobble about 0, whose usual size is 1.
pub data Flutter { value: F64 = 0.0 }

pub fn Flutter.step(edit self, edit rng: Rng) -> F64 {
  @value = @value * 0.8 + (rng.float() - 0.5) * 2.08
  @value
}

// `direction` is where the wind is from, without its passing `shift`.
pub data Weather { knots: F64, direction: F64, shift: F64, wave_meters: F64 }

pub type Sky {
  breeze: Drift,
  direction: Drift,
  swell: Drift,
  squalls: Drift,
  gust: Flutter = Flutter {},
  shift: Flutter = Flutter {},
}

pub fn Sky.new(edit rng: Rng, hours: Int) -> Sky {
  Sky {
    breeze: Drift(edit rng, hours, 9.0),
    direction: Drift(edit rng, hours, 30.0),
    swell: Drift(edit rng, hours, 11.0),
    squalls: Drift(edit rng, hours, 0.3),
  }
}

// The wind without its gusts. Each cycle climbs from a drifter to a near gale and dies away again.
pub fn Sky.mean_knots(self, hours: F64) -> F64 {
  cycle = (hours / 41.0 + 0.2 + 0.2 * @breeze.at(hours)).floor_mod(1.0)
  3.6 + 24.6 * (1.0 - (2.0 * cycle - 1.0).abs())
}

pub fn Sky.step(edit self, edit rng: Rng, hours: F64) -> Weather {
  knots = @mean_knots(hours)
  roughness = if @squalls.at(hours) > 0.8 { 4.0 } else { 1.0 }
  wind_sea = 0.06 * @mean_knots(max(0.0, hours - 4.0))
  Weather {
    knots: knots + (0.12 + 0.01 * knots) * roughness * @gust.step(edit rng),
    direction: 130.0 + 240.0 * @direction.at(hours),
    shift: 0.8 * roughness * @shift.step(edit rng),
    wave_meters: wind_sea + 2.6 * @swell.at(hours).powi(2),
  }
}
