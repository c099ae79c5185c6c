// Sails the made-up boat through made-up weather, and logs only what her instruments would show.
import random { Rng }
import ../rules/brush { is_night }
import ../rules/logbook { Logbook, Reading, readings_per_hour, readings_per_minute }
import ../rules/wind { Wind, apparent_wind }
import ./petrel { Sail, Watch }
import ./trials { Order, Program }
import ./truth { Conditions, true_speed }
import ./weather { Flutter, Sky }

const first_hour = 6
const hours_per_watch = 3
const degrees_per_reading = 14.0

// The boat is slow for this many readings before a new sail is logged, and for as many after.
const hoist_readings = 2 * readings_per_minute

// `disturbed` lists the readings at which the crew were really turning or changing a sail, so that
// tests can check that those were found.
pub data Voyage { logbook: Logbook, disturbed: List<Int> }

type Yacht {
  rng: Rng,
  sky: Sky,
  sail: Sail = :j1,
  angle: F64 = 60.0,
  knots: F64 = 6.0,
  yaw: Flutter = Flutter {},
  surge: Flutter = Flutter {},
  readings: List<Reading?> = [],
  disturbed: List<Int> = [],
}

pub fn sail_for(days: Int, seed: Int) -> Voyage {
  size = days * 24 * readings_per_hour
  var rng = random.new(seed), program = Program()

  // The last trial runs a little past the end, and is cut short.
  sky = Sky(edit rng, days * 24 + 4)
  var yacht = Yacht { rng, sky }
  while yacht.readings.size < size {
    forecast = yacht.sky.mean_knots(yacht.hours() + 0.7)
    for order in program.next_trial(edit yacht.rng, forecast) { yacht.obey(order) }
  }

  Yacht { readings, disturbed, .. } = take yacht
  Voyage {
    logbook: Logbook { start: first_hour * readings_per_hour, readings: readings[..size] },
    disturbed,
  }
}

fn Yacht.hours(self) -> F64 { F64(@readings.size) / F64(readings_per_hour) }

fn Yacht.obey(edit self, order: Order) {
  if order.sail != @sail { @change_to(order.sail) }
  @turn_to(order.angle)
  for _ in 0..order.minutes * readings_per_minute { @advance(1.0) }
}

fn Yacht.change_to(edit self, sail: Sail) {
  for step in 0..2 * hoist_readings {
    if step == hoist_readings { @sail = sail }
    @disturbed.push(@readings.size)
    @advance(0.7)
  }
}

// She takes the short way round, so she tacks when she's upwind and gybes when she's downwind.
fn Yacht.turn_to(edit self, angle: F64) {
  // The helm doesn't bother to alter course by a few degrees.
  if signed(angle - @angle).abs() < 8.0 { return }
  while signed(angle - @angle).abs() > 0.01 {
    @angle =
      signed(@angle + signed(angle - @angle).clamp(-degrees_per_reading, degrees_per_reading))
    @disturbed.push(@readings.size)
    @advance(if @angle.abs() < 40.0 { 0.3 } else { 0.85 })
  }
}

fn signed(degrees: F64) -> F64 { (degrees + 180.0).floor_mod(360.0) - 180.0 }

// Sails for one reading. `drive` is the share of her full power that the sails are giving.
fn Yacht.advance(edit self, drive: F64) {
  hours = @readings.size / readings_per_hour
  watch = Watch.all[hours / hours_per_watch % Watch.all.size]
  weather = @sky.step(edit @rng, @hours())
  yaw = (0.6 + 0.2 * weather.wave_meters) * @yaw.step(edit @rng)
  wind = Wind { knots: max(0.0, weather.knots), angle: signed(@angle + weather.shift - yaw) }
  conditions = Conditions {
    knots: wind.knots,
    angle: wind.angle.abs(),
    wave_meters: weather.wave_meters,
    is_night: is_night((first_hour + hours) % 24),
    watch,
  }

  @knots += 0.3 * (drive * true_speed(@sail, conditions) - @knots)
  boat_knots = @knots * (1.0 + (0.006 + 0.003 * weather.wave_meters) * @surge.step(edit @rng))
  @readings.push(Reading {
    heading: (weather.direction - @angle + yaw).floor_mod(360.0),
    boat_knots,
    apparent: apparent_wind(wind, boat_knots),
    wave_meters: weather.wave_meters,
    sail: @sail.number(),
    watch: watch.number(),
  })
}
