// What a steady stretch comes to: its conditions, and how fast the boat went.
import ./boat { Sail, Watch }
import ./cutting { Piece, steady_has_one_sail_and_one_course }
import ./design { design_speed }
import ./grid { Cell, cell_for }
import ./logbook { Centiknots, Centimeters, Hour, Sample, Tack, Time, WindAngle }
import ./logbook { hundredths, readings_per_hour, seconds_per_reading }
import ./terms

// `from` and `to` are places in its passage's log. The wind, the waves and the speed are means over
// the stretch.
pub data Stretch {
  key began: Time,
  from: Size,
  to: Size,
  sail: Sail,
  watch: Watch,
  tack: Tack,
  hour: Hour,
  waves: Centimeters,
  wind_speed: Centiknots,
  wind_angle: WindAngle,
  boat_speed: Centiknots,
  cell: Cell?,
  level_speed: Centiknots,
} where from < to

pub fn Stretch.seconds(self) -> Int { (@to - @from) * seconds_per_reading }

pub fn Stretch.ended(self) -> Int { @began + (@to - @from) }

// The time that's halfway through it.
pub fn Stretch.middle(self) -> Int { @began + (@to - @from) / 2 }

pub fn summarize(log: [Sample?], start: Time, piece: Piece) -> Stretch {
  require piece.to <= log.size and log[piece.from] is not none
  claim result.from == piece.from and result.to == piece.to
  claim result.sail == log[piece.from]?.sail and result.watch == log[piece.from]?.watch
  claim terms.has_true_means(log, result) and terms.has_true_cell(result)
  claim if terms.is_steady(log, start, piece.from, piece.to) {
    terms.has_true_labels(log, start, result)
  }

  // The first reading can speak for all of them, since nothing changes in a steady piece.
  prove every at in piece.from..piece.to {
    if terms.is_steady(log, start, piece.from, piece.to) {
      log[at]?.sail == log[piece.from]?.sail and log[at]?.tack == log[piece.from]?.tack
    }
  } by {
    steady_has_one_sail_and_one_course(log, start, piece.from, piece.to, piece.from, at)
  }

  samples = log[piece.from..piece.to].filter_map(sample => sample)
  wind_speed = mean(samples, sample => sample.wind_speed)
  wind_angle = mean(samples, sample => sample.wind_angle)
  boat_speed = mean(samples, sample => sample.boat_speed)
  Stretch {
    began: start + piece.from,
    from: piece.from,
    to: piece.to,
    sail: samples[0].sail,
    watch: samples[0].watch,
    tack: samples[0].tack,
    hour: (start + piece.from) / readings_per_hour % 24,
    waves: mean(samples, sample => sample.waves),
    wind_speed,
    wind_angle,
    boat_speed,
    cell: cell_for(wind_speed, wind_angle),
    level_speed: level(boat_speed, wind_speed, wind_angle),
  }
}

fn mean(samples: [Sample], value: fn(Sample) -> Int) -> Int {
  (samples.sum(sample => value(sample)) + samples.size / 2) / samples.size
}

// One more knot of wind is worth more than most sail changes, so a sail that happened to be flown
// at the windy end of a cell would win it unfairly. This scales a speed to the middle of its cell.
fn level(boat_speed: Centiknots, wind_speed: Centiknots, wind_angle: WindAngle) -> Centiknots {
  cell = cell_for(wind_speed, wind_angle) else return boat_speed
  at_middle = design_speed(F64(cell.middle_knots()), F64(cell.middle_angle()))
  as_sailed = design_speed(F64(wind_speed) / 100.0, F64(wind_angle) / 100.0)
  hundredths(F64(boat_speed) / 100.0 * at_middle / as_sailed)
}
