// Builds small logs and stretches for the rules' tests.
import ./boat { Sail, Watch }
import ./grid { Cell }
import ./logbook { Reading, Sample, readings_per_minute }
import ./stretch { Stretch }
import ./wind { Wind }

// Our own boat's sails and watches.
pub const j1 = Sail(0)
pub const j2 = Sail(1)
pub const j3 = Sail(2)
pub const c0 = Sail(3)
pub const a3 = Sail(4)
pub const a2 = Sail(5)
pub const a5 = Sail(6)
pub const ines = Watch(0)
pub const tomas = Watch(1)
pub const mere = Watch(2)

// A reading for a test to start from, with the wind felt on the beam.
pub const plain_reading = Reading {
  heading: 90.0,
  boat_knots: 5.0,
  apparent: Wind { knots: 12.0, angle: 90.0 },
  wave_meters: 1.0,
  sail: j1,
  watch: ines,
}

// A beam reach at 8 knots, in 13 knots of wind.
pub const reaching = Sample {
  heading: 0,
  boat_speed: 800,
  wind_speed: 1300,
  wind_angle: 9500,
  tack: :starboard,
  waves: 100,
  sail: j1,
  watch: ines,
}

pub fn held(minutes: Int, sample: Sample?) -> List<Sample?> {
  List.filled(minutes * readings_per_minute, sample)
}

// One reading on each heading, which is given in whole degrees.
pub fn steered(headings: [Int]) -> List<Sample?> {
  headings.map(degrees => some(Sample { ..reaching, heading: degrees * 100 }))
}

pub const beam_cell = Cell { row: 4, column: 5 }

pub fn flown(sail: Sail, minutes: Int, speed: Int, cell: Cell = beam_cell) -> Stretch {
  Stretch {
    began: 12 * 360,
    from: 0,
    to: minutes * readings_per_minute,
    sail,
    watch: ines,
    tack: :starboard,
    hour: 12,
    waves: 100,
    wind_speed: cell.middle_knots() * 100,
    wind_angle: cell.middle_angle() * 100,
    boat_speed: speed,
    cell,
    level_speed: speed,
  }
}
