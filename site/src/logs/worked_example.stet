// Four hours of sailing in round numbers, so that every figure on the page can be checked by hand.
import ../rules/logbook { Logbook, Reading, readings_per_hour, readings_per_minute }
import ../rules/wind { Wind, apparent_wind }
import ./petrel { Sail, Watch }

// A spell in which nothing changes. The true wind is from the north throughout.
data Leg { minutes: Int, sail: Sail, wind: Wind, boat_knots: F64 }

fn leg(minutes: Int, sail: Sail, knots: F64, angle: F64, boat_knots: F64) -> Leg {
  Leg { minutes, sail, wind: Wind { knots, angle }, boat_knots }
}

// From 18:00, Ines's watch finds the code zero faster at 105 degrees, and the kite at 115.
const evening = [
  leg(20, :c0, 13.0, 105.0, 10.4),
  leg(20, :c0, 13.0, 115.0, 10.2),
  leg(20, :a3, 13.0, 115.0, 10.8),
  leg(20, :a3, 13.0, 105.0, 10.0),
  leg(20, :a3, 12.0, 135.0, 10.0),
  leg(2, :a3, 17.0, 135.0, 12.0),
  leg(18, :a3, 3.0, 135.0, 2.5),
]

// From 20:00, Tomas's watch has darkness and a bigger sea, in which the kite loses at 115 too.
const night = [
  leg(20, :a3, 13.0, -115.0, 9.8),
  leg(20, :c0, 13.0, -115.0, 10.1),
  leg(20, :c0, 13.0, -75.0, 9.2),
  leg(10, :j1, 13.0, -75.0, 9.4),
  leg(25, :j1, 13.0, -45.0, 7.4),
  leg(25, :j2, 13.0, -45.0, 7.4),
]

pub fn logbook() -> Logbook {
  Logbook {
    start: 18 * readings_per_hour,
    readings: record(evening, :ines, 0.6) + record(night, :tomas, 2.1),
  }
}

fn record(legs: [Leg], watch: Watch, wave_meters: F64) -> List<Reading?> {
  legs.flat_map(leg => {
    reading = Reading {
      heading: (-leg.wind.angle).floor_mod(360.0),
      boat_knots: leg.boat_knots,
      apparent: apparent_wind(leg.wind, leg.boat_knots),
      wave_meters,
      sail: leg.sail.number(),
      watch: watch.number(),
    }

    List.filled(leg.minutes * readings_per_minute, some(reading))
  })
}
