// The claims begin at the samples, so these tests begin at the readings.
import ./boat { Sail }
import ./contest { Contest }
import ./cutting { Fate }
import ./design { design_speed }
import ./grid { Cell }
import ./logbook { Reading }
import ./wind { Wind, apparent_wind }

// Twenty minutes in an unchanging true wind, at just the speed that the designer predicts.
fn leg(knots: F64, angle: F64, heading: F64 = 0.0, sail: Sail = :j1) -> List<Reading> {
  boat_knots = design_speed(knots, angle.abs())
  apparent = apparent_wind(Wind { knots, angle }, boat_knots)
  List.filled(120, Reading { heading, boat_knots, apparent, wave_meters: 1.0, sail, watch: :ines })
}

fn surveyed(readings: [Reading]) -> Survey { Survey(Logbook { first_hour: 6, readings }) }

fn fates(readings: [Reading]) -> List<Fate> { surveyed(readings).pieces.map(piece => piece.fate) }

test "a swing of just under nine degrees is a turn" {
  expect fates(leg(13.0, 95.0, heading: 99.5) + leg(13.0, 95.0, heading: 108.4))
    == [:steady, :turn, :steady]
}

test "half a degree short of a cell's edge is still in that cell" {
  expect surveyed(leg(13.0, 109.6)).stretches[0].cell == Cell { row: 4, column: 6 }
}

test "of two equal sails, the one that was sailed a degree lower doesn't win" {
  stretches = surveyed(leg(13.0, 44.55) + leg(13.0, 45.45, sail: :j2)).stretches
  expect Contest(stretches, Cell { row: 4, column: 0 }, 600).verdict is :dead_heat(_, _)
}
