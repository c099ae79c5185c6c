// The claims begin at the samples, so these tests begin at the readings.
import ./boat { Sail }
import ./contest { Contest }
import ./cutting { Fate }
import ./design { design_speed }
import ./grid { Cell }
import ./logbook { Reading }
import ./samples { j1, j2, plain_reading }
import ./wind { Wind, apparent_wind }

// Twenty minutes in an unchanging true wind, at just the speed that the designer predicts.
fn leg(knots: F64, angle: F64, heading: F64 = 0.0, sail: Sail = j1) -> List<Reading?> {
  boat_knots = design_speed(knots, angle.abs())
  apparent = apparent_wind(Wind { knots, angle }, boat_knots)
  List.filled(120, some(Reading { ..plain_reading, heading, boat_knots, apparent, sail }))
}

fn surveyed(readings: [Reading?]) -> Survey { Survey(Logbook { start: 6 * 360, readings }) }

// What becomes of the readings between the log's two ends.
fn fates(readings: [Reading?]) -> List<Fate> {
  pieces = surveyed(readings).pieces
  pieces[1..pieces.size - 1].map(piece => piece.fate)
}

test "a swing of just under nine degrees is a turn" {
  expect fates(leg(13.0, 95.0, heading: 99.5) + leg(13.0, 95.0, heading: 108.4))
    == [:steady, :turn, :steady]
}

test "half a degree short of a cell's edge is still in that cell" {
  expect surveyed(leg(13.0, 109.6)).stretches[0].cell == Cell { row: 4, column: 6 }
}

test "of two equal sails, the one that was sailed a degree lower doesn't win" {
  stretches = surveyed(leg(13.0, 44.55) + leg(13.0, 45.45, sail: j2)).stretches
  expect Contest(stretches, Cell { row: 4, column: 0 }, 600).verdict is :dead_heat(_, _)
}

// These are drawn in thousandths, which is finer than the rules count.
type DrawnHeading = Int where 0 <= it < 360_000
type DrawnKnots = Int where 4010 <= it < 27_990
type DrawnAngle = Int where 40_010 <= it < 179_990

// How far a change is from its limit of 8 degrees. Only the last hundredth may go either way.
type Excess = Int where 11 <= it <= 1000

fn whole_units(thousandths: Int) -> F64 { F64(thousandths) / 1000.0 }

test "a swing is a turn just when it's over 8 degrees" (heading: DrawnHeading, excess: Excess) {
  (from, side) = (whole_units(heading), each(1.0, -1.0))
  before = leg(13.0, 95.0, heading: from)
  over = (from + side * whole_units(8000 + excess)).floor_mod(360.0)
  under = (from + side * whole_units(8000 - excess)).floor_mod(360.0)
  expect fates(before + leg(13.0, 95.0, heading: over)) == [:steady, :turn, :steady]
  expect fates(before + leg(13.0, 95.0, heading: under)) == [:steady]
}

test "a shift ends a stretch just when it's over 8 degrees" (angle: DrawnAngle, excess: Excess) {
  before = leg(13.0, whole_units(angle))
  expect fates(before + leg(13.0, whole_units(angle - 8000 - excess))) == [:steady, :steady]
  expect fates(before + leg(13.0, whole_units(angle - 8000 + excess))) == [:steady]
}

// A speed is rounded before it's leveled and again after, and so is the wind that it's leveled by.
test "a stretch is filed and leveled by the wind that blew" (knots: DrawnKnots, angle: DrawnAngle) {
  side = each(1.0, -1.0)
  stretch = surveyed(leg(whole_units(knots), side * whole_units(angle))).stretches[0]
  cell = stretch.cell else panic("the wind is on the map")
  (middle_knots, middle_angle) = (5 + 2 * cell.row, 45 + 10 * cell.column)
  expect (knots - middle_knots * 1000).abs() <= 1005 and (angle - middle_angle * 1000).abs() <= 5005
  expect F64(stretch.level_speed)
    .is_near(100.0 * design_speed(F64(middle_knots), F64(middle_angle)), 2.0)
}
