// The boat's speed at each angle in one band of wind, as a circular chart draws it.
import ./boat { Sail }
import ./grid { Cell, Row, column_count }
import ./sail_map { SailMap }
import ./terms

// A sail's mean speed in a cell where it has enough time.
pub data Point { cell: Cell, speed: Int }

// Points in neighboring cells, which a line may join. No line crosses an untested cell.
pub type Curve = List<Point>

// The speed that's made straight toward the wind, which is negative when sailing away from it.
pub fn Point.made_good(self) -> F64 { F64(@speed) * F64(@cell.middle_angle()).to_radians().cos() }

fn point(map: SailMap, cell: Cell, sail: Sail) -> Point? {
  spec contest = map.at(cell)
  claim (result is none) == (terms.time_under(contest.stretches, sail) < contest.enough)
  claim if result is some(found) {
    found.cell == cell and found.speed == terms.speed_under(contest.stretches, sail)
  }

  tally = map.at(cell).tally(sail)
  if tally.has_enough { Point { cell, speed: tally.speed } } else { none }
}

pub fn sail_curves(map: SailMap, row: Row, sail: Sail) -> List<Curve> {
  join_neighbors(List.filled_by(column_count, column => point(map, Cell { row, column }, sail)))
}

// The best speed at each angle, whichever sail made it.
pub fn best_curves(map: SailMap, row: Row) -> List<Curve> {
  join_neighbors(List.filled_by(column_count, column => best_point(map, Cell { row, column })))
}

fn best_point(map: SailMap, cell: Cell) -> Point? {
  Sail.all.filter_map(sail => point(map, cell, sail)).max_by(it => it.speed)
}

fn join_neighbors(points: [Point?]) -> List<Curve> {
  var curves = List<Curve>()
  for column, found in points {
    next = found else continue
    if column == 0 or points[column - 1] is none { curves.push([]) }
    curves[curves.size - 1].push(next)
  }

  curves
}

// The angles that a navigator steers by, out of those that were tested.
pub data Targets { upwind: Point?, fastest: Point?, downwind: Point? }

pub fn targets(map: SailMap, row: Row) -> Targets {
  points = best_curves(map, row).flat_map(curve => curve)
  Targets {
    upwind: points.filter(it => it.made_good() > 0.0).max_by(it => it.made_good()),
    fastest: points.max_by(it => it.speed),
    downwind: points.filter(it => it.made_good() < 0.0).min_by(it => it.made_good()),
  }
}
