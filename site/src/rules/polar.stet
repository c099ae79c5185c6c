// The boat's speed at each angle in one band of wind, as a circular chart draws it.
import ./boat { Sail, all_sails }
import ./grid { Cell, Column, Row, column_count }
import ./sail_map { SailMap }
import ./terms

// A sail's mean speed in a cell where it has enough time.
pub data Point { cell: Cell, speed: Int }

// Points in neighboring cells, which a line may join. No line crosses an untested cell.
pub type Curve = List<Point>

// The speed that's made straight toward the wind, which is negative when sailing away from it.
pub fn Point.made_good(self) -> F64 { F64(@speed) * F64(@cell.middle_angle()).to_radians().cos() }

spec fn is_tested(map: SailMap, cell: Cell, sail: Sail) -> Bool {
  terms.time_under(map.at(cell).stretches, sail) >= map.at(cell).enough
}

spec fn Point.is_made_by(self, map: SailMap, sail: Sail) -> Bool {
  is_tested(map, @cell, sail) and @speed == terms.speed_under(map.at(@cell).stretches, sail)
}

spec fn Point.is_best(self, map: SailMap) -> Bool {
  (any sail: Sail { @is_made_by(map, sail) }) and every sail: Sail {
    not is_tested(map, @cell, sail) or terms.speed_under(map.at(@cell).stretches, sail) <= @speed
  }
}

spec fn skips_no_cell(curve: [Point]) -> Bool {
  every i in 1..curve.size { curve[i].cell.column == curve[i - 1].cell.column + 1 }
}

fn point(map: SailMap, cell: Cell, sail: Sail) -> Point? {
  claim (result is not none) == is_tested(map, cell, sail)
  claim if result is some(found) { found.cell == cell and found.is_made_by(map, sail) }

  tally = map.at(cell).tally(sail)
  if tally.has_enough { Point { cell, speed: tally.speed } } else { none }
}

pub fn sail_curves(map: SailMap, row: Row, sail: Sail) -> List<Curve> {
  claim every curve in result {
    skips_no_cell(curve) and every it in curve { it.cell.row == row and it.is_made_by(map, sail) }
  }

  claim every column: Column {
    if is_tested(map, Cell { row, column }, sail) {
      any curve in result {
        any it in curve { it.cell.column == column }
      }
    }
  }

  join_neighbors(List.filled_by(column_count, column => point(map, Cell { row, column }, sail)))
}

// The best speed at each angle, whichever sail made it.
pub fn best_curves(map: SailMap, row: Row) -> List<Curve> {
  claim every curve in result {
    skips_no_cell(curve) and every it in curve { it.cell.row == row and it.is_best(map) }
  }

  claim every column: Column {
    if (any sail: Sail { is_tested(map, Cell { row, column }, sail) }) {
      any curve in result {
        any it in curve { it.cell.column == column }
      }
    }
  }

  join_neighbors(List.filled_by(column_count, column => best_point(map, Cell { row, column })))
}

fn best_point(map: SailMap, cell: Cell) -> Point? {
  claim (result is not none) == any sail: Sail { is_tested(map, cell, sail) }
  claim if result is some(found) { found.cell == cell and found.is_best(map) }

  all_sails.filter_map(sail => point(map, cell, sail)).max_by(it => it.speed)
}

fn join_neighbors(points: [Point?]) -> List<Curve> {
  proved require every column, found in points {
    if found is some(it) { it.cell.column == column }
  }

  claim every curve in result {
    skips_no_cell(curve) and every it in curve { points.has(it) }
  }

  claim every found in points {
    if found is some(it) {
      any curve in result { curve.has(it) }
    }
  }

  var curves = List<Curve>()
  for column, found in points {
    // The last curve ends at the last column, if that has a point.
    invariant if column > 0 and points[column - 1] is some(last) { curves.last()?.last() == last }

    next = found else continue
    if column == 0 or points[column - 1] is none { curves.push([]) }
    curves[curves.size - 1].push(next)
  }

  curves
}

// The angles that a navigator steers by, out of those that were tested.
pub data Targets { upwind: Point?, fastest: Point?, downwind: Point? }

pub fn targets(map: SailMap, row: Row) -> Targets {
  points = best_curves(map, row).flat_map(curve => curve)
  Targets {
    upwind: points.filter(it => it.made_good() > 0.0).max_by(it => it.made_good()),
    fastest: points.max_by(it => it.speed),
    downwind: points.filter(it => it.made_good() < 0.0).min_by(it => it.made_good()),
  }
}
