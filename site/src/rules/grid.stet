// The cells of the map, each of which is two knots of true wind by ten degrees of wind angle.
import ./logbook { Centiknots, WindAngle }
import ./terms

pub const least_knots = 4
pub const knots_per_row = 2
pub const row_count = 12

pub const least_angle = 40
pub const degrees_per_column = 10
pub const column_count = 14

pub type Row = Int where 0 <= it < row_count
pub type Column = Int where 0 <= it < column_count

pub data Cell { row: Row, column: Column }

// The wind at which a row or a column begins.
pub fn knots_at(row: Int) -> Int { least_knots + row * knots_per_row }
pub fn angle_at(column: Int) -> Int { least_angle + column * degrees_per_column }

pub fn Cell.middle_knots(self) -> Int { knots_at(@row) + knots_per_row / 2 }
pub fn Cell.middle_angle(self) -> Int { angle_at(@column) + degrees_per_column / 2 }

// Returns none for a wind that's off the map.
pub fn cell_for(wind_speed: Centiknots, wind_angle: WindAngle) -> Cell? {
  claim every cell: Cell {
    (result == cell) == terms.holds(cell, wind_speed, wind_angle)
  }

  claim (result is not none) == terms.is_on_map(wind_speed, wind_angle)

  row = try Row.of((wind_speed - least_knots * 100).floor_div(knots_per_row * 100))
  column =
    try Column.of((min(wind_angle, 17_999) - least_angle * 100).floor_div(degrees_per_column * 100))
  Cell { row, column }
}

expect cell_for(400, 4000) == Cell { row: 0, column: 0 }
expect cell_for(1399, 9999) == Cell { row: 4, column: 5 }
expect cell_for(2799, 18_000) == Cell { row: 11, column: 13 }
expect cell_for(399, 9000) is none
expect cell_for(2800, 9000) is none
expect cell_for(1000, 3999) is none
