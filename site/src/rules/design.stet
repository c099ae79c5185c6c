// The speeds that the boat's designer predicts. They know nothing about sails.

// A row for every four knots of wind from 0, and a column for every ten degrees from 40.
const predicted = [
  [0.0, 0.0, 0.0, 0.0, 0.0, 0.0, 0.0, 0.0, 0.0, 0.0, 0.0, 0.0, 0.0, 0.0, 0.0],
  [3.6, 4.5, 5.0, 5.3, 5.5, 5.5, 5.5, 5.3, 5.0, 4.5, 4.0, 3.4, 3.0, 2.7, 2.5],
  [5.9, 7.0, 7.6, 8.0, 8.3, 8.4, 8.5, 8.4, 8.2, 7.8, 7.2, 6.4, 5.7, 5.2, 4.9],
  [6.8, 7.8, 8.5, 9.1, 9.5, 9.9, 10.2, 10.3, 10.2, 9.9, 9.4, 8.6, 7.8, 7.2, 6.9],
  [7.1, 8.1, 9.0, 9.8, 10.4, 11.0, 11.5, 11.9, 12.1, 12.0, 11.5, 10.6, 9.6, 8.9, 8.5],
  [7.2, 8.3, 9.3, 10.2, 11.1, 11.9, 12.6, 13.2, 13.7, 14.0, 13.7, 12.8, 11.6, 10.7, 10.1],
  [7.2, 8.4, 9.5, 10.5, 11.5, 12.5, 13.4, 14.2, 15.0, 15.6, 15.6, 15.0, 13.6, 12.5, 11.8],
  [7.1, 8.4, 9.6, 10.7, 11.8, 12.9, 13.9, 14.9, 15.9, 16.7, 17.0, 16.7, 15.4, 14.2, 13.4],
]

// The predicted speed in knots. A wind beyond the table gets the speed at its edge.
pub fn design_speed(wind_knots: F64, wind_angle: F64) -> F64 {
  (row, up) = position(wind_knots / 4.0, predicted.size)
  (column, across) = position((wind_angle - 40.0) / 10.0, predicted[0].size)
  lighter = blend(predicted[row][column], predicted[row][column + 1], across)
  heavier = blend(predicted[row + 1][column], predicted[row + 1][column + 1], across)
  blend(lighter, heavier, up)
}

// The entry before a place in the table, and how far that place is toward the next entry.
fn position(place: F64, count: Int) -> (Int, F64) {
  index = place.floor().to_int_clamped(0, count - 2)
  (index, (place - F64(index)).clamp(0.0, 1.0))
}

pub fn blend(from: F64, to: F64, fraction: F64) -> F64 { from + (to - from) * fraction }

expect design_speed(12.0, 90.0) == 9.9
expect design_speed(14.0, 95.0).is_near(10.65, 0.001)
expect design_speed(40.0, 180.0).is_near(13.4, 0.001)
