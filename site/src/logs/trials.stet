// The made-up crew's program. They sail a few angles with one sail, and then again with a rival.
import random { Rng }
import ../rules/grid { angle_at, column_count, knots_per_row, least_knots, row_count }
import ./petrel { Sail }
import ./truth { mismatch }

// An order to hold a sail and a wind angle, which is positive on starboard tack.
pub data Order { sail: Sail, angle: F64, minutes: Int }

// How many times each cell of the map has been aimed for.
pub type Program { tries: List<List<Int>> }

pub fn Program.new() -> Program {
  Program { tries: List.filled(row_count, List.filled(column_count, 0)) }
}

// The next trial, at two of the angles that have been tried least in this much wind.
pub fn Program.next_trial(edit self, edit rng: Rng, knots: F64) -> List<Order> {
  row = ((knots - F64(least_knots)) / F64(knots_per_row)).to_int_clamped(0, row_count - 1)
  var firsts = List.filled_by(column_count - 2, column => column)
  firsts.retain(column => is_sensible(knots, column) and is_sensible(knots, column + 2))
  rng.shuffle(edit firsts)
  edit tries = @tries[row]
  first = firsts.min_by(column => familiarity(tries[column], tries[column + 2]))
    else panic("some angle is sensible in any wind")
  tries[first] += 1
  tries[first + 2] += 1

  side = if rng.chance(0.5) { 1.0 } else { -1.0 }
  high = F64(angle_at(first)) + 3.0 + 3.5 * rng.float()
  low = high + 20.0
  (one, other) = pick_sails(edit rng, knots, high + 10.0)
  [(one, high), (one, low), (other, low), (other, high)].map(((sail, angle)) => Order {
    sail,
    angle: angle * side,
    minutes: rng.between(17, 26),
  })
}

// How well a pair of angles is known. The one that has been tried less counts for more.
fn familiarity(a: Int, b: Int) -> Int { 3 * min(a, b) + max(a, b) }

// Nobody runs deep in a drifter, or pinches in a near gale.
fn is_sensible(knots: F64, column: Int) -> Bool {
  angle = F64(angle_at(column))
  angle < 135.0 + 3.5 * knots and angle >= 40.0 + (knots - 25.0) * 4.0
}

// The crew know roughly what suits the wind. They try the likeliest sail against the next or the
// third.
fn pick_sails(edit rng: Rng, knots: F64, angle: F64) -> (Sail, Sail) {
  ranked = Sail.all.sorted_by(sail => (mismatch(sail, knots, angle) * 1000.0).to_int_clamped())
  rival = ranked[if rng.chance(0.85) { 1 } else { 2 }]
  if rng.chance(0.5) { (ranked[0], rival) } else { (rival, ranked[0]) }
}
