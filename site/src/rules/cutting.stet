// Cuts a log into steady stretches, and the pieces that are discarded between them.
import ./logbook { Sample, Time, angle_between, readings_per_hour, readings_per_minute }
import ./logbook { seconds_per_reading }
import ./maneuvers { Maneuver, find_maneuvers, find_near_gaps, maneuver_at, turn_swing }
import ./terms { is_calm, is_fair, is_steady }

pub const shortest_stretch = 3 * readings_per_minute

// How far any two readings of one stretch may differ, in hundredths.
pub const wind_speed_spread = 200
pub const wind_angle_spread = 800
pub const boat_speed_spread = 150

// A log can't tell a fouled paddle wheel from a slow boat, so nothing slower than this is steady.
pub const least_boat_speed = 100

pub type Fate = steady | turn | sail_change | unsettled | near_gap | no_readings

// The readings from `from` up to `to`, which is left out.
pub data Piece { from: Size, to: Size, fate: Fate } where from < to

pub fn Piece.seconds(self) -> Int { (@to - @from) * seconds_per_reading }

fn is_under_way(reading: Sample?) -> Bool {
  reading is some(sample) and sample.boat_speed >= least_boat_speed
}

fn are_alike(one: Sample?, another: Sample?) -> Bool {
  (some(a), some(b)) = (one, another) else return false
  (a.wind_speed - b.wind_speed).abs() <= wind_speed_spread
    and (a.boat_speed - b.boat_speed).abs() <= boat_speed_spread
    and (a.wind_angle - b.wind_angle).abs() <= wind_angle_spread
    and angle_between(a.heading, b.heading) <= turn_swing
    and a.watch == b.watch
}

// Whether the pieces cover the first `size` readings in order, with no gap and no overlap.
pub spec fn covers(pieces: [Piece], size: Int) -> Bool {
  if pieces.is_empty() { return size == 0 }
  pieces[0].from == 0
    and pieces[pieces.size - 1].to == size
    and (every i in 1..pieces.size { pieces[i - 1].to == pieces[i].from })
}

pub fn cut(log: [Sample?], start: Time) -> List<Piece> {
  claim covers(result, log.size)
  claim result.sum(piece => piece.seconds()) == log.size * seconds_per_reading
  claim every piece in result { is_fair(log, start, piece) }

  (near_gaps, maneuvers) = (find_near_gaps(log), find_maneuvers(log))
  var pieces = List<Piece>(), at = 0
  while at < log.size {
    invariant 0 <= at <= log.size and covers(pieces, at)
    invariant pieces.sum(piece => piece.seconds()) == at * seconds_per_reading

    next = piece_at(log, start, near_gaps, maneuvers, at)
    at = next.to
    if pieces.last() is some(last) and last.fate == next.fate and next.fate != :steady {
      pieces[pieces.size - 1].to = at
    } else {
      pieces.push(next)
    }
  }

  pieces
}

// The longest steady stretch that begins at a reading, or else that one reading, discarded.
fn piece_at(
  log: [Sample?],
  start: Time,
  near_gaps: [Bool],
  maneuvers: [Maneuver?],
  from: Size,
) -> Piece {
  proved require from < log.size and near_gaps.size == log.size and maneuvers.size == log.size
  proved require every at in 0..log.size { near_gaps[at] == terms.is_near_gap(log, at) }
  proved require every at in 0..log.size { maneuvers[at] == maneuver_at(log, at) }
  claim result.from == from and result.to <= log.size and is_fair(log, start, result)

  if log[from] is none { return Piece { from, to: from + 1, fate: :no_readings } }
  if near_gaps[from] { return Piece { from, to: from + 1, fate: :near_gap } }
  match maneuvers[from] {
    some(:turn) => return Piece { from, to: from + 1, fate: :turn }
    some(:sail_change) => return Piece { from, to: from + 1, fate: :sail_change }
    none => {}
  }

  if not is_under_way(log[from]) { return Piece { from, to: from + 1, fate: :unsettled } }

  // A stretch never runs past the hour, so that a brush on the clock takes all of it or none.
  limit = min(log.size, from + readings_per_hour - (start + from) % readings_per_hour)
  var to = from + 1
  while to < limit
      and not near_gaps[to]
      and maneuvers[to] is none
      and is_under_way(log[to])
      and fits(log, from, to) {
    // The stretch is steady so far, and only grows by a reading that keeps it so.
    invariant from < to and is_calm(log, start, from, to)

    to += 1
  }

  if to - from < shortest_stretch { return Piece { from, to: from + 1, fate: :unsettled } }
  Piece { from, to, fate: :steady }
}

// Whether the next reading is like all of those before it in the stretch.
fn fits(log: [Sample?], from: Size, next: Size) -> Bool {
  require from <= next < log.size
  claim result == (every at in from..next { are_alike(log[at], log[next]) })

  for at in from..next {
    if not are_alike(log[at], log[next]) { return false }
  }

  true
}

// The harm that a navigator fears, in her words: a stretch that mixes two sails or two courses,
// or that has a gap in which she can't tell.
pub proof fn steady_has_one_sail_and_one_course(
  log: [Sample?],
  start: Time,
  from: Int,
  to: Int,
  a: Int,
  b: Int,
) {
  require is_steady(log, start, from, to) and from <= a <= b < to
  claim log[a] is some(one)
    and log[b] is some(another)
    and one.sail == another.sail
    and one.tack == another.tack
    and terms.is_one_course(one, another)
  claim not terms.is_turn(log, b) and not terms.is_sail_change(log, b)

  prove maneuver_at(log, b) is none

  if a < b {
    steady_has_one_sail_and_one_course(log, start, from, to, a, b - 1)
  }
}
