// Finds the turns and the sail changes in a log, and the time that each one spoils.
import ./logbook { Sample, angle_between, readings_per_minute }
import ./terms

// A turn is a tack, a gybe, or a swing of more than this many hundredths of a degree within half a
// minute.
pub const turn_swing = 800
pub const turn_readings = readings_per_minute / 2

// The crew ease off before a maneuver, and the boat takes a while to regain her speed after it.
pub data Margin { before: Size, after: Size }

pub const turn_margin = Margin { before: readings_per_minute, after: 2 * readings_per_minute }

pub const sail_change_margin = Margin {
  before: 3 * readings_per_minute,
  after: 4 * readings_per_minute,
}

// A turn or a sail change can hide where nothing was recorded.
pub const gap_margin = Margin { before: 3 * readings_per_minute, after: 4 * readings_per_minute }

fn is_turn(log: [Sample?], at: Size) -> Bool {
  require at < log.size
  claim result == terms.is_turn(log, at)

  if at == 0 { return false }
  now = log[at] else return false
  if log[at - 1] is some(last) and last.tack != now.tack { return true }

  // A swing may be over in less than half a minute, so every reading in that time is compared.
  for earlier in max(0, at - turn_readings)..at {
    then = log[earlier] else continue
    if angle_between(then.heading, now.heading) > turn_swing { return true }
  }

  false
}

fn is_sail_change(log: [Sample?], at: Size) -> Bool {
  require at < log.size
  claim result == terms.is_sail_change(log, at)

  at > 0 and log[at] is some(now) and log[at - 1] is some(last) and now.sail != last.sail
}

spec fn Margin.covers(self, event: Int, at: Int) -> Bool { event - @before <= at < event + @after }

pub type Maneuver = turn | sail_change

// A sail change often comes with a turn, and then it takes the blame.
pub spec fn maneuver_at(log: [Sample?], at: Int) -> Maneuver? {
  if terms.is_near_sail_change(log, at) { return :sail_change }
  if terms.is_near_turn(log, at) { return :turn }
  none
}

// The maneuver that spoils each reading, if there is one.
pub fn find_maneuvers(log: [Sample?]) -> List<Maneuver?> {
  claim result.size == log.size
  claim every at in 0..log.size { result[at] == maneuver_at(log, at) }

  turns = widen(List.filled_by(log.size, at => is_turn(log, at)), turn_margin)
  changes = widen(List.filled_by(log.size, at => is_sail_change(log, at)), sail_change_margin)
  List.filled_by(log.size, at => blame(turns[at], changes[at]))
}

fn blame(is_turning: Bool, is_changing_sail: Bool) -> Maneuver? {
  if is_changing_sail { :sail_change } else if is_turning { :turn } else { none }
}

// Marks the gaps, and the readings that a maneuver could have spoiled without being seen.
pub fn find_near_gaps(log: [Sample?]) -> List<Bool> {
  claim result.size == log.size
  claim every at in 0..log.size { result[at] == terms.is_near_gap(log, at) }

  // The margin after a missing reading begins once its own ten seconds are over.
  gaps =
    widen(log.map(sample => sample is none), Margin { ..gap_margin, after: gap_margin.after + 1 })
  List.filled_by(
    log.size,
    at => gaps[at] or at < gap_margin.after or at >= log.size - gap_margin.before,
  )
}

// Marks every reading that's within the margin of an event.
fn widen(events: [Bool], margin: Margin) -> List<Bool> {
  claim result.size == events.size
  claim every at in 0..events.size {
    result[at] == (any event in 0..events.size { events[event] and margin.covers(event, at) })
  }

  var marks = List.filled(events.size, false)
  for next, is_event in events {
    if is_event {
      marks[max(0, next - margin.before)..min(events.size, next + margin.after)].fill(true)
    }
  }

  marks
}
