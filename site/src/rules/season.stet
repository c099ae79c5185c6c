// Passages that are shown together. Each is cut up by itself, so no stretch can join two of them.
import ./cutting { Piece }
import ./logbook { Logbook, Time, seconds_per_reading }
import ./stretch { Stretch }
import ./survey { Survey, steady_seconds }
import ./terms

pub type Season {
  pub readonly surveys: List<Survey>,
  pub readonly pieces: List<Piece>,
  pub readonly stretches: List<Stretch>,
}
  claim @surveys.size > 0 and every later in 0..@surveys.size {
    every earlier in 0..later {
      terms.ends_before(@surveys[earlier].logbook, @surveys[later].logbook)
    }
  }
  claim @pieces == @surveys.flat_map(survey => survey.pieces)
  claim @stretches == @surveys.flat_map(survey => survey.stretches)
  claim @pieces.sum(piece => piece.seconds())
    == @surveys.sum(survey => terms.length(survey.logbook))
  claim @stretches.sum(stretch => stretch.seconds()) == @pieces.sum(steady_seconds)

// The logs come in the order that they were sailed.
pub fn Season.new(take logbooks: List<Logbook>) -> Season {
  require logbooks.size > 0
  proved require every later in 0..logbooks.size {
    every earlier in 0..later { terms.ends_before(logbooks[earlier], logbooks[later]) }
  }

  claim result.surveys.size == old logbooks.size
    and every at, survey in result.surveys { identical(survey.logbook, (old logbooks)[at]) }

  var surveys = List<Survey>()
  for logbook in take logbooks { surveys.push(Survey(logbook)) }

  Season {
    pieces: surveys.flat_map(survey => survey.pieces),
    stretches: surveys.flat_map(survey => survey.stretches),
    surveys,
  }
}

// The time between passages isn't counted.
pub fn Season.seconds(self) -> Int {
  claim result == @surveys.sum(survey => terms.length(survey.logbook))

  @surveys.sum(survey => survey.logbook.readings.size * seconds_per_reading)
}

// The place of the latest passage to have begun by a time, or else of the first.
pub fn Season.passage_at(self, time: Int) -> Int {
  @surveys.find_last_where(survey => survey.logbook.start <= time) else 0
}

// The same time if a passage has it. Otherwise it's the last reading before it, or else the first.
pub fn Season.time_in_log(self, time: Int) -> Time {
  logbook = @surveys[@passage_at(time)].logbook
  time.clamp(logbook.start, logbook.end() - 1)
}

// How many readings come before a time in the log, in all of the passages.
pub fn Season.readings_before(self, time: Time) -> Int {
  passage = @passage_at(time)
  @surveys[..passage].sum(survey => survey.samples.size) + time - @surveys[passage].logbook.start
}

// The time that's some readings on from another, or back. It skips to the next passage from the end
// of one, and stops at the ends of the season.
pub fn Season.step(self, time: Int, readings: Int) -> Int {
  (passage, wanted) = (@passage_at(time), time + readings)
  logbook = @surveys[passage].logbook
  if wanted < logbook.start {
    return if passage > 0 { @surveys[passage - 1].logbook.end() - 1 } else { logbook.start }
  }

  if wanted >= logbook.end() {
    return @surveys.get(passage + 1)?.logbook.start else logbook.end() - 1
  }

  wanted
}

// The harm: a second that's credited twice, or a stretch that runs on from one passage into
// another.
pub proof fn passages_share_no_stretch(
  season: Season,
  one: Int,
  another: Int,
  a: Stretch,
  b: Stretch,
) {
  require 0 <= one < another < season.surveys.size
  require season.surveys[one].stretches.has(a) and season.surveys[another].stretches.has(b)
  claim a.ended()
    <= season.surveys[one].logbook.end()
    <= season.surveys[another].logbook.start
    <= b.began
}
