// One passage's log, cut up.
import ./cutting { Piece, covers, cut }
import ./logbook { Logbook, Sample, Time, seconds_per_reading }
import ./stretch { Stretch, summarize }
import ./terms { is_fair, is_steady }

pub type Survey {
  pub readonly logbook: Logbook,
  pub readonly samples: List<Sample?>,
  pub readonly pieces: List<Piece>,
  pub readonly stretches: List<Stretch>,
}
  claim @samples.size == @logbook.readings.size and covers(@pieces, @samples.size)
  claim @pieces.sum(piece => piece.seconds()) == @samples.size * seconds_per_reading
  claim every piece in @pieces { is_fair(@samples, @logbook.start, piece) }
  claim @stretches.sum(stretch => stretch.seconds()) == @pieces.sum(steady_seconds)
  claim every at in 0..@samples.size { @samples[at] == @logbook.readings[at]?.sample() }
  claim every stretch in @stretches { is_true_to(@samples, @logbook.start, stretch) }
  claim are_the_steady_pieces(@stretches, @pieces) and are_apart(@stretches)

spec fn is_true_to(log: [Sample?], start: Int, stretch: Stretch) -> Bool {
  is_steady(log, start, stretch.from, stretch.to)
    and terms.has_true_labels(log, start, stretch)
    and terms.has_true_means(log, stretch)
    and terms.has_true_cell(stretch)
}

// No steady piece is left out or counted twice.
spec fn are_the_steady_pieces(stretches: [Stretch], pieces: [Piece]) -> Bool {
  stretches.map(stretch => (stretch.from, stretch.to))
    == pieces.filter(piece => piece.fate == :steady).map(piece => (piece.from, piece.to))
}

// No second is in two stretches.
spec fn are_apart(stretches: [Stretch]) -> Bool {
  every i in 1..stretches.size { stretches[i - 1].to <= stretches[i].from }
}

pub spec fn steady_seconds(piece: Piece) -> Int {
  if piece.fate == :steady { piece.seconds() } else { 0 }
}

pub fn Survey.new(take logbook: Logbook) -> Survey {
  claim identical(result.logbook, logbook)

  samples = logbook.readings.map(reading => reading?.sample())
  pieces = cut(samples, logbook.start)
  stretches = summarize_steady(samples, logbook.start, pieces)
  Survey { logbook, samples, pieces, stretches }
}

fn summarize_steady(log: [Sample?], start: Time, pieces: [Piece]) -> List<Stretch> {
  proved require covers(pieces, log.size)
  proved require every piece in pieces { is_fair(log, start, piece) }
  claim result.sum(stretch => stretch.seconds()) == pieces.sum(steady_seconds)
  claim every stretch in result { is_true_to(log, start, stretch) }
  claim are_the_steady_pieces(result, pieces) and are_apart(result)

  var stretches = List<Stretch>()
  for piece in pieces {
    if piece.fate == :steady { stretches.push(summarize(log, start, piece)) }
  }

  stretches
}

// No second is credited to a sail that wasn't up, and no stretch has a gap or two courses in it.
pub proof fn each_stretch_is_as_labeled(survey: Survey, stretch: Stretch, a: Int, b: Int) {
  require survey.stretches.has(stretch) and stretch.from <= a <= b < stretch.to
  claim survey.logbook.readings[b]?.sail == stretch.sail
  claim survey.samples[a] is some(one)
    and survey.samples[b] is some(another)
    and one.tack == another.tack
    and terms.is_one_course(one, another)
}

// No sail is blamed for a boat that was stopped, or for a paddle wheel that was.
pub proof fn no_stretch_has_a_stopped_boat(survey: Survey, stretch: Stretch, at: Int) {
  require survey.stretches.has(stretch) and stretch.from <= at < stretch.to
  claim survey.logbook.readings[at] is some(reading) and reading.sample().boat_speed >= 100
}
