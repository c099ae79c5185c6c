// The log as she reads it: a passage at a time, in pages of two hours from its start. Everything
// here is found by the ship's clock, so a view needn't know which passage it's in.
import ./boat { Sail }
import ./cutting { Fate }
import ./logbook { Reading, Sample, Time, readings_per_hour }
import ./season { Season }
import ./stretch { Stretch }

const readings_per_page = 2 * readings_per_hour

// A piece of the log, with the sail that it began under. It may run off either side of its page.
pub data Band { key began: Time, ended: Time, fate: Fate, sail: Sail? }

pub fn Band.has(self, time: Time) -> Bool { @began <= time < @ended }

pub type LogPage {
  pub readonly start: Time,
  pub readonly readings: List<Reading?>,
  pub readonly samples: List<Sample?>,
  pub readonly bands: List<Band>,
  stretches: List<Stretch>,
}

// The time at which each page begins.
pub fn page_starts(season: Season) -> List<Time> {
  season.surveys.flat_map(
    survey => List.filled_by(
      survey.samples.size.ceil_div(readings_per_page),
      page => Time(survey.logbook.start + page * readings_per_page),
    )
  )
}

// A passage's last page may be short.
pub fn LogPage.new(season: Season, start: Time) -> LogPage {
  survey = season.surveys[season.passage_at(start)]
  from = start - survey.logbook.start
  to = min(from + readings_per_page, survey.samples.size)
  LogPage {
    start,
    readings: survey.logbook.readings[from..to],
    samples: survey.samples[from..to],
    bands: survey.pieces.filter(piece => piece.from < to and piece.to > from).map(piece => Band {
      began: survey.logbook.start + piece.from,
      ended: survey.logbook.start + piece.to,
      fate: piece.fate,
      sail: survey.samples[piece.from]?.sail,
    }),
    stretches: survey.stretches.filter(stretch => stretch.from < to and stretch.to > from),
  }
}

pub fn LogPage.end(self) -> Time { @start + @readings.size }

// These three are for a time that's on the page.
pub fn LogPage.reading_at(self, time: Time) -> Reading? { @readings[time - @start] }

pub fn LogPage.fate_at(self, time: Time) -> Fate {
  @bands.first_where(band => band.has(time))?.fate else panic("the pieces cover the log")
}

pub fn LogPage.stretch_at(self, time: Time) -> Stretch? {
  @stretches.first_where(stretch => stretch.began <= time < stretch.ended())
}
