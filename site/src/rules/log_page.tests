import ./logbook { Logbook }
import ./samples { j1, plain_reading }

// Each reading's waves tell its place in its passage.
fn passage(start: Time, readings: Int) -> Logbook {
  Logbook {
    start,
    readings: List.filled_by(readings, at => some(Reading {
      ..plain_reading,
      wave_meters: F64(at),
    })),
  }
}

// The first passage begins at 00:30 and has a short second page. The other fills just one page.
fn two_passages() -> Season { Season([passage(180, 800), passage(3600, 720)]) }

test "each passage has its own pages, of two hours from its start" {
  season = two_passages()
  expect page_starts(season) == [180, 900, 3600]
  expect page_starts(season).map(start => LogPage(season, start).end()) == [900, 980, 4320]
}

test "a page has the whole of a stretch that runs on to it from the page before" {
  page = LogPage(two_passages(), 900)
  expect page.bands == [
    Band { began: 720, ended: 962, fate: :steady, sail: j1 },
    Band { began: 962, ended: 980, fate: :near_gap, sail: j1 },
  ]
  expect page.stretch_at(900)?.began == 720 and page.stretch_at(961)?.began == 720
  expect page.stretch_at(962) is none
  expect [page.fate_at(961), page.fate_at(962)] == [:steady, :near_gap]
}

test "a reading is found by the ship's clock, in any passage" {
  season = two_passages()
  expect LogPage(season, 900).reading_at(901)?.wave_meters == 721.0
  expect LogPage(season, 3600).reading_at(3605)?.wave_meters == 5.0
}
