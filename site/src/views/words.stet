// How the page writes its numbers and verdicts.
import ../rules/brush { Span, all_hours, all_waves, centimeters_per_bar, dawn }
import ../rules/contest { Verdict }
import ../rules/grid { Cell, angle_at, knots_at }

// A speed or a height that's kept in hundredths.
pub fn decimal(hundredths: Int, places: Int = 2) -> Text {
  (F64(hundredths) / 100.0).to_fixed(places)
}

pub fn wind_range(row: Int) -> Text { "{knots_at(row)}–{knots_at(row + 1)} kn" }

pub fn cell_name(cell: Cell) -> Text {
  "{wind_range(cell.row)} at {angle_at(cell.column)}–{angle_at(cell.column + 1)}°"
}

pub fn verdict_text(verdict: Verdict) -> Text {
  match verdict {
    :untested => "No sail has enough time here"
    :unrivaled(sail) => "Only the {sail.code} has enough time here"
    :dead_heat(first, second) => "The {first.code} and the {second.code} are level"
    :won(win) => "The {win.sail.code} beats the {win.rival.code} by {decimal(win.margin)} kn"
  }
}

// A length of time, in its two largest units. What's smaller is dropped.
pub fn duration(seconds: Int) -> Text {
  minutes = seconds / 60
  if minutes >= 60 { return "{minutes / 60} h {(minutes % 60).zero_pad(2)} min" }
  if seconds % 60 == 0 { "{minutes} min" } else { "{minutes} min {seconds % 60} s" }
}

pub fn waves_text(span: Span) -> Text {
  if span == all_waves { return "any height" }
  if span.from == span.to { return "none chosen" }
  from = decimal(span.from * centimeters_per_bar)
  if span.to == all_waves.to { return "{from} m and up" }
  "{from}–{decimal(span.to * centimeters_per_bar)} m"
}

pub fn hours_text(span: Span) -> Text {
  if span == all_hours { return "day and night" }
  if span.from == span.to { return "none chosen" }
  "{((dawn + span.from) % 24).zero_pad(2)}:00–{((dawn + span.to) % 24).zero_pad(2)}:00"
}
