// How the page writes its numbers and verdicts.
import ../rules/boat { Boat }
import ../rules/brush { Span, all_hours, all_waves, centimeters_per_bar, dawn }
import ../rules/contest { Verdict }
import ../rules/grid { Cell, angle_at, knots_at }
import ../rules/sail_map { Edge, SailMap }

// A speed, an angle or a height that's kept in hundredths.
pub fn decimal(hundredths: Int, places: Int = 2) -> Text {
  (F64(hundredths) / 100.0).to_fixed(places)
}

pub fn wind_range(row: Int) -> Text { "{knots_at(row)}–{knots_at(row + 1)} kn" }

pub fn cell_name(cell: Cell) -> Text {
  "{wind_range(cell.row)} at {angle_at(cell.column)}–{angle_at(cell.column + 1)}°"
}

pub fn verdict_text(boat: Boat, verdict: Verdict) -> Text {
  match verdict {
    :untested => "No sail has enough time here"
    :unrivaled(sail) => "Only the {boat.sail(sail).code} has enough time here"
    :dead_heat(first, second) =>
      "The {boat.sail(first).code} and the {boat.sail(second).code} are level"
    :won(win) => "The {boat.sail(win.sail).code} beats the {boat.sail(win.rival).code} by {decimal(win.margin)} kn"
  }
}

pub fn edge_text(boat: Boat, map: SailMap, edge: Edge) -> Text {
  place = if edge.is_between_rows() {
    "{knots_at(edge.to.row)} kn"
  } else {
    "{angle_at(edge.to.column)}°"
  }

  (from, to) = map.winners_across(edge) else return "No boundary at {place} in these conditions"
  "The {boat.sail(from).code} gives way to the {boat.sail(to).code} at {place}"
}

// A length of time, in its two largest units. What's smaller is dropped.
pub fn duration(seconds: Int) -> Text {
  minutes = seconds / 60
  if minutes >= 60 and minutes % 60 == 0 { return "{minutes / 60} h" }
  if minutes >= 60 { return "{minutes / 60} h {(minutes % 60).zero_pad(2)} min" }
  if seconds % 60 == 0 { "{minutes} min" } else { "{minutes} min {seconds % 60} s" }
}

pub fn waves_text(span: Span) -> Text {
  if span == all_waves { return "any height" }
  if span.from == span.to { return "none chosen" }
  from = decimal(span.from * centimeters_per_bar)
  if span.to == all_waves.to { return "{from} m and up" }
  "{from}–{decimal(span.to * centimeters_per_bar)} m"
}

pub fn hours_text(span: Span) -> Text {
  if span == all_hours { return "day and night" }
  if span.from == span.to { return "none chosen" }
  "{((dawn + span.from) % 24).zero_pad(2)}:00–{((dawn + span.to) % 24).zero_pad(2)}:00"
}
