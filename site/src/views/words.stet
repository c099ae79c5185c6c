// How the page writes its numbers and verdicts.
import ../rules/contest { Verdict }
import ../rules/grid { Cell, angle_at, knots_at }

// A speed or a height that's kept in hundredths.
pub fn decimal(hundredths: Int, places: Int = 2) -> Text {
  (F64(hundredths) / 100.0).to_fixed(places)
}

pub fn wind_range(row: Int) -> Text { "{knots_at(row)}–{knots_at(row + 1)} kn" }

pub fn cell_name(cell: Cell) -> Text {
  "{wind_range(cell.row)} at {angle_at(cell.column)}–{angle_at(cell.column + 1)}°"
}

pub fn verdict_text(verdict: Verdict) -> Text {
  match verdict {
    :untested => "No sail has enough time here"
    :unrivaled(sail) => "Only the {sail.code} has enough time here"
    :dead_heat(first, second) => "The {first.code} and the {second.code} are level"
    :won(win) => "The {win.sail.code} beats the {win.rival.code} by {decimal(win.margin)} kn"
  }
}
