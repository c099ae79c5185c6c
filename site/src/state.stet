// What the navigator has chosen, and all that follows from it.
import router
import ./logs/sources { Source }
import ./rules/contest { Enough }
import ./rules/grid { Row }
import ./rules/sail_map { SailMap }
import ./rules/survey { Survey }
import ./views/brushes

// The log is named in the address, so that a link or a reload opens the same one.
pub live source = Source.from_name(router.query("log") else "") else Source.atlantic
pub live survey = Survey(@source.logbook())

pub var enough: Enough = 600

// The band of wind that the circular chart shows.
pub var row: Row = 4

pub live stretches = brushes.chosen.select(@survey.stretches)
pub live map = SailMap(@stretches, @enough)

// The map with nothing brushed out, against which a brush's effect is shown.
pub live whole_map = SailMap(@survey.stretches, @enough)

pub fn open_log(source: Source) { router.replace("?log={source.name}") }

pub fn set_enough(seconds: Enough) { @enough = seconds }

pub fn show_row(row: Row) { @row = row }
