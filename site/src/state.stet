// What the navigator has chosen, and all that follows from it.
import router
import widgets/range_slider { Range, Slider }
import ./logs/own_logs { OwnLogs, RawFile }
import ./logs/petrel
import ./logs/sources { Source }
import ./rules/brush { Brush, Span, all_hours, all_waves }
import ./rules/contest { Enough }
import ./rules/findings { Findings }
import ./rules/focus { Focus, busiest_boundary, busiest_cell, middle_cell }
import ./rules/grid { Row }
import ./rules/log_page { LogPage }
import ./rules/logbook { Time }
import ./rules/sail_map { SailMap }
import ./rules/season { Season }

pub const own_log_name = "yours"

pub var own_logs = OwnLogs()

// The log is named in the address, so that a link or a reload opens the same one. A reload forgets
// her own, and then the Atlantic's is shown.
live asked_for = router.query("log") else ""
pub live is_own = @asked_for == own_log_name and not @own_logs.files.is_empty()
live source = Source.from_name(@asked_for) else Source.atlantic
pub live log_name: Text = if @is_own { own_log_name } else { @source.name }

pub live boat = if @is_own { @own_logs.boat() } else { petrel.names }
pub live season = if @is_own { @own_logs.season() } else { Season([@source.logbook()]) }

var waves = range_of(all_waves)
var hours = range_of(all_hours)

// The watches that are unticked are kept by name, since another log numbers them differently.
var unticked: List<Text> = []
live skipped = @boat.watches().filter(watch => @unticked.has(@boat.watch(watch)))

pub live brush = Brush { waves: span_of(@waves), hours: span_of(@hours), skipped: @skipped }

pub var enough: Enough = 600

// What she has clicked, and the log that it was in.
var clicked_log = @log_name
var clicked_focus: Focus? = none
var clicked_row: Row? = none
var clicked_time: Int? = none

live findings = Findings(@season, @brush, @enough)
pub live stretches = @findings.stretches
pub live map = @findings.map
pub live ledger = @findings.ledger

// The map with nothing brushed out, against which a brush's effect is shown.
pub live whole_map = SailMap(@season.stretches, @enough)

// A good place to start. Her own logs may have few stretches, and no boundary.
fn first_focus() -> Focus {
  if busiest_boundary(@whole_map) is some(edge) { return :edge(edge) }
  if @is_own and busiest_cell(@whole_map) is some(cell) { return :cell(cell) }
  :cell(middle_cell)
}

pub live focus = @clicked_focus else first_focus()
pub live evidence = @focus.evidence(@map)

// The band of wind that the circular chart shows. It follows the focus until its slider is moved.
pub live row: Row = @clicked_row else @focus.cells()[0].row

// The time on the ship's clock that she's reading. Until she clicks one, it's in the focus's first
// stretch.
live wanted_time = @clicked_time else @focus.evidence(@whole_map).first()?.middle() else 0
pub live time = @season.time_in_log(@wanted_time)

// The page of the log that has that time.
live page_starts = log_page.page_starts(@season)
pub live page_count = @page_starts.size
pub live page_number = @page_starts.partition_point(start => start <= @time) - 1
pub live page = LogPage(@season, @page_starts[@page_number])

// What she clicked in one log means nothing in another. This goes by `clicked_log`, since opening
// her first file or removing her last has already changed `log_name`.
pub fn open_log(name: Str) {
  if name != @clicked_log {
    @clicked_log = name
    @clicked_focus = none
    @clicked_row = none
  }

  @clicked_time = none
  router.replace("?log={name}")
}

// Fails with a Refusal, and then nothing has changed.
pub fn open_files(raw_files: [RawFile]) {
  @own_logs.open(raw_files)
  open_log(own_log_name)
}

pub fn remove_file(start: Time) {
  @own_logs.remove(start)
  if @own_logs.files.is_empty() {
    open_log(Source.atlantic.name)
  } else if @is_own {
    open_log(own_log_name)
  }

  // A watch that has gone with its file has no box to tick, so it would come back brushed out.
  listed = @boat.watch_names + @own_logs.boat().watch_names
  @unticked.retain(name => listed.has(name))
}

pub fn brush_waves(span: Span) { @waves = range_of(span) }
pub fn brush_hours(span: Span) { @hours = range_of(span) }

pub fn toggle_watch(name: Str) {
  if @unticked.has(name) { @unticked.retain(other => other != name) } else { @unticked.push(name) }
}

pub fn clear_brushes() {
  brush_waves(all_waves)
  brush_hours(all_hours)
  @unticked = []
}

pub fn set_enough(seconds: Enough) { @enough = seconds }

pub fn show_row(row: Row) { @clicked_row = row }

pub fn examine(focus: Focus) {
  @clicked_focus = focus
  @clicked_row = none
  @clicked_time = none
}

pub fn read_at(time: Int) { @clicked_time = time }

pub fn turn_to(page_number: Int) { @clicked_time = @page_starts[page_number] }

pub fn step(readings: Int) { @clicked_time = @season.step(@time, readings) }

// Stet's slider has to be tied to a var that holds a Range, and only that var's file can tie it.
pub view WaveSlider() {
  <BrushSlider name="Wave height" all={all_waves} range={edit @waves}/>
}

pub view HourSlider() {
  <BrushSlider name="Hours" all={all_hours} range={edit @hours}/>
}

view BrushSlider(name: Str, all: Span, edit range: Range) {
  <Slider
    aria-label={name}
    low_label="{name} from"
    high_label="{name} to"
    max={all.to}
    value={edit @range}
  />
}

fn range_of(span: Span) -> Range { Range { low: span.from, high: span.to } }
fn span_of(range: Range) -> Span { Span { from: range.low, to: range.high } }
