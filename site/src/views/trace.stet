// The instruments over two hours of the log, with what was kept and what was cut.
import ../rules/log_page { Band }
import ../rules/logbook { Reading, Time, readings_per_minute, seconds_per_reading }
import ../state
import ./sail_tag { code, color }
import ./times { exact_clock, time_of_day }

const minutes_per_tick = [1, 2, 5, 10, 20]
const most_steps = 6

live readings = state.page.readings
live samples = state.page.samples

// The places on the page of the readings that were filled in.
live filled_in = List
  .filled_by(@readings.size, offset => offset)
  .filter(offset => @readings[offset]?.is_filled_in == true)

// The times that are marked. They're round minutes, and closer on a short page.
live ticks = {
  minutes = minutes_per_tick.first_where(
    it => it * most_steps * readings_per_minute >= @readings.size
  ) else panic("a page is two hours at most")
  List
    .filled_by(@readings.size + 1, offset => state.page.start + offset)
    .filter(at => at % (minutes * readings_per_minute) == 0)
}

// How far across the page a time is.
fn percent_across(at: Time) -> F64 {
  (100.0 * F64(at - state.page.start) / F64(@readings.size)).clamp(0.0, 100.0).round_to(2)
}

// Follows the heading past north, so that its line doesn't leap across the lane.
fn unwound(readings: [Reading?]) -> List<F64?> {
  var headings = List<F64?>(), latest: F64? = none
  for reading in readings {
    heading = reading.map(it => {
      last = latest else it.heading
      last + (it.heading - last + 180.0).floor_mod(360.0) - 180.0
    })

    if heading is not none { latest = heading }
    headings.push(heading)
  }

  headings
}

fn point_at(event: PointerEvent) {
  offset = (event.x / event.width * F64(@readings.size)).to_int_clamped(0, @readings.size - 1)
  state.read_at(state.page.start + offset)
}

pub view Trace() {
  var is_dragging = false

  <div
    class="trace"
    role="slider"
    tabindex="0"
    aria-label="Moment in the log"
    aria-valuemin="0"
    aria-valuemax={state.season.seconds() / seconds_per_reading - 1}
    aria-valuenow={state.season.readings_before(state.time)}
    aria-valuetext={exact_clock(state.time)}
    on.pointerdown={
      @is_dragging = event.button == 0
      if @is_dragging { point_at(event) }
    }
    on.pointermove={if @is_dragging { point_at(event) }}
    on.pointerup={@is_dragging = false}
    on.pointercancel={@is_dragging = false}
    on.keydown.left.prevent={state.step(-readings_per_minute)}
    on.keydown.right.prevent={state.step(readings_per_minute)}
    on.keydown.down.prevent={state.step(-1)}
    on.keydown.up.prevent={state.step(1)}
  >
    for band in state.page.bands { <Piece band={band}/> }
    <Lane title="Heading" least_span={40.0} solid={unwound(@readings)} is_compass/>
    <Lane
      title="Wind angle, degrees"
      least_span={40.0}
      solid={@samples.map(sample => sample.map(it => F64(it.wind_angle) / 100.0))}
      felt={@readings.map(reading => reading?.apparent.angle.abs())}
    />
    <Lane
      title="Wind speed, knots"
      least_span={6.0}
      solid={@samples.map(sample => sample.map(it => F64(it.wind_speed) / 100.0))}
      felt={@readings.map(reading => reading?.apparent.knots)}
    />
    <Lane title="Boat speed, knots" least_span={3.0} solid={@readings.map(it => it?.boat_knots)}/>
    if not @filled_in.is_empty() {
      <svg
        class="dropouts"
        viewBox="0 0 {@readings.size} 1"
        preserveAspectRatio="none"
        aria-hidden="true"
      >
        <path d={@filled_in.map(offset => "M{offset} 0V1").join("")}/>
      </svg>
    }
    <div class="cursor" style.left="{percent_across(state.time)}%"></div>
  </div>
  <div class="times" aria-hidden="true">
    for at in @ticks {
      <span style.left="{percent_across(at)}%">{time_of_day(at)}</span>
    }
  </div>
  if not @filled_in.is_empty() {
    <p class="dropouts-key">
      "Ticks along the foot mark dropouts, where the lines repeat the row before."
    </p>
  }
}

view Piece(band: Band) {
  <div
    class="piece fate-{band.fate.name} sail-{band.sail.map(color) else "none"}"
    class.current={band.has(state.time)}
    style.left="{percent_across(band.began)}%"
    style.right="{100.0 - percent_across(band.ended)}%"
  >
    <span>
      if band.fate == :steady and band.sail is some(sail) { <b>{code(sail)}</b> }
    </span>
  </div>
}

// A lane spans at least `least_span`, so that a steady instrument looks steady.
view Lane(title: Str, least_span: F64, solid: [F64?], felt: [F64?] = [], is_compass: Bool = false) {
  live range = range_for((solid + felt).filter_map(value => value), least_span)

  fn label(value: F64) -> Text {
    if is_compass { "{value.floor_mod(360.0).to_fixed(0)}°" } else { value.to_fixed(0) }
  }

  <div class="lane">
    <span class="title">
      {title} if not felt.is_empty() { ": true and " <i>"felt"</i> }
    </span>
    if @range is some(range) {
      <div class="limits"><span>{label(range.1)}</span><span>{label(range.0)}</span></div>
      <svg viewBox="0 0 {solid.size} 100" preserveAspectRatio="none" aria-hidden="true">
        for i, line in lines(felt, range) key i { <polyline class="felt" points={line}/> }
        for i, line in lines(solid, range) key i { <polyline class="solid" points={line}/> }
      </svg>
    }
  </div>
}

// Returns none for a page that's all gap.
fn range_for(values: [F64], least_span: F64) -> (F64, F64)? {
  if values.is_empty() { return none }
  var low = F64.infinity(), high = -F64.infinity()
  for value in values { (low, high) = (min(low, value), max(high, value)) }
  (low.floor(), max(high.ceil(), low.floor() + least_span))
}

// The points of a line for each run of values between gaps.
fn lines(values: [F64?], range: (F64, F64)) -> List<Text> {
  (low, high) = range
  var runs = List<List<Text>>()
  for i, found in values {
    value = found else continue
    if i == 0 or values[i - 1] is none { runs.push([]) }
    runs[runs.size - 1].push("{i},{(100.0 * (high - value) / (high - low)).round_to(1)}")
  }

  // A lone point is given twice, which draws a dot.
  runs.map(run => if run is [only] { "{only} {only}" } else { run.join(" ") })
}
