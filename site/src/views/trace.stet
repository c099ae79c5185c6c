// The instruments over two hours of the log, with what was kept and what was cut.
import ../rules/cutting { Piece }
import ../rules/logbook { Reading, readings_per_minute }
import ../state
import ./words { exact_clock, time_of_day }

const readings_per_tick = 20 * readings_per_minute

live readings = state.survey.logbook.readings[state.page_start..state.page_end]
live samples = state.survey.samples[state.page_start..state.page_end]

live pieces =
  state.survey.pieces.filter(piece => piece.from < state.page_end and piece.to > state.page_start)

// How far across the page a reading begins.
fn percent_across(at: Int) -> F64 {
  (100.0 * F64(at - state.page_start) / F64(@readings.size)).clamp(0.0, 100.0).round_to(2)
}

// Follows the heading past north, so that its line doesn't leap across the lane.
fn unwound(readings: [Reading]) -> List<F64> {
  var headings = List<F64>()
  for reading in readings {
    last = headings.last() else reading.heading
    headings.push(last + (reading.heading - last + 180.0).floor_mod(360.0) - 180.0)
  }

  headings
}

fn point_at(event: PointerEvent) {
  offset = (event.x / event.width * F64(@readings.size)).to_int_clamped(0, @readings.size - 1)
  state.read_at(state.page_start + offset)
}

pub view Trace() {
  var is_dragging = false
  live start = state.survey.logbook.start

  <div
    class="trace"
    role="slider"
    tabindex="0"
    aria-label="Moment in the log"
    aria-valuemin="0"
    aria-valuemax={state.survey.samples.size - 1}
    aria-valuenow={state.moment}
    aria-valuetext={exact_clock(@start + state.moment)}
    on.pointerdown={
      @is_dragging = event.button == 0
      if @is_dragging { point_at(event) }
    }
    on.pointermove={if @is_dragging { point_at(event) }}
    on.pointerup={@is_dragging = false}
    on.pointercancel={@is_dragging = false}
    on.keydown.left.prevent={state.read_at(state.moment - readings_per_minute)}
    on.keydown.right.prevent={state.read_at(state.moment + readings_per_minute)}
    on.keydown.down.prevent={state.read_at(state.moment - 1)}
    on.keydown.up.prevent={state.read_at(state.moment + 1)}
  >
    for piece in @pieces key piece.from { <Band piece={piece}/> }
    <Lane title="Heading" least_span={40.0} solid={unwound(@readings)} is_compass/>
    <Lane
      title="Wind angle, degrees"
      least_span={40.0}
      solid={@samples.map(sample => F64(sample.wind_angle) / 100.0)}
      felt={@readings.map(reading => reading.apparent.angle.abs())}
    />
    <Lane
      title="Wind speed, knots"
      least_span={6.0}
      solid={@samples.map(sample => F64(sample.wind_speed) / 100.0)}
      felt={@readings.map(reading => reading.apparent.knots)}
    />
    <Lane title="Boat speed, knots" least_span={3.0} solid={@readings.map(it => it.boat_knots)}/>
    <div class="cursor" style.left="{percent_across(state.moment)}%"></div>
  </div>
  <div class="times" aria-hidden="true">
    for at in state.page_start..=state.page_end by readings_per_tick {
      <span>{time_of_day(@start + at)}</span>
    }
  </div>
}

view Band(piece: Piece) {
  live sail = state.survey.samples[piece.from].sail

  <div
    class="piece fate-{piece.fate.name} sail-{@sail.name}"
    class.current={piece.from <= state.moment < piece.to}
    style.left="{percent_across(piece.from)}%"
    style.right="{100.0 - percent_across(piece.to)}%"
  >
    <span>
      if piece.fate == :steady { "{@sail.code}" }
    </span>
  </div>
}

// A lane spans at least `least_span`, so that a steady instrument looks steady.
view Lane(title: Str, least_span: F64, solid: [F64], felt: [F64] = [], is_compass: Bool = false) {
  live range = range_for(solid + felt, least_span)

  fn label(value: F64) -> Text {
    if is_compass { "{value.floor_mod(360.0).to_fixed(0)}°" } else { value.to_fixed(0) }
  }

  <div class="lane">
    <span class="title">
      {title} if not felt.is_empty() { ": true and " <i>"felt"</i> }
    </span>
    <div class="limits"><span>{label(@range.1)}</span><span>{label(@range.0)}</span></div>
    <svg viewBox="0 0 {solid.size} 100" preserveAspectRatio="none" aria-hidden="true">
      <polyline class="felt" points={points(felt, @range)}/>
      <polyline class="solid" points={points(solid, @range)}/>
    </svg>
  </div>
}

fn range_for(values: [F64], least_span: F64) -> (F64, F64) {
  var low = F64.infinity(), high = -F64.infinity()
  for value in values { (low, high) = (min(low, value), max(high, value)) }
  (low.floor(), max(high.ceil(), low.floor() + least_span))
}

fn points(values: [F64], range: (F64, F64)) -> Text {
  (low, high) = range
  List
    .filled_by(values.size, i => "{i},{(100.0 * (high - values[i]) / (high - low)).round_to(1)}")
    .join(" ")
}
