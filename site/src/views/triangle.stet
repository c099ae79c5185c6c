// One reading of the log, and the triangle by which its true wind is derived.
import ../rules/brush { Usage }
import ../rules/cutting { Fate }
import ../rules/logbook { Reading }
import ../rules/wind { Wind, true_wind }
import ../state
import ./times { exact_clock }

// The picture's longest arrow, in its own units.
const longest = 118.0

table fate_text(fate: Fate, usage: Usage?) -> Str {
  :steady      | some(:brushed_out) => "Steady, but brushed out"
  :steady      | some(:off_map)     => "Steady, but its wind is off the map"
  :steady      | _                  => "Kept as steady"
  :turn        | _                  => "Cut for a turn"
  :sail_change | _                  => "Cut for a sail change"
  :unsettled   | _                  => "Cut as unsettled"
  :near_gap    | _                  => "Cut near a gap or an end"
  :no_readings | _                  => "There's no reading here"
}

fn wind_text(wind: Wind) -> Text {
  "{wind.knots.to_fixed(1)} kn at {wind.angle.abs().to_fixed(0)}°"
}

pub view Triangle() {
  live reading = state.page.reading_at(state.time)
  live usage = state.page.stretch_at(state.time).map(stretch => state.brush.usage(stretch))

  <div class="reading">
    <h3>
      {exact_clock(state.time)}
      if @reading?.is_filled_in == true {
        <small class="filled-in">"Not recorded, but filled in"</small>
      }
      <small>{fate_text(state.page.fate_at(state.time), @usage)}</small>
    </h3>
    if @reading is some(reading) { <Winds reading={reading}/> }
  </div>
}

view Winds(reading: Reading) {
  live wind = true_wind(reading.apparent, reading.boat_knots)

  <Arrows felt={reading.apparent} wind={@wind} boat_knots={reading.boat_knots}/>
  <dl>
    <div class="felt"><dt>"Felt aboard"</dt><dd>{wind_text(reading.apparent)}</dd></div>
    <div class="headway">
      <dt>"Boat speed"</dt><dd>"{reading.boat_knots.to_fixed(1)} kn"</dd>
    </div>
    <div class="derived"><dt>"True wind"</dt><dd>{wind_text(@wind)}</dd></div>
  </dl>
}

// The boat is at the origin, heading up. The headwind of her own speed and then the true wind,
// nose to tail, make the same journey as the wind that she feels.
view Arrows(felt: Wind, wind: Wind, boat_knots: F64) {
  live scale = longest / max(max(felt.knots, wind.knots), max(boat_knots, 1.0))
  live x = felt.from_starboard() * @scale
  live felt_y = -felt.from_ahead() * @scale
  live true_y = -wind.from_ahead() * @scale
  live middle_y = (min(0.0, @felt_y) + max(0.0, @true_y)) / 2.0

  <svg
    viewBox="{@x / 2.0 - 95.0} {@middle_y - 80.0} 190 160"
    role="img"
    aria-label="The wind triangle"
  >
    <path class="hull" d="M0 -19C7 -9 9 4 6.5 16H-6.5C-9 4 -7 -9 0 -19Z"/>
    <g class="headway"><Arrow from={(@x, @felt_y)} to={(@x, @true_y)}/></g>
    <g class="derived"><Arrow from={(@x, @true_y)} to={(0.0, 0.0)}/></g>
    <g class="felt"><Arrow from={(@x, @felt_y)} to={(0.0, 0.0)}/></g>
  </svg>
}

view Arrow(from: (F64, F64), to: (F64, F64)) {
  live dx = to.0 - from.0
  live dy = to.1 - from.1
  live length = @dx.hypot(@dy).round_to(1)

  <path
    class="arrow"
    transform="translate({from.0} {from.1}) rotate({@dy.atan2(@dx).to_degrees().round_to(1)})"
    d="M0 0H{@length}M{(@length / 2.0 - 3.0).round_to(1)} -5l7 5l-7 5"
  />
}
