// The circular speed chart. The wind blows from the top, and speed is the distance from the center.
import ../rules/grid { Cell, angle_at, column_count, row_count }
import ../rules/logbook { Tack }
import ../rules/polar { Curve, Point, best_curves, sail_curves, targets }
import ../state
import ./sail_tag { color }
import ./words { decimal, wind_range }

const radius = 180.0

live stretches = state.stretches.filter(stretch => stretch.cell?.row == state.row)

// The scale has room for the lighter winds' lines too. It ignores the brushes, so that a slower
// boat draws a smaller figure.
live fastest_knots = {
  shown = state.season.stretches.filter(it => it.cell is some(cell) and cell.row <= state.row)
  (shown.map(stretch => max(stretch.boat_speed, stretch.level_speed)).max() else 800) / 100
}

// There's room for the labels of ten rings.
live knots_per_ring = 2 * (@fastest_knots / 20 + 1)
live rim_knots = (@fastest_knots / @knots_per_ring + 1) * @knots_per_ring

// On starboard tack the wind is on the boat's right, so she points to the left of it.
fn place(speed: Int, degrees: F64, tack: Tack) -> (F64, F64) {
  reach = radius * F64(speed) / F64(@rim_knots * 100)
  bearing = (if tack == :starboard { -degrees } else { degrees }).to_radians()
  ((reach * bearing.sin()).round_to(1), (-reach * bearing.cos()).round_to(1))
}

// The curves are for both tacks together, so each is drawn on both sides.
fn outline(curves: [Curve]) -> Text {
  var path = ""
  for tack in Tack.all {
    for curve in curves {
      for i, point in curve {
        (x, y) = place(point.speed, F64(point.cell.middle_angle()), tack)

        // A line of no length still shows as a dot.
        path.add(if i == 0 { "M{x} {y}h0" } else { "L{x} {y}" })
      }
    }
  }

  path
}

pub view PolarCard() {
  <section class="panel polar-card" aria-labelledby="polar-title">
    <header>
      <hgroup>
        <h2 id="polar-title">"Boat speed"</h2>
        <p>"Dots are stretches, lines are sails, and wedges are wins"</p>
      </hgroup>
    </header>
    <div class="band">
      <span>"True wind"</span>
      <input
        type="range"
        aria-label="True wind"
        aria-valuetext={wind_range(state.row)}
        min="0"
        max={row_count - 1}
        value={state.row}
        on.input={state.show_row(value)}
      />
      <output>{wind_range(state.row)}</output>
    </div>
    <svg
      class="polar"
      viewBox="-212 -208 424 416"
      role="img"
      aria-label="Boat speed at each wind angle, in {wind_range(state.row)} of wind"
    >
      <Dial/>
      <Speeds/>
      <path class="hull" d="M0 -13C5 -6 6 3 4.5 11H-4.5C-6 3 -5 -6 0 -13Z"/>
    </svg>
    <Targets/>
  </section>
}

view Dial() {
  <circle class="face" r={radius}/>
  for knots in @knots_per_ring..=@rim_knots by @knots_per_ring {
    reach = radius * F64(knots) / F64(@rim_knots)
    <circle class="ring" r={reach}/>
    if knots < @rim_knots { <text class="knots" y={-reach}>"{knots} kn"</text> }
  }
  for angle in 30..=180 by 30 {
    for tack in Tack.all if angle < 180 or tack == :port {
      (x, y) = place(@rim_knots * 100, F64(angle), tack)
      <line class="ring" x2={x} y2={y}/>
      <text x={x * 1.09} y={y * 1.07}>"{angle}°"</text>
    }
  }
  <path class="wind" d="M0 -204v18m-5 -6l5 6l5 -6"/>
  <text class="corner" x="22" y="-196">"wind"</text>
  <text class="corner" x="-168" y="196">"starboard tack"</text>
  <text class="corner" x="180" y="196">"port tack"</text>
}

// The wedge of a cell that a sail has won, out to that sail's speed.
fn wedges(cell: Cell, speed: Int) -> Text {
  Tack.all
    .map(tack => {
      (x1, y1) = place(speed, F64(angle_at(cell.column)), tack)
      (x2, y2) = place(speed, F64(angle_at(cell.column + 1)), tack)
      "M0 0L{x1} {y1}L{x2} {y2}Z"
    })
    .join("")
}

view Speeds() {
  for column in 0..column_count {
    cell = Cell { row: state.row, column }
    winner = state.map.winner(cell) else continue
    <path
      class="wedge sail-{color(winner)}"
      d={wedges(cell, state.map.at(cell).tally(winner).speed)}
    />
  }
  for lighter in 0..state.row {
    <path class="lighter" d={outline(best_curves(state.map, lighter))}/>
  }
  if not state.brush.is_open() {
    <path class="whole" d={outline(best_curves(state.whole_map, state.row))}/>
  }
  for stretch in @stretches {
    (x, y) = place(stretch.boat_speed, F64(stretch.wind_angle) / 100.0, stretch.tack)
    <circle class="dot sail-{color(stretch.sail)}" cx={x} cy={y} r="2.4"/>
  }
  for sail in state.boat.sails() {
    <path class="curve sail-{color(sail)}" d={outline(sail_curves(state.map, state.row, sail))}/>
  }
}

view Targets() {
  live best = targets(state.map, state.row)

  <dl class="targets">
    <Target title="Best upwind" point={@best.upwind} is_made_good/>
    <Target title="Top speed" point={@best.fastest}/>
    <Target title="Best downwind" point={@best.downwind} is_made_good/>
  </dl>
  <p class="key">
    "These are the best of the angles tested. Faint lines are lighter winds. "
    if not state.brush.is_open() { "The dashed line is before brushing." }
  </p>
}

// `is_made_good` is for a target that's chosen by its speed toward the wind or away from it.
view Target(title: Str, point: Point?, is_made_good: Bool = false) {
  <div>
    <dt>{title}</dt>
    if point is some(best) {
      <dd>
        <b>"{decimal(best.speed, 1)} kn"</b>
        " at {best.cell.middle_angle()}°"
        if is_made_good {
          ", " <small>"making good {(best.made_good().abs() / 100.0).to_fixed(1)} kn"</small>
        }
      </dd>
    } else {
      <dd class="muted">"untested"</dd>
    }
  </div>
}
