// The map of which sail wins at each true wind speed and angle.
import ../rules/contest { Contest }
import ../rules/focus { Focus }
import ../rules/grid { Cell, angle_at, column_count, knots_at, row_count }
import ../rules/sail_map { Edge, neighbor }
import ../state
import ./sail_tag { SailTag, code, color }
import ./words { cell_name, decimal, edge_text, verdict_text }

// The winning margins, in hundredths of a knot, at which a cell's color deepens.
const clear_margin = 10
const wide_margin = 30

const minute_choices = [5, 10, 20, 40]

// The Tab key stops at this one cell, and then at its boundaries. The arrow keys move it.
var cursor = Cell { row: 4, column: 7 }

fn move_cursor(from: Cell, event: KeyEvent) {
  (rows, columns) = match event.key {
    "ArrowUp" => (1, 0)
    "ArrowDown" => (-1, 0)
    "ArrowLeft" => (0, -1)
    "ArrowRight" => (0, 1)
    else => return
  }

  event.prevent_default()
  @cursor = neighbor(from, rows, columns) else from
  Window.focus("cell-{@cursor.row}-{@cursor.column}")
}

fn examine(focus: Focus) {
  state.examine(focus)
  Window.scroll_into_view("evidence")
}

pub view MapCard() {
  <section class="panel map-card" aria-labelledby="map-title">
    <header>
      <hgroup>
        <h2 id="map-title">"Fastest sail"</h2>
        <p id="map-summary" role="status">{summary()}</p>
      </hgroup>
      <label class="inline">
        "Enough time"
        <select value={state.enough} on.change={state.set_enough(value)}>
          for minutes in minute_choices { <option value={minutes * 60}>"{minutes} min"</option> }
        </select>
      </label>
    </header>
    <div class="map-frame">
      <Axes/>
      <div class="map" role="group" aria-label="The fastest sail in each wind">
        for contest in state.map.contests key contest.cell { <Square contest={contest}/> }
        for edge in state.map.boundaries() key edge { <Boundary edge={edge}/> }
      </div>
    </div>
    <Legend/>
  </section>
}

fn summary() -> Text {
  if state.stretches.is_empty() { return "No steady sailing matches these conditions." }
  won = "{state.map.cells_won()} of {state.map.contests.size} cells won"
  changed = state.map.cells_changed(state.whole_map)
  if changed == 0 { won } else { "{won}, {changed} by a different sail than usual" }
}

view Axes() {
  <div class="axis-title up">"True wind speed, knots"</div>
  <div class="axis up" aria-hidden="true">
    for row in reverse 0..=row_count { <span>"{knots_at(row)}"</span> }
  </div>
  <div class="axis across" aria-hidden="true">
    for column in 0..=column_count { <span>"{angle_at(column)}°"</span> }
  </div>
  <div class="axis-title across">
    <span>"← Upwind"</span>
    "True wind angle"
    <span>"Downwind →"</span>
  </div>
}

// The strongest wind is at the top.
fn grid_row(cell: Cell) -> Int { row_count - cell.row }

fn depth(margin: Int) -> Literal {
  if margin >= wide_margin { "wide" } else if margin >= clear_margin { "clear" } else { "narrow" }
}

fn describe(contest: Contest) -> Text {
  verdict = "{cell_name(contest.cell)}: {verdict_text(state.boat, contest.verdict)}."
  usual = state.map.displaced(state.whole_map, contest.cell) else return verdict
  "{verdict} Over the whole log, the {code(usual)} wins."
}

view Square(contest: Contest) {
  live cell = contest.cell
  live description = describe(contest)

  <button
    class="square"
    class.examined={state.focus.cells().has(@cell)}
    id="cell-{@cell.row}-{@cell.column}"
    style.grid-row={grid_row(@cell)}
    style.grid-column={@cell.column + 1}
    tabindex={if @cell == @cursor { 0 } else { -1 }}
    aria-label={@description}
    data-tip={@description}
    on.keydown={move_cursor(@cell, event)}
    on.click={
      @cursor = @cell
      examine(:cell(@cell))
    }
  >
    if contest.verdict is :won(win) {
      <span class="win {depth(win.margin)} sail-{color(win.sail)}">
        <WinnerName name={code(win.sail)}/>
        <small>"+{decimal(win.margin)}"</small>
      </span>
    }
    if state.map.displaced(state.whole_map, @cell) is some(usual) {
      <span class="usual sail-{color(usual)}"></span>
    }
  </button>
}

// Two things size a name, in map.css. Its length picks the size of type that it starts from, which
// is all that a narrow cell goes by, since a name may wrap there. A wider cell keeps it on one
// line, and shrinks it further by its width, since "WWWW" needs more room than "J1-A".
view WinnerName(name: Str) {
  <b class={length_class(name.char_count())} style.--ems={ems(name)}>{name}</b>
}

table length_class(letters: Int) -> Literal {
  0..=2 => "short-name"
  3..=4 => "medium-name"
  else  => "long-name"
}

// About how wide a name is in bold type, in ems. It errs on the wide side.
fn ems(name: Str) -> F64 {
  var width = 0.0
  for letter in name.chars {
    width += if letter is 'M' | 'W' | 'm' | 'w' or letter > '~' { 1.0 } else { 0.75 }
  }

  width
}

// A boundary is drawn along the bottom or the left of the second of its cells.
view Boundary(edge: Edge) {
  live description = "{edge_text(state.boat, state.map, edge)}. Show the sailing behind this."

  <button
    class="boundary {if edge.is_between_rows() { "level" } else { "upright" }}"
    style.grid-row={grid_row(edge.to)}
    style.grid-column={edge.to.column + 1}
    tabindex={if edge.from == @cursor or edge.to == @cursor { 0 } else { -1 }}
    aria-label={@description}
    aria-current={if state.focus == :edge(edge) { "true" }}
    data-tip={@description}
    on.click={examine(:edge(edge))}
  ></button>
}

view Legend() {
  <ul class="legend" aria-label="Cells that each sail wins">
    for sail in state.boat.sails() {
      <li>
        <SailTag sail={sail}/>
        " {state.boat.sail(sail).title} "
        <span class="muted number">"{state.map.cells_won_by(sail)}"</span>
      </li>
    }
  </ul>
  <p class="key">
    <b>"Click a boundary or a cell to see the sailing behind it. "</b>
    "Deeper color is a bigger lead, in knots. A cell is blank unless one sail beat another, "
    "each with {state.enough / 60} minutes there. "
    "When brushing changes a winner, the old one's color stays in the corner."
  </p>
}
