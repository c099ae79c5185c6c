// The sailing behind the chosen boundary or cell: how each sail did, and every stretch.
import ../rules/contest { Contest, Tally }
import ../rules/focus { Focus }
import ../state
import ./sail_tag { SailTag, color }
import ./stretch_table { StretchTable }
import ./words { cell_name, decimal, duration, edge_text, verdict_text }

// Both sides of a boundary share one scale of speed, which begins and ends on a whole knot.
live slowest = (state.evidence.map(stretch => stretch.level_speed).min() else 0) / 100
live fastest = (state.evidence.map(stretch => stretch.level_speed).max() else 0) / 100 + 1

// There's room to label ten steps of that scale.
live knots_per_label = (@fastest - @slowest).ceil_div(10)

fn percent_along(speed: Int) -> F64 {
  (F64(speed - @slowest * 100) / F64(@fastest - @slowest)).round_to(1)
}

fn title(focus: Focus) -> Text {
  match focus {
    :cell(cell) => "Sailing in {cell_name(cell)}"
    :edge(edge) => edge_text(state.boat, state.map, edge)
  }
}

pub view EvidenceCard() {
  live seconds = state.evidence.sum(stretch => stretch.seconds())

  <section class="panel evidence" id="evidence" aria-labelledby="evidence-title">
    <header>
      <hgroup>
        <h2 id="evidence-title" aria-live="polite">{title(state.focus)}</h2>
        <p id="evidence-total">
          "{state.evidence.size.with_noun("steady stretch", "steady stretches")}, "
          "{duration(@seconds)} in all"
        </p>
      </hgroup>
      if not state.evidence.is_empty() { <p>"Click a row to find it in the log."</p> }
    </header>
    <div class="evidence-body" class.own={state.is_own}>
      <div class="sides">
        for cell in state.focus.cells() key cell { <Side contest={state.map.at(cell)}/> }
        if not state.evidence.is_empty() {
          <p class="key">
            "Each dot is a stretch, and a longer one is larger. Its speed is leveled to the middle "
            "of its cell, so that a sail gets no credit for a little more wind."
          </p>
        }
      </div>
      <StretchTable key={(state.log_name, state.focus)} stretches={state.evidence}/>
    </div>
  </section>
}

view Side(contest: Contest) {
  <div class="cell-side">
    <h3>
      {cell_name(contest.cell)} <span class="verdict">
        {verdict_text(state.boat, contest.verdict)}
      </span>
    </h3>
    for tally in contest.standings() { <Standing contest={contest} tally={tally}/> }
    if not contest.stretches.is_empty() {
      <div class="scale" aria-hidden="true">
        for knots in @slowest..=@fastest {
          <span>
            if knots % @knots_per_label == 0 { "{knots}" }
          </span>
        }
      </div>
    }
  </div>
}

view Standing(contest: Contest, tally: Tally) {
  <div class="standing sail-{color(tally.sail)}" class.short={not tally.has_enough}>
    <SailTag sail={tally.sail}/>
    <div class="strip" aria-hidden="true">
      for stretch in contest.stretches if stretch.sail == tally.sail {
        <span
          class="dot"
          style.left="{percent_along(stretch.level_speed)}%"
          style.width="{dot_size(stretch.seconds())}px"
        ></span>
      }
      <span class="mean" style.left="{percent_along(tally.speed)}%"></span>
    </div>
    <b>"{decimal(tally.speed)} kn"</b>
    <small>
      {duration(tally.seconds)} if not tally.has_enough { ", too little" }
    </small>
  </div>
}

// A dot's area follows the length of its stretch.
fn dot_size(seconds: Int) -> F64 { (0.55 * F64(seconds).sqrt()).round_to(1) }
