// The ledger: where every second of the log went.
import ../state
import ./words { duration }

data Entry { key name: Literal, label: Literal, seconds: Int }

live ledger = state.ledger

live kept: List<Entry> = [
  Entry { name: "charted", label: "In the charts", seconds: @ledger.charted },
  Entry { name: "brushed-out", label: "Brushed out", seconds: @ledger.brushed_out },
  Entry { name: "off-map", label: "Wind off the map", seconds: @ledger.off_map },
]

live discarded: List<Entry> = [
  Entry { name: "sail_change", label: "Sail changes", seconds: @ledger.sail_changes },
  Entry { name: "turn", label: "Turns", seconds: @ledger.turns },
  Entry { name: "unsettled", label: "Unsettled", seconds: @ledger.unsettled },
  Entry { name: "near_gap", label: "Near a gap or an end", seconds: @ledger.near_gaps },
  Entry { name: "no_readings", label: "No readings", seconds: @ledger.no_readings },
]

pub view LedgerCard() {
  <section class="panel ledger" aria-labelledby="ledger-title">
    <header>
      <hgroup>
        <h2 id="ledger-title">"Every second"</h2>
        <p>
          "{duration(@ledger.kept())} of steady sailing, in a log of {duration(state.season.seconds())}"
        </p>
      </hgroup>
    </header>
    <div class="shares" aria-hidden="true">
      for entry in @kept + @discarded {
        <span class="fate-{entry.name}" style.flex-grow={entry.seconds}></span>
      }
    </div>
    <Account title="Kept" seconds={@ledger.kept()} entries={@kept}/>
    <Account title="Discarded" seconds={@ledger.discarded()} entries={@discarded}/>
    <Account title="Whole log" seconds={state.season.seconds()} entries={[]}/>
  </section>
}

view Account(title: Str, seconds: Int, entries: [Entry]) {
  <dl>
    <div class="total"><dt>{title}</dt><dd>"{seconds.with_commas()} s"</dd></div>
    for entry in entries {
      <div>
        <dt><span class="swatch fate-{entry.name}"></span>{entry.label}</dt>
        <dd>"{entry.seconds.with_commas()} s"</dd>
      </div>
    }
  </dl>
}
