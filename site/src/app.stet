// A dashboard that finds the steady sailing in a yacht's log, and maps which sail was fastest.
import icons { Icon }
import widgets/tooltips
import ./logs/sources { Source }
import ./state
import ./views/accounts { LedgerCard }
import ./views/brushes { Brushes }
import ./views/evidence { EvidenceCard }
import ./views/log_reader { LogCard }
import ./views/map { MapCard }
import ./views/method { Method }
import ./views/polar_chart { PolarCard }

view Page() {
  <div>
    <Masthead/>
    <main class="dashboard">
      <Brushes/>
      <MapCard/>
      <PolarCard/>
      <EvidenceCard/>
      <LedgerCard/>
      <LogCard/>
      <Method/>
    </main>
    <tooltips.Tooltips popup_class="map-tip"/>
  </div>
}

view Masthead() {
  <header class="masthead dark">
    <Icon name={icons.sailboat}/>
    <hgroup>
      <h1>"Which sail was faster?"</h1>
      <p>"What the yacht " <i>"Petrel"</i> " really did, from her made-up instrument logs"</p>
    </hgroup>
    <label class="inline">
      "Log"
      <select value={state.source} on.change={state.open_log(value)}>
        for source in Source.all { <option value={source.name}>{source.title}</option> }
      </select>
    </label>
  </header>
}
