// A dashboard that finds the steady sailing in a yacht's log, and maps which sail was fastest.
import icons { Icon }
import uploads
import widgets/tooltips
import ./logs/sources { Source }
import ./state
import ./views/accounts { LedgerCard }
import ./views/brushes { Brushes }
import ./views/evidence { EvidenceCard }
import ./views/log_reader { LogCard }
import ./views/map { MapCard }
import ./views/method { Method }
import ./views/own_files { OwnFiles }
import ./views/polar_chart { PolarCard }

view Page() {
  <uploads.DropZone class="page" on.files={own_files.open_files(value)}>
    <Masthead/>
    <main class="dashboard">
      <OwnFiles/>
      <Brushes/>
      <MapCard/>
      <PolarCard/>
      <EvidenceCard/>
      <LedgerCard/>
      <LogCard/>
      <Method/>
    </main>
    <tooltips.Tooltips popup_class="map-tip"/>
  </uploads.DropZone>
}

view Masthead() {
  <header class="masthead dark">
    <Icon name={icons.sailboat}/>
    <hgroup>
      <h1>"Which sail was faster?"</h1>
      if state.is_own {
        <p>"What your boat really did, from your instrument logs"</p>
      } else {
        <p>"What the yacht " <i>"Petrel"</i> " really did, from her made-up instrument logs"</p>
      }
    </hgroup>
    <label class="inline">
      "Log"
      <select value={state.log_name} on.change={state.open_log(value)}>
        for source in Source.all { <option value={source.name}>{source.title}</option> }
        if not state.own_logs.files.is_empty() {
          <option value={state.own_log_name}>"Your logs"</option>
        }
      </select>
    </label>
  </header>
}
