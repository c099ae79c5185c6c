// The three brushes: wave height, time of day and crew watch.
import icons { Icon }
import widgets/range_slider { Range }
import ../rules/brush { Brush, Span, all_hours, all_waves, day_hours, night_hours }
import ../state
import ./histogram { Histogram }
import ./words { duration, hours_text, waves_text }

const flat_water = Span { from: 0, to: 5 }
const rough_water = Span { from: 8, to: all_waves.to }

var waves = range_of(all_waves)
var hours = range_of(all_hours)

// The watches that are unticked are kept by name, since another log numbers them differently.
var unticked: List<Text> = []
live skipped = state.boat.watches().filter(watch => @unticked.has(state.boat.watch(watch)))

pub live chosen = Brush { waves: span_of(@waves), hours: span_of(@hours), skipped: @skipped }

fn range_of(span: Span) -> Range { Range { low: span.from, high: span.to } }
fn span_of(range: Range) -> Span { Span { from: range.low, to: range.high } }

fn toggle(name: Str) {
  if @unticked.has(name) { @unticked.retain(other => other != name) } else { @unticked.push(name) }
}

// A watch that has gone with its file has no box to tick, so it would come back brushed out.
pub fn forget_removed_watches() {
  listed = state.boat.watch_names + state.own_logs.boat().watch_names
  @unticked.retain(name => listed.has(name))
}

pub fn clear() {
  @waves = range_of(all_waves)
  @hours = range_of(all_hours)
  @unticked = []
}

pub view Brushes() {
  <section class="panel brushes" aria-labelledby="brushes-title">
    <header>
      <h2 id="brushes-title">"Conditions"</h2>
      <button class="small ghost end" disabled={@chosen.is_open()} on.click={clear()}>
        <Icon name={icons.rotate_ccw}/>
        "Clear"
      </button>
      <p>"Drag across the bars to choose."</p>
    </header>
    <Waves/>
    <Hours/>
    <Watches/>
  </section>
}

view Waves() {
  <div class="brush" id="waves">
    <h3><Icon name={icons.waves}/>"Waves" <output>{waves_text(@chosen.waves)}</output></h3>
    <Histogram
      name="Wave height"
      bars={@chosen.wave_bars(state.season.stretches)}
      ticks={["0", "1 m", "2 m", "3 m", "4+"]}
      range={edit @waves}
    />
    <div class="segmented">
      <Preset label="Any sea" span={all_waves} range={edit @waves}/>
      <Preset label="Flat" span={flat_water} range={edit @waves}/>
      <Preset label="Rough" span={rough_water} range={edit @waves}/>
    </div>
  </div>
}

view Hours() {
  <div class="brush" id="hours">
    <h3><Icon name={icons.sun_moon}/>"Hours" <output>{hours_text(@chosen.hours)}</output></h3>
    <Histogram
      name="Hours"
      bars={@chosen.hour_bars(state.season.stretches)}
      ticks={["06:00", "12:00", "18:00", "00:00", "06:00"]}
      range={edit @hours}
    />
    <div class="segmented">
      <Preset label="Any hour" span={all_hours} range={edit @hours}/>
      <Preset label="Day" span={day_hours} range={edit @hours}/>
      <Preset label="Night" span={night_hours} range={edit @hours}/>
    </div>
  </div>
}

view Preset(label: Str, span: Span, edit range: Range) {
  <button class="small" aria-pressed={@range == range_of(span)} on.click={@range = range_of(span)}>
    {label}
  </button>
}

view Watches() {
  live bars = @chosen.watch_bars(state.season.stretches)
  live longest = max(1, @bars.max() else 0)

  <div class="brush" id="watches" role="group" aria-labelledby="watches-title">
    <h3 id="watches-title"><Icon name={icons.users}/>"Watch on deck"</h3>
    for watch in state.boat.watches() {
      name = state.boat.watch(watch)
      seconds = @bars[Int(watch)]
      <div class="watch">
        <label>
          <input type="checkbox" checked={not @skipped.has(watch)} on.change={toggle(name)}/>
          {name}
        </label>
        <div><div class="bar" style.width="{seconds * 100 / @longest}%"></div></div>
        <span class="number">{duration(seconds)}</span>
      </div>
    }
  </div>
}
