// The three brushes: wave height, time of day and crew watch.
import icons { Icon }
import ../rules/brush { Span, all_hours, all_waves, day_hours, night_hours }
import ../state { HourSlider, WaveSlider }
import ./histogram { Histogram }
import ./words { duration, hours_text, waves_text }

data Preset { key label: Literal, span: Span }

const wave_presets = [
  Preset { label: "Any sea", span: all_waves },
  Preset { label: "Flat", span: Span { from: 0, to: 5 } },
  Preset { label: "Rough", span: Span { from: 8, to: all_waves.to } },
]

const hour_presets = [
  Preset { label: "Any hour", span: all_hours },
  Preset { label: "Day", span: day_hours },
  Preset { label: "Night", span: night_hours },
]

pub view Brushes() {
  <section class="panel brushes" aria-labelledby="brushes-title">
    <header>
      <h2 id="brushes-title">"Conditions"</h2>
      <button
        class="small ghost end"
        disabled={state.brush.is_open()}
        on.click={state.clear_brushes()}
      >
        <Icon name={icons.rotate_ccw}/>
        "Clear"
      </button>
      <p>"Drag across the bars to choose."</p>
    </header>
    <Waves/>
    <Hours/>
    <Watches/>
  </section>
}

view Waves() {
  <div class="brush" id="waves">
    <h3><Icon name={icons.waves}/>"Waves" <output>{waves_text(state.brush.waves)}</output></h3>
    <Histogram
      bars={state.brush.wave_bars(state.season.stretches)}
      ticks={["0", "1 m", "2 m", "3 m", "4+"]}
      span={state.brush.waves}
      on.choose={state.brush_waves(value)}
    >
      <WaveSlider/>
    </Histogram>
    <Presets presets={wave_presets} span={state.brush.waves} on.choose={state.brush_waves(value)}/>
  </div>
}

view Hours() {
  <div class="brush" id="hours">
    <h3><Icon name={icons.sun_moon}/>"Hours" <output>{hours_text(state.brush.hours)}</output></h3>
    <Histogram
      bars={state.brush.hour_bars(state.season.stretches)}
      ticks={["06:00", "12:00", "18:00", "00:00", "06:00"]}
      span={state.brush.hours}
      on.choose={state.brush_hours(value)}
    >
      <HourSlider/>
    </Histogram>
    <Presets presets={hour_presets} span={state.brush.hours} on.choose={state.brush_hours(value)}/>
  </div>
}

view Presets(presets: [Preset], span: Span, on.choose: Span) {
  <div class="segmented">
    for preset in presets {
      <button class="small" aria-pressed={preset.span == span} on.click={on.choose(preset.span)}>
        {preset.label}
      </button>
    }
  </div>
}

view Watches() {
  live bars = state.brush.watch_bars(state.season.stretches)
  live longest = max(1, @bars.max() else 0)

  <div class="brush" id="watches" role="group" aria-labelledby="watches-title">
    <h3 id="watches-title"><Icon name={icons.users}/>"Watch on deck"</h3>
    for watch in state.boat.watches() {
      name = state.boat.watch(watch)
      seconds = @bars[Int(watch)]
      <div class="watch">
        <label>
          <input
            type="checkbox"
            checked={not state.brush.skipped.has(watch)}
            on.change={state.toggle_watch(name)}
          />
          {name}
        </label>
        <div><div class="bar" style.width="{seconds * 100 / @longest}%"></div></div>
        <span class="number">{duration(seconds)}</span>
      </div>
    }
  </div>
}
