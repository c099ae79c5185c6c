// The conditions that the navigator wants to look at: waves, hours and watches.
import ./boat { Watch, most_watches }
import ./stretch { Stretch }
import ./terms

// The bars of a histogram from `from` up to `to`, which is left out.
pub data Span { from: Int, to: Int } where from <= to

pub fn Span.has(self, bar: Int) -> Bool { @from <= bar < @to }

// The last bar also has all the waves that are higher.
pub const wave_bar_count = 16
pub const centimeters_per_bar = 25

// The hours run from one dawn to the next, so that neither the day nor the night is split.
pub const dawn = 6
pub const dusk = 20

pub const all_waves = Span { from: 0, to: wave_bar_count }
pub const all_hours = Span { from: 0, to: 24 }
pub const day_hours = Span { from: 0, to: dusk - dawn }
pub const night_hours = Span { from: dusk - dawn, to: 24 }

pub fn is_night(hour: Int) -> Bool { hour >= dusk or hour < dawn }

fn wave_bar(stretch: Stretch) -> Int {
  (stretch.waves / centimeters_per_bar).clamp(0, wave_bar_count - 1)
}

fn hour_bar(stretch: Stretch) -> Int { (stretch.hour + 24 - dawn) % 24 }

pub data Brush { waves: Span = all_waves, hours: Span = all_hours, skipped: List<Watch> = [] }

pub fn Brush.is_open(self) -> Bool { self == Brush {} }

// Whether a stretch goes into the charts. One that's off the map never does.
pub fn Brush.admits(self, stretch: Stretch) -> Bool {
  claim result == (stretch.cell is not none and terms.passes(self, stretch))

  stretch.cell is not none
    and @waves.has(wave_bar(stretch))
    and @hours.has(hour_bar(stretch))
    and not @skipped.has(stretch.watch)
}

// What becomes of a steady stretch, which is also the line of the ledger that it's on.
pub type Usage = charted | brushed_out | off_map

pub fn Brush.usage(self, stretch: Stretch) -> Usage {
  claim (result == :off_map) == (stretch.cell is none)
  claim (result == :charted) == (stretch.cell is not none and terms.passes(self, stretch))

  if @admits(stretch) { :charted } else if stretch.cell is none { :off_map } else { :brushed_out }
}

pub fn Brush.select(self, stretches: [Stretch]) -> List<Stretch> {
  claim result == stretches.filter(it => it.cell is not none and terms.passes(self, it))

  stretches.filter(stretch => @admits(stretch))
}

spec fn Brush.charted(self, stretches: [Stretch]) -> Int {
  terms.time_in(stretches.filter(it => it.cell is not none and terms.passes(self, it)))
}

// Each histogram shows the seconds that the other two brushes let through. So a bar is
// as tall as the time that would be charted if it alone were chosen.
pub fn Brush.wave_bars(self, stretches: [Stretch]) -> List<Int> {
  claim result.size == 16 and every bar in 0..16 {
    result[bar] == Brush { ..self, waves: Span { from: bar, to: bar + 1 } }.charted(stretches)
  }

  Brush { ..self, waves: all_waves }.bars(stretches, wave_bar_count, wave_bar)
}

pub fn Brush.hour_bars(self, stretches: [Stretch]) -> List<Int> {
  claim result.size == 24 and every bar in 0..24 {
    result[bar] == Brush { ..self, hours: Span { from: bar, to: bar + 1 } }.charted(stretches)
  }

  Brush { ..self, hours: all_hours }.bars(stretches, 24, hour_bar)
}

pub fn Brush.watch_bars(self, stretches: [Stretch]) -> List<Int> {
  claim result.size == 6 and every watch: Watch {
    result[Int(watch)]
      == Brush { ..self, skipped: [] }.charted(stretches.filter(it => it.watch == watch))
  }

  Brush { ..self, skipped: [] }.bars(stretches, most_watches, stretch => Int(stretch.watch))
}

fn Brush.bars(self, stretches: [Stretch], count: Size, bar: fn(Stretch) -> Int) -> List<Int> {
  claim result.size == count and every at in 0..count {
    result[at] == terms.time_in(stretches.filter(it => @admits(it) and bar(it) == at))
  }

  var seconds = List.filled(count, 0)
  for stretch in stretches {
    if @admits(stretch) { seconds[bar(stretch)] += stretch.seconds() }
  }

  seconds
}

pub proof fn an_open_brush_hides_nothing(stretch: Stretch) {
  claim Brush {}.admits(stretch) == (stretch.cell is not none)
}

pub proof fn day_and_night_share_out_the_clock(stretch: Stretch) {
  require stretch.cell is not none
  claim Brush { hours: night_hours }.admits(stretch) == (stretch.hour >= 20 or stretch.hour < 6)
  claim Brush { hours: day_hours }.admits(stretch) == (6 <= stretch.hour < 20)
}
