// A histogram of time, with a range that's chosen by dragging across its bars or by a slider.
import widgets/range_slider { Range, Slider }

// A drag remembers the range that it replaced, in case the browser takes it over to scroll.
data Drag { anchor: Int, before: Range }

pub view Histogram(name: Str, bars: [Int], ticks: [Text], edit range: Range) {
  var drag: Drag? = none
  live tallest = max(1, bars.max() else 0)

  fn bar_under(event: PointerEvent) -> Int {
    (event.x / event.width * F64(bars.size)).to_int_clamped(0, bars.size - 1)
  }

  fn sweep(event: PointerEvent) {
    anchor = @drag?.anchor else return
    bar = bar_under(event)
    @range = Range { low: min(anchor, bar), high: max(anchor, bar) + 1 }
  }

  <div
    class="bars"
    aria-hidden="true"
    on.pointerdown={
      if event.button != 0 { return }
      @drag = Drag { anchor: bar_under(event), before: @range }
      sweep(event)
    }
    on.pointermove={sweep(event)}
    on.pointerup={@drag = none}
    on.pointercancel={if @drag.take() is some(canceled) { @range = canceled.before }}
  >
    for bar, seconds in bars key bar {
      <div class="slot" class.chosen={@range.low <= bar < @range.high}>
        <div class="bar" style.height="{seconds * 100 / @tallest}%"></div>
      </div>
    }
  </div>
  <Slider
    aria-label={name}
    low_label="{name} from"
    high_label="{name} to"
    max={bars.size}
    value={edit @range}
  />
  <div class="ticks" aria-hidden="true">
    for i, tick in ticks key i { <span>{tick}</span> }
  </div>
}
