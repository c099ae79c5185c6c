// A histogram of time, with a span that's chosen by dragging across its bars.
import ../rules/brush { Span }

// A drag remembers the span that it replaced, in case the browser takes it over to scroll.
data Drag { anchor: Int, before: Span }

// The children go between the bars and their ticks, where a slider lines up with both.
pub view Histogram(bars: [Int], ticks: [Text], span: Span, children: view(), on.choose: Span) {
  var drag: Drag? = none
  live tallest = max(1, bars.max() else 0)

  fn bar_under(event: PointerEvent) -> Int {
    (event.x / event.width * F64(bars.size)).to_int_clamped(0, bars.size - 1)
  }

  fn sweep(event: PointerEvent) {
    anchor = @drag?.anchor else return
    bar = bar_under(event)
    on.choose(Span { from: min(anchor, bar), to: max(anchor, bar) + 1 })
  }

  <div
    class="bars"
    aria-hidden="true"
    on.pointerdown={
      if event.button != 0 { return }
      @drag = Drag { anchor: bar_under(event), before: span }
      sweep(event)
    }
    on.pointermove={sweep(event)}
    on.pointerup={@drag = none}
    on.pointercancel={if @drag.take() is some(canceled) { on.choose(canceled.before) }}
  >
    for bar, seconds in bars key bar {
      <div class="slot" class.chosen={span.has(bar)}>
        <div class="bar" style.height="{seconds * 100 / @tallest}%"></div>
      </div>
    }
  </div>
  children()
  <div class="ticks" aria-hidden="true">
    for i, tick in ticks key i { <span>{tick}</span> }
  </div>
}
