import test_tabs { BrowserTab, css, open_blank_tab, open_tab }

with test_tabs

// The winner at 12 to 14 knots and 115 degrees, which was sailed by day and by night.
fn contested(tab: BrowserTab) -> Text { tab.texts(css("#cell-4-7 .win > *")).join(" ") }

fn brushed_waves(tab: BrowserTab) -> Text { tab.texts(css("#waves output")).join("") }

// Puts the pointer over the middle of one of the sixteen bars of wave height.
fn point_at_bar(tab: BrowserTab, bar: Int) {
  bars = css("#waves .bars")
  tab.point_at(bars, tab.bounding_box(bars).width * (F64(bar) + 0.5) / 16.0, 20.0)
}

test "at night the code zero takes a cell from the kite, until the brush is cleared" {
  tab = open_tab("/?log=example")
  expect tab.is_disabled("Clear")
  tab.click("Night")
  expect contested(tab) == "C0 +0.30" and tab.is_visible("20:00–06:00")
  expect tab.is_visible("1 of 168 cells won, 1 by a different sail than usual")
  expect tab.count(css("#cell-4-7 .usual.sail-a3")) == 1
  tab.click("Day")
  expect contested(tab) == "A3 +0.60" and tab.count(css(".usual")) == 0
  tab.click("Clear")
  expect contested(tab) == "A3 +0.16"
}

test "a watch can be left out, and its bar follows the other brushes" {
  tab = open_tab("/?log=example")
  expect tab.texts(css(".watch .number")) == ["1 h 19 min", "1 h 27 min", "0 min"]
  tab.click("Ines")
  expect contested(tab) == "C0 +0.30"
  tab.click("Flat")
  expect tab.texts(css(".watch .number")) == ["1 h 19 min", "0 min", "0 min"]
  expect tab.is_visible("No steady sailing matches these conditions.")
  tab.click("Ines")
  expect contested(tab) == "A3 +0.60"
}

test "the sliders brush too, and a range with nothing in it says so" {
  tab = open_tab("/?log=example")
  tab.type("Hours to", "13")
  expect tab.is_visible("06:00–19:00") and contested(tab) == "A3 +0.60"
  tab.type("Hours from", "13")
  expect tab.is_visible("none chosen") and tab.count(css(".win")) == 0
}

test "the bars stand where the waves and the hours were" {
  tab = open_tab("/?log=example")
  seas = tab.bounding_boxes(css("#waves .bar")).map(box => box.height > 0.0)
  expect (seas.find(true), seas.find_last_where(it => it)) == (some(2), some(8))
  times = tab.bounding_boxes(css("#hours .bar")).map(box => box.height > 0.0)
  expect (times.find(true), times.count(it => it)) == (some(12), 4)
}

test "dragging backward across the bars brushes them, and stops when the button is let go" {
  tab = open_tab("/?log=example")
  point_at_bar(tab, 9)
  tab.pointer_down()
  point_at_bar(tab, 6)
  expect brushed_waves(tab) == "1.50–2.50 m" and contested(tab) == "C0 +0.30"
  tab.pointer_up()
  point_at_bar(tab, 1)
  expect brushed_waves(tab) == "1.50–2.50 m"
}

test "a touch that turns into a scroll leaves the brush as it was" {
  tab = open_blank_tab()
  tab.add_touch_screen()
  tab.visit("/?log=example")
  tab.click("Rough")
  tab.finger_down(css("#waves .bars"), 2.0, 20.0)
  expect brushed_waves(tab) == "0.00–0.25 m"
  tab.cancel_touch()
  expect brushed_waves(tab) == "2.00 m and up"
}
