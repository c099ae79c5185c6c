import test_tabs { BrowserTab, css, open_tab }
import ./page_helpers { click_reading }

with test_tabs

fn period(tab: BrowserTab) -> Text { tab.texts(css(".pager output")).join("") }

fn moment(tab: BrowserTab) -> Text { tab.attribute("Moment in the log", "aria-valuetext") else "" }

test "the log is read two hours at a time, with each piece marked" {
  tab = open_tab("/?log=example")
  expect period(tab) == "Day 1, 18:00–20:00" and tab.is_disabled("Earlier")
  expect tab.texts(css(".piece.fate-steady")) == ["C0", "C0", "A3", "A3", "A3", "A3"]
  expect ["turn", "sail_change", "unsettled", "near_gap"].map(
    fate => tab.count(css(".piece.fate-{fate}"))
  ) == [4, 1, 1, 1]
  expect tab.texts(css(".times span")).join(" ") == "18:00 18:20 18:40 19:00 19:20 19:40 20:00"
  tab.click("Later")
  expect period(tab) == "Day 1, 20:00–22:00" and tab.is_disabled("Later")
  expect tab.texts(css(".piece.fate-steady")) == ["A3", "C0", "C0", "J1", "J1", "J2"]
}

// The boat made from 2.5 to 12 knots, and began at 10.4. The true wind began at 13 knots, and was
// felt as 14.4.
test "the lanes draw the instruments on the scales that they show" {
  tab = open_tab("/?log=example")
  expect tab.texts(css(".limits span"))[4..] == ["17", "2", "12", "2"]
  lane = ".lane:has(.title):nth-last-child"
  expect (tab.attribute(css("{lane}(2) .solid"), "points") else "").starts_with("0,16 1,16 ")
  expect (tab.attribute(css("{lane}(3) .solid"), "points") else "").starts_with("0,26.7 ")
  expect (tab.attribute(css("{lane}(3) .felt"), "points") else "").starts_with("0,17.4 ")
}

test "a stretch in the table opens in the log, at its middle" {
  tab = open_tab("/?log=example")
  tab.click("Day 1, 20:24")
  expect period(tab) == "Day 1, 20:00–22:00" and moment(tab) == "Day 1, 20:31:30"
  expect tab.texts(css(".piece.current")) == ["C0"]
}

test "the arrow keys step by a minute, and stop at the start of the log" {
  tab = open_tab("/?log=example")
  tab.click("Later")
  tab.press_in("Moment in the log", "left")
  expect period(tab) == "Day 1, 18:00–20:00" and moment(tab) == "Day 1, 19:59:00"
  tab.click("Later")
  tab.click("Earlier")
  tab.press_in("Moment in the log", "left")
  expect moment(tab) == "Day 1, 18:00:00"
}

test "a shorter log can be opened from the last page of a longer one" {
  tab = open_tab("/?log=biscay")
  tab.type("Page of the log", "83")
  expect period(tab) == "Day 8, 04:00–06:00"
  tab.type("Log", "Worked example, 4 hours")
  expect period(tab) == "Day 1, 18:00–20:00"
}

test "a drag moves the moment, as far as the end of the page, and passing over doesn't" {
  tab = open_tab("/?log=example")
  trace = css(".trace")
  width = tab.bounding_box(trace).width
  tab.point_at(trace, width * 0.504, 50.0)
  expect moment(tab) == "Day 1, 18:11:30"
  tab.pointer_down()
  expect moment(tab) == "Day 1, 19:00:20"
  tab.point_at(trace, width + 10.0, 50.0)
  tab.pointer_up()
  tab.point_at(trace, 5.0, 50.0)
  expect moment(tab) == "Day 1, 19:59:50"
}

fn fate(tab: BrowserTab) -> Text { tab.texts(css(".reading small")).join("") }

// The first turn is cut until 18:22:20.
test "the keys can find the reading at which a stretch begins" {
  tab = open_tab("/?log=example")
  tab.click("Later")
  tab.click("Earlier")
  for _ in 0..22 { tab.press_in("Moment in the log", "right") }
  tab.press("up")
  expect fate(tab) == "Cut for a turn"
  tab.press("up")
  expect fate(tab) == "Kept as steady"
  tab.press("down")
  expect fate(tab) == "Cut for a turn"
}

test "the keys read whatever the pointer can, and each reading has a time of its own" {
  tab = open_tab("/?log=biscay")
  tab.resize(1440, 900)
  tab.type("Page of the log", "1")
  var pointed = List<List<Text>>(), times = Set<Text>()
  for reading in reverse 0..14 {
    _ = click_reading(tab, reading, out_of: 720)
    pointed.push(tab.texts(css(".reading")))
    times.add(moment(tab))
  }

  for shown in reverse pointed {
    expect tab.texts(css(".reading")) == shown
    tab.press_in("Moment in the log", "up")
  }

  expect times.size == 14
}
