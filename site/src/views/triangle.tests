import test_tabs { BrowserTab, css, open_tab }

with test_tabs

fn arrow(tab: BrowserTab, name: Str, attribute: Str) -> Text {
  tab.attribute(css("g.{name} .arrow"), attribute) else ""
}

// 13 knots at 105 degrees is 3.36 from astern and 12.56 from the beam. The boat's 10.4 knots make
// that 7.04 from ahead, which is 14.4 knots at 61 degrees.
test "the triangle takes the boat's speed from the wind that's felt" {
  tab = open_tab("/?log=example")
  expect tab.texts(css(".reading dd")) == ["14.4 kn at 61°", "10.4 kn", "13.0 kn at 105°"]
  expect arrow(tab, "felt", "d").starts_with("M0 0H118M")
  expect arrow(tab, "derived", "d").starts_with("M0 0H106.6M")
  expect arrow(tab, "headway", "d").starts_with("M0 0H85.3M")
  expect arrow(tab, "derived", "transform").ends_with("rotate(-165)")
}

test "each moment says whether it was kept" {
  tab = open_tab("/?log=example")
  expect tab.texts(css(".reading small")) == ["Kept as steady"]
  tab.click("Later")
  expect tab.texts(css(".reading small")) == ["Cut for a turn"]
  for _ in 0..17 { tab.press_in("Moment in the log", "right") }
  expect tab.texts(css(".reading small")) == ["Cut for a sail change"]
}

test "a steady moment says if it's brushed out, or off the map whatever the brush" {
  tab = open_tab("/?log=example")
  tab.click("Later")
  for _ in 0..10 { tab.press_in("Moment in the log", "left") }
  expect tab.texts(css(".reading h3")) == ["Day 1, 19:50:00 Steady, but its wind is off the map"]
  tab.click("Night")
  expect tab.texts(css(".reading small")) == ["Steady, but its wind is off the map"]
  tab.click("Later")
  tab.click("Earlier")
  for _ in 0..10 { tab.press_in("Moment in the log", "right") }
  expect tab.texts(css(".reading h3")) == ["Day 1, 18:10:00 Steady, but brushed out"]
  tab.click("Day")
  expect tab.texts(css(".reading small")) == ["Kept as steady"]
}
