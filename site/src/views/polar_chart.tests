import test_tabs { BrowserTab, css, open_tab }

with test_tabs

// The cosines of 45, 135 and 115 degrees are 0.707, -0.707 and -0.423.
test "the targets are the best of the tested angles, in the chosen wind and conditions" {
  tab = open_tab("/?log=example")
  expect tab.texts(css(".targets dd")) == [
    "7.4 kn at 45°, making good 5.2 kn",
    "10.5 kn at 135°",
    "10.5 kn at 135°, making good 7.5 kn",
  ]
  tab.click("Night")
  expect tab.texts(css(".targets dd")) == [
    "7.4 kn at 45°, making good 5.2 kn",
    "10.1 kn at 115°",
    "10.1 kn at 115°, making good 4.3 kn",
  ]
  tab.type("True wind", "5")
  expect tab.is_visible("14–16 kn") and tab.count(css(".polar .dot")) == 0
  expect tab.texts(css(".targets dd")) == ["untested", "untested", "untested"]
}

// The rim is at 12 knots, so a knot is 15 units. The code zero made 9.2 knots at 75 degrees, 10.4
// at 105 and 10.15 at 115, and was never flown between 80 and 100.
test "a sail's line passes through its speeds, and breaks where it's untested" {
  tab = open_tab("/?log=example")
  expect tab.attribute(css(".curve.sail-c0"), "d")
    == "M133.3 -35.7h0M150.7 40.4h0L138 64.3M-133.3 -35.7h0M-150.7 40.4h0L-138 64.3"
  expect tab.attribute(css(".curve.sail-a2"), "d") == ""
}

test "only a cell that's won has a wedge" {
  tab = open_tab("/?log=example")
  expect tab.count(css(".wedge")) == 2
  expect tab.attribute(css(".wedge.sail-c0"), "d")
    == "M0 0L153.6 27.1L146.6 53.4ZM0 0L-153.6 27.1L-146.6 53.4Z"
}

test "each stretch is a dot on its own tack, and a brush leaves the whole log's line behind" {
  tab = open_tab("/?log=example")
  expect tab.count(css(".polar .dot")) == 11 and tab.count(css(".polar .whole")) == 0

  // The working jib made 7.4 knots at 45 degrees, on port.
  dot = css(".polar .dot.sail-j2")
  expect tab.attribute(dot, "cx") == "78.5" and tab.attribute(dot, "cy") == "-78.5"
  tab.click("Day")
  expect tab.count(css(".polar .dot")) == 5 and tab.count(css(".polar .whole")) == 1
}

test "a dot is at its logged speed, and the dashed line doesn't move with the brush" {
  tab = open_tab("/?log=example")
  tab.click("Day")

  // The kite logged 10 knots at 135 degrees on starboard, which levels to 10.54.
  expect tab.count(css(".polar .dot[cx='-106.1'][cy='106.1']")) == 1

  // The jibs' 7.4 knots at 45 degrees were made at night.
  expect (tab.attribute(css(".polar .whole"), "d") else "").starts_with("M78.5 -78.5h0")
}

// How far from the center each point of the matching paths is. The rim is at 180.
fn reaches(tab: BrowserTab, paths: Str) -> List<F64> {
  var found = List<F64>()
  for nth in 1..=tab.count(css(".polar {paths}")) {
    path = tab.attribute(css(".polar :nth-child({nth} of {paths})"), "d") else panic("it's a path")
    numbers = path
      .replace("h0", "")
      .replace("M", " ")
      .replace("L", " ")
      .replace("Z", " ")
      .words()
      .list()
      .map(word => word.to_float() else panic("{word} isn't a number"))
    for point in numbers.chunks(2) { found.push(point[0].hypot(point[1])) }
  }

  found
}

// The kite's 10.54 knots were made in the band below, and the rim is then at 12.
test "a lighter wind's line is on the dial, in a band that wasn't sailed" {
  tab = open_tab("/?log=example")
  tab.type("True wind", "5")
  expect reaches(tab, ".lighter").all(reach => reach < 180.0)
  expect reaches(tab, ".lighter").any(reach => reach.is_near(180.0 * 10.54 / 12.0, 0.1))
}

test "every line and wedge is on the dial, in every band" {
  set_time_limit(120s)
  tab = open_tab("/?log={each("example", "biscay")}")
  tab.click("Night")
  var points = 0
  for band in 0..12 {
    tab.type("True wind", "{band}")
    drawn = reaches(tab, ":is(.lighter, .whole, .curve, .wedge)")
    expect drawn.all(reach => reach <= 180.0)
    points += drawn.size
  }

  expect points > 50
}
