import test_tabs { BoundingBox, BrowserTab, css, open_tab }
import ../logs/sample_files { lines_from, march, with_values_between, with_values_from }
import ../logs/sources { Source }
import ../rules/samples { plain_reading }
import ./page_helpers { drop_together, opened }

test "the heading's line carries on through north" {
  course = [350.0, 5.0, 340.0].map(heading => some(Reading { ..plain_reading, heading }))
  expect unwound(course) == [350.0, 365.0, 340.0]
  expect unwound([course[0], none, course[1]]) == [350.0, none, 365.0]
}

test "a line breaks at a gap" {
  expect lines([none, 1.0, 2.0, none, none, 4.0, none], (0.0, 4.0)) == ["1,75 2,50", "5,0 5,0"]
}

test "the sail change is shaded from the 37th minute to the 44th" with test_tabs {
  tab = open_tab("/?log=example")
  whole = tab.bounding_box(css(".trace"))
  piece = tab.bounding_box(css(".piece.fate-sail_change"))
  minute = whole.width / 120.0
  expect (piece.x - whole.x).is_near(37.0 * minute, 1.0) and piece.width.is_near(7.0 * minute, 1.0)
}

test "the line that's drawn doesn't leap where the boat heads through north" with test_tabs {
  headings = Source.biscay.logbook().readings.filter_map(reading => reading?.heading)
  before = List
      .filled_by(headings.size - 1, at => (headings[at + 1] - headings[at]).abs())
      .find_where(step => step > 355.0)
    else panic("she heads north at some time in the week")
  tab = open_tab("/?log=biscay")
  tab.type("Page of the log", "{before / 720}")
  points = tab.attribute(css(".lane:nth-child(1 of .lane) .solid"), "points") else ""
  heights = points.words().list().filter_map(point => point.cut(',').1?.to_float())
  expect heights[before % 720].is_near(heights[before % 720 + 1], 15.0)
}

test "each label is clear of every line, on a phone too" with test_tabs {
  tab = open_tab("/?log=biscay")
  tab.resize(each(320, 390, 1280), 800)
  labels = tab.bounding_boxes(css(".lane :is(.title, .limits span)"))
  plots = tab.bounding_boxes(css(".lane svg"))
  expect labels.size == 12 and plots.size == 4
  for plot in plots {
    // A line is over a pixel wide, and may run along its plot's edge.
    inked = BoundingBox { ..plot, y: plot.y - 2.0, height: plot.height + 4.0 }
    expect not labels.any(label => label.overlaps(inked))
  }
}

// What can be read on each stretch's ribbon, which hides whatever is outside it.
fn labels(tab: BrowserTab) -> List<Text> {
  names = tab.texts(css(".piece b"))
  (boxes, ribbons) =
    (tab.bounding_boxes(css(".piece b")), tab.bounding_boxes(css(".piece.fate-steady span")))
  List.filled_by(ribbons.size, at => {
    if is_within(boxes[at], ribbons[at]) { return names[at] }
    if boxes[at].overlaps(ribbons[at]) { "part of {names[at]}" } else { "" }
  })
}

fn is_within(inner: BoundingBox, outer: BoundingBox) -> Bool {
  outer.x <= inner.x
    and inner.x + inner.width <= outer.x + outer.width
    and outer.y <= inner.y
    and inner.y + inner.height <= outer.y + outer.height
}

test "a short stretch under the A2 XL isn't labeled A2" with test_tabs {
  lines = lines_from("2027-03-01 10:00:00", 720, values: "90,5,12,90,1,A2,Anna")
  changed = with_values_between(lines, "10:30:00", "10:40:50", "90,5,12,90,1,A2 XL,Anna")
  tab = opened("log.csv", changed)
  for width in [1440, 390] {
    tab.resize(width, 900)
    expect labels(tab) == ["A2", "", "A2", "A2"]
  }
}

// Each change of watch begins a stretch, and they last from 3 minutes to 57.
fn stretches_under(sail: Str) -> List<Text> {
  var lines = lines_from("2027-06-01 10:00:00", 720)
  for at, time in ["10:00", "10:07", "10:11", "10:17", "10:26", "10:40"] {
    lines = with_values_from(lines, time, "90,5.5,12,90,1,{sail},Watch {at % 2}")
  }

  lines
}

test "at any width, the log has all of a name or none, and the map and the table have all"
    with test_tabs {
  set_time_limit(120s)
  sail = each("J", "A2", "A2 XL", "A2-XL", "Génois", "J 1 2", "WWWWWW")
  tab = open_tab("/?log=example")
  drop_together(tab, [("march.csv", march()), ("june.csv", stretches_under(sail))])
  tab.click("Later")
  for width in [320, 360, 390, 480, 640, 768, 1000, 1240, 1440, 1920] {
    tab.resize(width, 900)
    shown = labels(tab)
    expect shown.size == 7 and shown.all(label => label == sail or label == "")
    (names, ribbons) =
      (tab.bounding_boxes(css(".piece b")), tab.bounding_boxes(css(".piece.fate-steady span")))
    for at, label in shown {
      if names[at].width < ribbons[at].width { expect label == sail }
    }

    expect shown[6] == sail
    expect is_within(tab.bounding_box(css(".win b")), tab.bounding_box(css("#cell-4-7")))
    expect not tab.overflows_horizontally(css(".stretches td:nth-child(2), .sail-tag"))
  }
}
