import test_tabs { BoundingBox, becomes_true, css, open_tab }
import ./page_helpers { evidence_title }

with test_tabs

fn middle(box: BoundingBox) -> (F64, F64) { (box.x + box.width / 2.0, box.y + box.height / 2.0) }

test "a cell's corner is at the labels of its wind speed and angle" {
  tab = open_tab("/?log=example")
  cell = tab.bounding_box(css("#cell-4-6"))
  (x, _) = middle(tab.bounding_box(css(".axis.across span", text: "100°")))
  (_, y) = middle(tab.bounding_box(css(".axis.up span", text: "12")))
  expect x.is_near(cell.x, 2.0) and y.is_near(cell.y + cell.height, 2.0)
}

test "a boundary of either kind lies between the two cells that it opens" {
  tab = open_tab("/?log=biscay")
  kind = each(".level", ".upright")
  tab.click(css(".boundary:nth-child(1 of {kind})"))
  [a, b] = tab.bounding_boxes(css(".examined")).map(middle) else panic("a boundary has two cells")
  (x, y) = middle(tab.bounding_box(css(".boundary[aria-current]")))
  expect x.is_near((a.0 + b.0) / 2.0, 1.0) and y.is_near((a.1 + b.1) / 2.0, 1.0)
}

test "a boundary between two rows is named for the wind at which the upper one begins" {
  tab = open_tab("/?log=biscay")
  tab.click(css(".boundary:nth-child(1 of .level)"))
  (knots, _) = tab.texts(css(".cell-side h3"))[1].cut_text("–")
  expect evidence_title(tab).ends_with(" at {knots} kn")
}

test "a bigger lead has a deeper color" {
  tab = open_tab("/?log=example")
  expect tab.texts(css(".win.wide small")) == ["+0.40"]
  expect tab.texts(css(".win.clear small")) == ["+0.16"]
}

test "a tooltip doesn't get in the way of the cell beneath it" {
  tab = open_tab("/?log=example")
  tab.hover(css("#cell-5-7"))
  expect becomes_true(
    2s,
    () => tab.is_visible("14–16 kn at 110–120°: No sail has enough time here."),
  )
  tab.click(css("#cell-4-7"))
  expect tab.is_visible("Sailing in 12–14 kn at 110–120°")
}
