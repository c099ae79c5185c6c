import test_tabs { BrowserTab, css, open_tab }

with test_tabs

// The ledger's figures from top to bottom.
fn figures(tab: BrowserTab) -> List<Int> {
  tab.texts(css(".ledger dd")).map(
    text => text.replace(",", "").replace(" s", "").to_int() else panic("{text} isn't in seconds")
  )
}

test "the ledger has the worked example's seconds, and a brush only moves those that are kept" {
  tab = open_tab("/?log=example")
  expect tab.texts(css(".ledger dt")).join(", ")
    == "Kept, In the charts, Brushed out, Wind off the map, Discarded, Sail changes, Turns, Unsettled, Near a gap or an end, No readings, Whole log"
  expect figures(tab) == [10_980, 9960, 0, 1020, 3420, 1680, 1200, 120, 420, 0, 14_400]
  expect tab.is_visible("3 h 03 min of steady sailing, in a log of 4 h")
  tab.click("Night")
  expect figures(tab) == [10_980, 5220, 4740, 1020, 3420, 1680, 1200, 120, 420, 0, 14_400]
}

test "three weeks add up too" {
  tab = open_tab("/")
  tab.click("Rough")
  [saved, charted, brushed, off_map, cut, changes, turns, unsettled, ends, gaps, whole] =
    figures(tab) else panic("the ledger has eleven lines")
  expect saved == charted + brushed + off_map
    and cut == changes + turns + unsettled + ends
    and (ends, gaps) == (420, 0)
  expect saved + cut == whole and whole == 21 * 86_400
}

test "the bar is shared out as the seconds are" {
  tab = open_tab("/?log=example")
  whole = tab.bounding_box(css(".shares")).width
  expect tab.bounding_box(css(".shares .fate-turn")).width.is_near(whole * 1200.0 / 14_400.0, 1.0)
}
