import test_tabs { css, open_tab }
import ./page_helpers { Seconds, read_ledger }

with test_tabs

test "the ledger has the worked example's seconds, and a brush only moves those that are kept" {
  tab = open_tab("/?log=example")
  unbrushed = Seconds {
    charted: 9960,
    off_map: 1020,
    sail_changes: 1680,
    turns: 1200,
    unsettled: 120,
    near_gaps: 420,
    whole: 14_400,
  }

  expect read_ledger(tab) == unbrushed
  expect tab.is_visible("3 h 03 min of steady sailing, in a log of 4 h")
  tab.click("Night")
  expect read_ledger(tab) == Seconds { ..unbrushed, charted: 5220, brushed_out: 4740 }
}

test "three weeks add up too" {
  tab = open_tab("/")
  tab.click("Rough")
  shown = read_ledger(tab)
  expect (shown.near_gaps, shown.no_readings, shown.whole) == (420, 0, 21 * 86_400)
}

test "the bar is shared out as the seconds are" {
  tab = open_tab("/?log=example")
  whole = tab.bounding_box(css(".shares")).width
  expect tab.bounding_box(css(".shares .fate-turn")).width.is_near(whole * 1200.0 / 14_400.0, 1.0)
}
