// A stopped boat in her files isn't taken for steady sailing.
import test_tabs { css, open_tab }
import ../logs/sample_files { june, march, with_values, with_values_from }
import ./page_helpers { Seconds, click_reading, drop_together, opened, read_ledger, stretches_in }

with test_tabs

test "a sail doesn't lose a cell to weed on the paddle wheel" {
  tab = open_tab("/?log=example")
  fouled = with_values_from(march(), "09:50:00", "90,0,13,112,1,FR0,Anna")
  drop_together(tab, [("march.csv", fouled), ("june.csv", june())])
  expect stretches_in(tab) == ["22:04:00 for 23 min"] and tab.is_visible("0 of 168 cells won")
  expect read_ledger(tab) == Seconds { charted: 1380, unsettled: 1980, near_gaps: 840, whole: 4200 }
}

fn at_one_knot() -> List<Text> {
  with_values_from(march(), "09:50:00", "90,1,12,90,1,FR0,Anna")
}

test "a speed that rounds to one knot is steady" {
  speed = each("1", "0.995")
  tab = opened("march.csv", with_values(at_one_knot(), "10:10:00", "90,{speed},12,90,1,FR0,Anna"))
  expect read_ledger(tab) == Seconds { charted: 1980, near_gaps: 420, whole: 2400 }
}

test "a reading that's slower is unsettled, and has no margins" {
  speed = each("0.99", "0.9949")
  tab = opened("march.csv", with_values(at_one_knot(), "10:10:00", "90,{speed},12,90,1,FR0,Anna"))
  expect stretches_in(tab, cell: "4-5")
    == ["09:54:00 for 6 min", "10:00:00 for 10 min", "10:10:10 for 16 min 50 s"]
  expect read_ledger(tab) == Seconds { charted: 1970, unsettled: 10, near_gaps: 420, whole: 2400 }
  expect click_reading(tab, 120)[0] == "2027-03-01 10:10:00 Cut as unsettled"
}

test "a filled-in reading goes by the speed that it was filled in with" {
  slow = with_values(at_one_knot(), "10:10:00", "90,0.99,12,90,1,FR0,Anna")
  filled_slow = with_values(slow, "10:10:10", "90,1,,90,1,FR0,Anna")
  tab = opened("march.csv", with_values(filled_slow, "10:20:00", "90,0,,90,1,FR0,Anna"))
  expect read_ledger(tab) == Seconds { charted: 1960, unsettled: 20, near_gaps: 420, whole: 2400 }
}

test "the page's explanation gives the rule" {
  expect open_tab("/?log=example")
    .has_text(css(".method"), "no reading with a boat speed under 1.00 kn")
}
