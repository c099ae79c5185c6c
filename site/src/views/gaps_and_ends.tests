// How her passages are cut at their gaps and their ends.
import test_tabs { css, role }
import ../logs/sample_files { as_text, lines_from, march, with_values, with_values_from, without }
import ./page_helpers {
  Seconds, choose_file, click_reading, expect_march_alone, listed, opened, read_ledger,
}

with test_tabs

test "a gap is discarded with the readings near it, and the traces break there" {
  lines = without(march(), ["10:10:00", "10:10:10", "10:10:20", "10:10:30", "10:10:40", "10:10:50"])
  tab = opened("march.csv", with_values(lines, "10:11:00", "90,5,,90,1,FR0,Anna"))
  tab.click(css("#cell-4-7"))
  expect listed(tab, 1) == ["09:54:00", "10:00:00", "10:15:10"].map(it => "2027-03-01 {it}")
  expect listed(tab, 5) == ["6 min", "7 min", "11 min 50 s"]
  expect read_ledger(tab) == Seconds { charted: 1490, near_gaps: 840, no_readings: 70, whole: 2400 }
  expect tab.count(css(".lane .solid")) == 8 and tab.count(css(".lane .felt")) == 4
  expect tab.count(css(".reading :is(svg, dd)")) == 4

  _ = click_reading(tab, 123)
  expect tab.texts(css(".reading")) == ["2027-03-01 10:10:30 There's no reading here"]
  expect tab.count(css(".reading :is(svg, dd)")) == 0
}

test "a file that's all gap opens, with no names and no lines" {
  tab = opened("empty.csv", lines_from("2027-03-01 09:50:00", 3, values: ",,,,,,"))
  expect read_ledger(tab) == Seconds { no_readings: 30, whole: 30 }
  expect tab.count(css(".legend li, .watch, .lane polyline")) == 0 and tab.count(css(".lane")) == 4
}

test "the end of a passage outranks a sail change" {
  lines = with_values_from(march(), "10:25:00", "90,5,12,90,1,MH0,Anna")
  expect read_ledger(opened("march.csv", lines))
    == Seconds { charted: 1680, sail_changes: 300, near_gaps: 420, whole: 2400 }
}

test "a passage that's too short to be steady opens, even right after another" {
  tab = opened("short.csv", lines_from("2027-03-01 10:30:00", 30))
  expect read_ledger(tab) == Seconds { near_gaps: 300, whole: 300 }
  expect tab.count(css(".win, .piece.fate-steady")) == 0
  choose_file(tab, "march.csv", as_text(march()))
  expect read_ledger(tab) == Seconds { charted: 1980, near_gaps: 720, whole: 2700 }
  tab.click("Remove short.csv")
  choose_file(tab, "early.csv", as_text(lines_from("2027-03-01 10:29:50", 30)))
  expect tab.texts(role(:alert)) == [
    "early.csv is refused at line 2: this passage overlaps march.csv in time. Nothing was opened.",
  ]
  expect_march_alone(tab)
}
