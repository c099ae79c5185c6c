// Which dropouts in her files are filled in, and how the page shows them.
import test_tabs { BrowserTab, css, open_tab }
import ../logs/sample_files { june, lines_from, march, with_values, with_values_from, without }
import ./page_helpers {
  Seconds, click_reading, drop_together, filled_in, listed, opened, passages, read_ledger,
  reading_shown, stretches_in,
}

with test_tabs

const no_aws = "90,5,,90,1,FR0,Anna"

fn expect_unbroken_march(tab: BrowserTab) {
  expect stretches_in(tab) == ["09:54:00 for 6 min", "10:00:00 for 27 min"]
  expect read_ledger(tab) == Seconds { charted: 1980, near_gaps: 420, whole: 2400 }
  expect tab.count(css(".lane .solid")) == 4 and tab.count(css(".lane .felt")) == 2
}

test "steady sailing carries on through a missing row, and the log says that it was filled in" {
  tab = opened("march.csv", without(march(), ["10:10:00"]))
  expect_unbroken_march(tab)
  expect passages(tab) == ["march.csv 2027-03-01 09:50 to 10:29, 40 min 10 s filled in"]
  winds: List<Text> = ["12.0 kn at 90°", "5.0 kn", "13.0 kn at 113°"]
  filled = ["2027-03-01 10:10:00 Not recorded, but filled in Kept as steady"] + winds
  expect click_reading(tab, 120) == filled
  expect click_reading(tab, 119) == ["2027-03-01 10:09:50 Kept as steady"] + winds
  tab.press_in("Moment in the log", "up")
  expect reading_shown(tab) == filled
  tab.press("up")
  expect reading_shown(tab) == ["2027-03-01 10:10:10 Kept as steady"] + winds
}

test "three readings are a dropout, and four are a gap" {
  lines = with_values(without(march(), ["10:10:00", "10:10:10"]), "10:10:20", no_aws)
  three = opened("march.csv", lines)
  expect_unbroken_march(three)
  expect filled_in(three) == ["30 s filled in"]

  four = opened("march.csv", without(lines, ["10:10:30"]))
  expect stretches_in(four)
    == ["09:54:00 for 6 min", "10:00:00 for 7 min", "10:14:40 for 12 min 20 s"]
  expect read_ledger(four)
    == Seconds { charted: 1520, near_gaps: 840, no_readings: 40, whole: 2400 }
  expect click_reading(four, 120) == ["2027-03-01 10:10:00 There's no reading here"]
  expect filled_in(four).is_empty()
}

test "a dropout has the speed of the row before it, and not of the row after" {
  lines = without(march(), ["10:10:00", "10:10:10", "10:10:20"])
  tab = opened("march.csv", with_values_from(lines, "10:10:30", "90,6,12,90,1,FR0,Anna"))
  expect stretches_in(tab) == ["09:54:00 for 6 min", "10:00:00 for 27 min"]
  expect listed(tab, 4) == ["5.00 kn", "5.61 kn"]
  expect click_reading(tab, 122)[2] == "5.0 kn" and click_reading(tab, 123)[2] == "6.0 kn"
}

test "a filled-in reading is cut like any other, and may end or begin a stretch" {
  tab = opened("march.csv", without(march(), ["09:51:00", "09:59:50", "10:00:00"]))
  expect_unbroken_march(tab)
  expect filled_in(tab) == ["30 s filled in"]
  expect click_reading(tab, 6)[0]
    == "2027-03-01 09:51:00 Not recorded, but filled in Cut near a gap or an end"
}

test "a passage's first and last rows aren't filled in" {
  tab = opened(
    "march.csv",
    with_values(with_values(march(), "09:50:00", no_aws), "10:29:50", no_aws),
  )
  expect stretches_in(tab) == ["09:54:10 for 5 min 50 s", "10:00:00 for 26 min 50 s"]
  expect read_ledger(tab) == Seconds { charted: 1960, near_gaps: 420, no_readings: 20, whole: 2400 }
  expect filled_in(tab).is_empty()
}

test "a log with a row every half minute is steady" {
  lines = march().filter(line => not ["10", "20", "40", "50"].any(it => line.contains(":{it},")))
  tab = opened("march.csv", lines)
  expect read_ledger(tab) == Seconds { charted: 1960, near_gaps: 420, whole: 2380 }
  expect filled_in(tab) == ["1,580 s filled in"]
}

test "two passages with dropouts are pooled" {
  tab = open_tab("/?log=example")
  drop_together(tab, [
    ("march.csv", without(march(), ["10:10:00"])),
    ("june.csv", without(june(), ["22:09:00", "22:18:00", "22:18:10"])),
  ])
  expect stretches_in(tab) == ["09:54:00 for 6 min", "10:00:00 for 27 min", "22:04:00 for 23 min"]
  expect tab.texts(css(".cell-side h3"))
    == ["12–14 kn at 110–120° The MH0 beats the FR0 by 0.46 kn"]
  expect read_ledger(tab) == Seconds { charted: 3360, near_gaps: 840, whole: 4200 }
  expect passages(tab) == [
    "march.csv 2027-03-01 09:50 to 10:29, 40 min 10 s filled in",
    "june.csv 2027-06-01 22:00 to 22:29, 30 min 30 s filled in",
  ]

  // Pooling gives the MH0 a new number, and its readings are still known to be filled in.
  tab.click("Later")
  for _ in 0..9 { tab.press_in("Moment in the log", "right") }
  expect reading_shown(tab)[0] == "2027-06-01 22:09:00 Not recorded, but filled in Kept as steady"
}

test "a swerve in a row that has no wind speed isn't filled in and taken for steady sailing" {
  tab = opened("march.csv", with_values(march(), "10:10:00", "130,5,,90,1,FR0,Anna"))
  expect stretches_in(tab)
    == ["09:54:00 for 6 min", "10:00:00 for 7 min", "10:14:10 for 12 min 50 s"]
  expect read_ledger(tab) == Seconds { charted: 1550, near_gaps: 840, no_readings: 10, whole: 2400 }
  expect filled_in(tab).is_empty()
}

test "the row before a turn stays a gap if it has the old heading, and is filled in if it has none" {
  turned = with_values_from(march(), "10:10:00", "130,5,12,90,1,FR0,Anna")
  with_heading = opened("march.csv", with_values(turned, "10:09:50", no_aws))
  expect filled_in(with_heading).is_empty()
  expect stretches_in(with_heading)
    == ["09:54:00 for 6 min", "10:00:00 for 6 min 50 s", "10:14:00 for 13 min"]
  expect read_ledger(with_heading)
    == Seconds { charted: 1550, near_gaps: 840, no_readings: 10, whole: 2400 }

  no_heading = opened("march.csv", with_values(turned, "10:09:50", ",5,12,90,1,FR0,Anna"))
  expect filled_in(no_heading) == ["10 s filled in"]
  expect read_ledger(no_heading)
    == Seconds { charted: 1780, turns: 200, near_gaps: 420, whole: 2400 }
}

test "a sail change in a dropout near a passage's start doesn't help a sail to win" {
  short_june = lines_from("2027-06-01 22:00:00", 108, values: "90,5.5,12,90,1,MH0,Ben")
  tab = open_tab("/?log=example")
  drop_together(tab, [
    ("march.csv", march()),
    ("june.csv", with_values(short_june, "22:03:50", "90,5.5,,90,1,FR0,Ben")),
  ])
  expect stretches_in(tab) == ["09:54:00 for 6 min", "10:00:00 for 27 min", "22:08:00 for 7 min"]
  expect tab.is_visible("0 of 168 cells won") and filled_in(tab).is_empty()
  expect read_ledger(tab)
    == Seconds { charted: 2400, near_gaps: 1070, no_readings: 10, whole: 3480 }
}

test "no stretch begins at a swerve or a tack in a dropout near a passage's start" {
  values = each("130,5,,90,1,FR0,Anna", "90,5,,-90,1,FR0,Anna")
  tab = opened("march.csv", with_values(march(), "09:53:50", values))
  expect stretches_in(tab) == ["10:00:00 for 27 min"]
  expect read_ledger(tab)
    == Seconds { charted: 1620, unsettled: 120, near_gaps: 650, no_readings: 10, whole: 2400 }
}

test "a dropout there that records neither is filled in" {
  tab = opened("march.csv", with_values(march(), "09:53:50", no_aws))
  expect_unbroken_march(tab)
  expect filled_in(tab) == ["10 s filled in"]
}

test "no stretch ends at a sail change in a dropout near a passage's end" {
  tab = opened("march.csv", with_values(march(), "10:27:00", "90,5,,90,1,MH0,Anna"))
  expect stretches_in(tab) == ["09:54:00 for 6 min", "10:00:00 for 24 min"]
  expect read_ledger(tab) == Seconds { charted: 1800, near_gaps: 590, no_readings: 10, whole: 2400 }
}

test "no stretch begins at a sail change in a dropout just after a turn" {
  turned = with_values_from(march(), "10:10:00", "130,5,12,90,1,FR0,Anna")
  changed = with_values_from(turned, "10:11:50", "130,5,,90,1,MH0,Anna")
  tab = opened("march.csv", with_values_from(changed, "10:12:20", "130,5,12,90,1,FR0,Anna"))
  expect stretches_in(tab)
    == ["09:54:00 for 6 min", "10:00:00 for 8 min 50 s", "10:16:20 for 10 min 40 s"]
  expect read_ledger(tab) == Seconds { charted: 1530, near_gaps: 840, no_readings: 30, whole: 2400 }
}

test "the traces mark each filled-in reading, on its own page of the log" {
  lines = lines_from("2027-03-01 09:50:00", 800)
  tab = opened("long.csv", without(lines, ["11:51:00", "11:52:00", "11:52:10"]))
  expect tab.count(css(".dropouts, .dropouts-key")) == 0
  tab.click("Later")
  expect tab.attribute(css(".dropouts path"), "d") == "M6 0V1M12 0V1M13 0V1"
  expect tab.attribute(css(".dropouts"), "viewBox") == "0 0 80 1"
  expect tab.has_text(css(".dropouts-key"), "mark dropouts")
}

test "the explanation of the file gives the rule" {
  tab = open_tab("/?log=example")
  tab.click("What goes in a file, with an example")
  expect tab.has_text(css(".file-guide"), "a run of up to 3 that are missing")
  expect tab.has_text(css(".file-guide"), "is a dropout, and is filled in from the row before it")
  expect tab.has_text(css(".file-guide"), "stays a gap, wherever it lies, if its own rows record")
}
