// Answers that follow the rules, and could still mislead her. README.md warns of each.
import test_tabs { css, open_tab }
import ../logs/sample_files { june, march, with_values, with_values_between, with_values_from }
import ./page_helpers {
  Seconds, drop_together, filled_in, listed, opened, read_ledger, stretches_in,
}

with test_tabs

test "leveling can hand a cell to the sail that logged less speed" {
  tab = open_tab("/?log=example")
  drop_together(tab, [
    ("march.csv", with_values_from(march(), "09:50:00", "90,7,8.7,100,1,FR0,Anna")),
    ("june.csv", with_values_from(june(), "22:00:00", "90,7.5,10.1,103,1,MH0,Ben")),
  ])
  expect tab.texts(css(".cell-side h3"))
    == ["12–14 kn at 130–140° The FR0 beats the MH0 by 0.17 kn"]
  expect listed(tab, 4) == ["7.00 kn", "7.00 kn", "7.50 kn"]
  expect listed(tab, 3) == ["7.34 kn", "7.34 kn", "7.17 kn"]
}

test "a placeholder is a sail, and so is a name that looks like another" {
  sail = each("#N/A", "fr0")
  tab = open_tab("/?log=example")
  drop_together(tab, [
    ("march.csv", march()),
    ("june.csv", with_values_from(june(), "22:00:00", "90,5.5,12,90,1,{sail},Ben")),
  ])
  expect tab.texts(css(".verdict")) == ["The {sail} beats the FR0 by 0.46 kn"]
}

test "two lone quotes in an ignored column swallow the rows between them" {
  var lines = march().map(line => line + ",note")
  for at in ["10:00:00", "10:20:00"] { lines = with_values(lines, at, `90,5,12,90,1,FR0,Anna,"`) }

  expect read_ledger(opened("march.csv", lines)).no_readings == 1200
}

test "filling in a row replaces its other values too, even a stall" {
  stalled = with_values_between(march(), "10:10:00", "10:10:20", "90,1,12,90,,FR0,Anna")
  tab = opened("march.csv", stalled)
  expect filled_in(tab) == ["30 s filled in"]
  expect stretches_in(tab) == ["09:54:00 for 6 min", "10:00:00 for 27 min"]
  expect listed(tab, 4) == ["5.00 kn", "5.00 kn"]
}

test "a dead run whose awa crosses 180 degrees is cut as gybes" {
  var lines = march()
  for minute in 9 * 60 + 50..10 * 60 + 30 {
    time = "{(minute / 60).zero_pad(2)}:{(minute % 60).zero_pad(2)}:00"
    awa = if minute % 2 == 0 { 179 } else { -179 }
    lines = with_values_from(lines, time, "90,5,8,{awa},1,FR0,Anna")
  }

  expect read_ledger(opened("march.csv", lines))
    == Seconds { turns: 1980, near_gaps: 420, whole: 2400 }
}

test "the wave brush goes by a stretch's mean" {
  rough = "90,5,12,90,3.5,FR0,Anna"
  two_minutes = opened("march.csv", with_values_between(march(), "10:00:00", "10:01:50", rough))
  two_minutes.click("Flat")
  expect listed(two_minutes, 8) == ["1.00 m", "1.19 m"]
  expect read_ledger(two_minutes) == Seconds { charted: 1980, near_gaps: 420, whole: 2400 }

  three_minutes = opened("march.csv", with_values_between(march(), "10:00:00", "10:02:50", rough))
  three_minutes.click("Flat")
  expect read_ledger(three_minutes)
    == Seconds { charted: 360, brushed_out: 1620, near_gaps: 420, whole: 2400 }
}

test "dragging from the 04:00 bar to the 07:00 bar chooses the hours the other way round" {
  tab = open_tab("/?log=example")
  tab.drag(css("#hours .slot:nth-child(23)"), css("#hours .slot:nth-child(2)"))
  expect tab.texts(css("#hours output")) == ["07:00–05:00"]
}
