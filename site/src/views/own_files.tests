// Opening, pooling and removing her files.
import test_tabs { BrowserTab, css, open_tab, role }
import ../logs/sample_files { as_text, header, june, lines_from, march }
import ./page_helpers {
  Seconds, choose_file, drop_together, expect_march_alone, listed, opened, passages, read_ledger,
  wait_for_files,
}

with test_tabs

test "a passage opens as her own log, with her names and dates" {
  tab = opened("march.csv", march())
  expect tab.is_visible("Sailing in 12–14 kn at 110–120°")
  expect_march_alone(tab)
  expect tab.value("Log") == "yours" and tab.texts(css(".masthead option"))[3] == "Your logs"
  expect tab.texts(css(".pager output")) == ["2027-03-01 09:50–10:30"]
  expect tab.texts(css(".times span")) == ["09:50", "10:00", "10:10", "10:20", "10:30"]
  expect tab.has_text(css(".leveling"), "our designer's predictions")
  expect not tab.screen().contains("Petrel")
}

test "so does the same passage, as another spreadsheet saves it" {
  lines = march().map(line => line.split(',').list().reversed().join(",") + `,"reefed, wet"`)
  tab = open_tab("/?log=example")
  choose_file(tab, "march.csv", "\u{feff}{lines.join("\r\n")}\r\n")
  expect_march_alone(tab)
}

test "a passage runs on past midnight, into a leap day" {
  tab = opened("march.csv", lines_from("2028-02-28 23:50:00", 240))
  expect passages(tab) == ["march.csv 2028-02-28 23:50 to 2028-02-29 00:29, 40 min"]
  expect tab.texts(css(".pager output")) == ["2028-02-28 23:50–00:30"]
  expect listed(tab, 1) == ["2028-02-28 23:54:00", "2028-02-29 00:00:00"]
  tab.click("Night")
  expect read_ledger(tab) == Seconds { charted: 1980, near_gaps: 420, whole: 2400 }
}

test "two passages are pooled, in either order or together" {
  files: List<(Text, List<Text>)> = [("june.csv", june()), ("march.csv", march())]
  tab = open_tab("/?log=example")
  match each("singly", "reversed", "together") {
    "singly" => for (name, lines) in files { choose_file(tab, name, as_text(lines)) }
    "reversed" => for (name, lines) in reverse files { choose_file(tab, name, as_text(lines)) }
    else => drop_together(tab, files)
  }

  tab.click(css("#cell-4-7"))
  expect tab.texts(css(".cell-side h3"))
    == ["12–14 kn at 110–120° The MH0 beats the FR0 by 0.46 kn"]
  expect tab.texts(css(".standing b")) == ["5.46 kn", "5.00 kn"]
  expect listed(tab, 1) == ["2027-03-01 09:54:00", "2027-03-01 10:00:00", "2027-06-01 22:04:00"]
  expect read_ledger(tab) == Seconds { charted: 3360, near_gaps: 840, whole: 4200 }
  expect tab.texts(css(".legend .sail-sky, .legend .sail-orange")) == ["FR0", "MH0"]
  for brush in ["Night", "Ben"] {
    expect tab.texts(css(".win.sail-orange b")) == ["MH0"]
    tab.click(brush)
    expect tab.count(css(".win")) == 0
    tab.click("Clear")
  }

  tab.click("Remove june.csv")
  expect_march_alone(tab)
}

test "two files may have one name, and be removed one at a time" {
  tab = opened("log.csv", june())
  choose_file(tab, "log.csv", as_text(march()))
  june_listed = "log.csv 2027-06-01 22:00 to 22:29, 30 min"
  expect passages(tab) == ["log.csv 2027-03-01 09:50 to 10:29, 40 min", june_listed]
  tab.click(css(".passages li:first-child button"))
  expect passages(tab) == [june_listed]
  expect read_ledger(tab) == Seconds { charted: 1380, near_gaps: 420, whole: 1800 }
}

test "drops and a removal that don't wait for each other lose no file and open none twice" {
  tab = opened("short.csv", lines_from("2027-03-01 10:30:00", 30))
  tab.add_file("march.csv", "text/csv", as_text(march()).bytes)
  tab.add_file("june.csv", "text/csv", as_text(june()).bytes)
  tab.drop_files(css(".masthead"), ["june.csv"])
  tab.drop_files(css(".masthead"), ["march.csv"])
  tab.click("Remove short.csv")
  tab.drop_files(css(".masthead"), ["june.csv"])
  wait_for_files(tab)
  expect tab.has_text(role(:alert), "overlaps june.csv")
  expect read_ledger(tab) == Seconds { charted: 3360, near_gaps: 840, whole: 4200 }
}

test "an unticked watch stays unticked when another file's comes before it" {
  tab = opened("june.csv", june())
  tab.click("Ben")
  choose_file(tab, "march.csv", as_text(march()))
  expect tab.is_checked("Anna") and not tab.is_checked("Ben")
  expect read_ledger(tab)
    == Seconds { charted: 1980, brushed_out: 1380, near_gaps: 840, whole: 4200 }
}

test "a watch that's removed while it's unticked comes back ticked" {
  tab = open_tab("/?log=example")
  drop_together(tab, [("june.csv", june()), ("march.csv", march())])
  tab.click("Anna")
  tab.click("Ben")
  tab.click("Remove june.csv")
  choose_file(tab, "june.csv", as_text(june()))
  expect tab.is_checked("Ben") and not tab.is_checked("Anna")
}

test "the log leafs and steps from one passage to the next" {
  tab = open_tab("/?log=example")
  drop_together(tab, [("june.csv", june()), ("march.csv", march())])
  tab.click(css("#cell-4-7"))
  tab.click("2027-06-01 22:04:00")
  expect tab.texts(css(".reading h3")) == ["2027-06-01 22:15:30 Kept as steady"]
  expect tab.texts(css(".pager output")) == ["2027-06-01 22:00–22:30"] and tab.is_disabled("Later")
  tab.click("Earlier")
  expect tab.texts(css(".piece.fate-steady")) == ["FR0", "FR0"] and tab.is_disabled("Earlier")
  tab.click("Later")
  tab.press_in("Moment in the log", "down")
  expect tab.texts(css(".reading h3")) == ["2027-03-01 10:29:50 Cut near a gap or an end"]
}

test "her logs wait in the menu, until the last is removed or the page is reloaded" {
  set_time_limit(120s)
  tab = opened("march.csv", march())
  tab.type("Log", "Worked example, 4 hours")
  expect tab.is_visible("2 of 168 cells won") and tab.is_checked("Ines")
  tab.type("Log", "Your logs")
  expect_march_alone(tab)
  if each(true, false) { tab.click("Remove march.csv") } else { tab.reload() }
  expect tab.value("Log") == "atlantic" and tab.is_visible("160 of 168 cells won")
  expect passages(tab).is_empty() and tab.count(css(".masthead option")) == 3
}

// Each cell's verdict, in words, and the ledger.
fn findings(tab: BrowserTab) -> (List<Text>, Seconds) {
  (
    List.filled_by(14, column => tab.name_of(css("#cell-4-{column}"))) + tab.texts(css(".square")),
    read_ledger(tab),
  )
}

test "the page explains the file, and the example that it offers opens as the worked example" {
  tab = open_tab("/?log=example")
  ours = findings(tab)
  tab.click("What goes in a file, with an example")
  expect tab.texts(css(".file-guide dt")).join(",") == header
  expect tab.texts(css(".file-guide dd"))[1..6] == [
    "0 to 360 degrees",
    "0 to 100 knots",
    "Apparent wind speed, 0 to 100 knots",
    "Apparent wind angle, -180 to 180 degrees, negative to port",
    "0 to 30 meters",
  ]
  tab.click("Download the worked example")
  [file] = tab.downloads() else panic("one file is downloaded")
  expect file.text()
    .starts_with("{header}\r\n2000-01-01 18:00:00,255,10.4,14.3936,60.7393,0.6,C0,Ines\r\n")
  choose_file(tab, file.name, file.text())
  expect passages(tab) == ["worked-example.csv 2000-01-01 18:00 to 21:59, 4 h"]
  expect findings(tab) == ours and tab.texts(css(".win")) == ["C0 +0.40", "A3 +0.16"]
  expect tab.texts(css(".legend .sail-tag")) == ["A3", "C0", "J1", "J2"]
}

// The passage has ten hours of night in each day, and its ends are by day.
test "sixty days open and can be brushed, and a row more is refused" {
  set_time_limit(300s)
  text = as_text(lines_from("2027-03-01 09:50:00", 518_400))
  tab = open_tab("/?log=example")
  choose_file(tab, "longer.csv", "{text}2027-04-30 09:50:00,90,5,12,90,1,FR0,Anna\n")
  expect tab.has_text(role(:alert), "at line 518402: your passages would last over 60 days")
  choose_file(tab, "long.csv", text)
  expect read_ledger(tab) == Seconds { charted: 5_183_580, near_gaps: 420, whole: 5_184_000 }
  tab.click("Night")
  expect read_ledger(tab)
    == Seconds { charted: 2_160_000, brushed_out: 3_023_580, near_gaps: 420, whole: 5_184_000 }
}
