// Her own logs, through the page.
import test_tabs { BrowserTab, css, open_tab, role }
import ../logs/sample_files { as_text, header, june, lines_from, march, with_line, with_sails }
import ./page_helpers {
  Seconds, choose_file, click_reading, drop_together, listed, opened, passages, read_ledger,
  wait_for_files,
}

with test_tabs

fn expect_march_alone(tab: BrowserTab) {
  tab.click(css("#cell-4-7"))
  expect passages(tab) == ["march.csv 2027-03-01 09:50 to 10:29, 40 min"]
  expect listed(tab, 1) == ["2027-03-01 09:54:00", "2027-03-01 10:00:00"]
  expect listed(tab, 5) == ["6 min", "27 min"]
  expect listed(tab, 6) == ["13.00 kn", "13.00 kn"] and listed(tab, 7) == ["112.62°", "112.62°"]
  expect listed(tab, 2) == ["FR0", "FR0"] and listed(tab, 9) == ["Anna", "Anna"]
  expect tab.is_visible("0 of 168 cells won") and tab.count(css(".win")) == 0
  expect read_ledger(tab) == Seconds { charted: 1980, near_gaps: 420, whole: 2400 }
  expect tab.texts(css(".legend .sail-tag")) == ["FR0"]
    and tab.texts(css(".watch label")) == ["Anna"]
}

test "a passage opens as her own log, with her names and dates" {
  tab = opened("march.csv", march())
  expect tab.is_visible("Sailing in 12–14 kn at 110–120°")
  expect_march_alone(tab)
  expect tab.value("Log") == "yours" and tab.texts(css(".masthead option"))[3] == "Your logs"
  expect tab.texts(css(".pager output")) == ["2027-03-01 09:50–10:30"]
  expect tab.texts(css(".times span")) == ["09:50", "10:00", "10:10", "10:20", "10:30"]
  expect tab.has_text(css(".leveling"), "our designer's predictions")
  expect not tab.screen().contains("Petrel")
}

test "so does the same passage, as another spreadsheet saves it" {
  lines = march().map(line => line.split(',').list().reversed().join(",") + `,"reefed, wet"`)
  tab = open_tab("/?log=example")
  choose_file(tab, "march.csv", "\u{feff}{lines.join("\r\n")}\r\n")
  expect_march_alone(tab)
}

test "empty rows above the header are skipped, and counted in a refusal" {
  above: List<Text> = [",,,,,,,", " "]
  bad = with_line(march(), 3, "2027-03-01 09:50:10,90,fast,12,90,1,FR0,Anna")
  tab = opened("march.csv", above + bad)
  expect tab.has_text(role(:alert), "march.csv is refused at line 5: boat_speed must be a number")
  choose_file(tab, "empty.csv", ",,,,,,,\n")
  expect tab.texts(role(:alert)) == ["empty.csv is refused: it has no rows. Nothing was opened."]
  choose_file(tab, "march.csv", as_text(above + march()))
  expect_march_alone(tab)
}

test "two passages are pooled, in either order or together" {
  files: List<(Text, List<Text>)> = [("june.csv", june()), ("march.csv", march())]
  tab = open_tab("/?log=example")
  match each("singly", "reversed", "together") {
    "singly" => for (name, lines) in files { choose_file(tab, name, as_text(lines)) }
    "reversed" => for (name, lines) in reverse files { choose_file(tab, name, as_text(lines)) }
    else => drop_together(tab, files)
  }

  tab.click(css("#cell-4-7"))
  expect tab.texts(css(".cell-side h3"))
    == ["12–14 kn at 110–120° The MH0 beats the FR0 by 0.46 kn"]
  expect tab.texts(css(".standing b")) == ["5.46 kn", "5.00 kn"]
  expect listed(tab, 1) == ["2027-03-01 09:54:00", "2027-03-01 10:00:00", "2027-06-01 22:04:00"]
  expect read_ledger(tab) == Seconds { charted: 3360, near_gaps: 840, whole: 4200 }
  expect tab.texts(css(".legend .sail-sky, .legend .sail-orange")) == ["FR0", "MH0"]
  for brush in ["Night", "Ben"] {
    expect tab.texts(css(".win.sail-orange b")) == ["MH0"]
    tab.click(brush)
    expect tab.count(css(".win")) == 0
    tab.click("Clear")
  }

  tab.click("Remove june.csv")
  expect_march_alone(tab)
}

test "drops and a removal that don't wait for each other lose no file and open none twice" {
  tab = opened("short.csv", lines_from("2027-03-01 10:30:00", 30))
  tab.add_file("march.csv", "text/csv", as_text(march()).bytes)
  tab.add_file("june.csv", "text/csv", as_text(june()).bytes)
  tab.drop_files(css(".masthead"), ["june.csv"])
  tab.drop_files(css(".masthead"), ["march.csv"])
  tab.click("Remove short.csv")
  tab.drop_files(css(".masthead"), ["june.csv"])
  wait_for_files(tab)
  expect tab.has_text(role(:alert), "overlaps june.csv")
  expect read_ledger(tab) == Seconds { charted: 3360, near_gaps: 840, whole: 4200 }
}

test "an unticked watch stays unticked when another file's comes before it" {
  tab = opened("june.csv", june())
  tab.click("Ben")
  choose_file(tab, "march.csv", as_text(march()))
  expect tab.is_checked("Anna") and not tab.is_checked("Ben")
  expect read_ledger(tab)
    == Seconds { charted: 1980, brushed_out: 1380, near_gaps: 840, whole: 4200 }
}

test "a watch that's removed while it's unticked comes back ticked" {
  tab = open_tab("/?log=example")
  drop_together(tab, [("june.csv", june()), ("march.csv", march())])
  tab.click("Anna")
  tab.click("Ben")
  tab.click("Remove june.csv")
  choose_file(tab, "june.csv", as_text(june()))
  expect tab.is_checked("Ben") and not tab.is_checked("Anna")
}

test "the log leafs and steps from one passage to the next" {
  tab = open_tab("/?log=example")
  drop_together(tab, [("june.csv", june()), ("march.csv", march())])
  tab.click(css("#cell-4-7"))
  tab.click("2027-06-01 22:04:00")
  expect tab.texts(css(".reading h3")) == ["2027-06-01 22:15:30 Kept as steady"]
  expect tab.texts(css(".pager output")) == ["2027-06-01 22:00–22:30"] and tab.is_disabled("Later")
  tab.click("Earlier")
  expect tab.texts(css(".piece.fate-steady")) == ["FR0", "FR0"] and tab.is_disabled("Earlier")
  tab.click("Later")
  tab.press_in("Moment in the log", "down")
  expect tab.texts(css(".reading h3")) == ["2027-03-01 10:29:50 Cut near a gap or an end"]
}

test "a gap is discarded with the readings near it, and the traces break there" {
  var lines = with_line(march(), 128, "2027-03-01 10:11:00,90,5,,90,1,FR0,Anna")
  lines.remove_range(121, 127)
  tab = opened("march.csv", lines)
  tab.click(css("#cell-4-7"))
  expect listed(tab, 1) == ["09:54:00", "10:00:00", "10:15:10"].map(it => "2027-03-01 {it}")
  expect listed(tab, 5) == ["6 min", "7 min", "11 min 50 s"]
  expect read_ledger(tab) == Seconds { charted: 1490, near_gaps: 840, no_readings: 70, whole: 2400 }
  expect tab.count(css(".lane .solid")) == 8 and tab.count(css(".lane .felt")) == 4
  expect tab.count(css(".reading :is(svg, dd)")) == 4

  _ = click_reading(tab, 123)
  expect tab.texts(css(".reading")) == ["2027-03-01 10:10:30 There's no reading here"]
  expect tab.count(css(".reading :is(svg, dd)")) == 0
}

test "a file that's all gap opens, with no names and no lines" {
  tab = opened("empty.csv", lines_from("2027-03-01 09:50:00", 3, values: ",,,,,,"))
  expect read_ledger(tab) == Seconds { no_readings: 30, whole: 30 }
  expect tab.count(css(".legend li, .watch, .lane polyline")) == 0 and tab.count(css(".lane")) == 4
}

test "the end of a passage outranks a sail change" {
  lines = march()
    .map(line => if "2027-03-01 10:25" < line < "3" { line.replace("FR0", "MH0") } else { line })
  expect read_ledger(opened("march.csv", lines))
    == Seconds { charted: 1680, sail_changes: 300, near_gaps: 420, whole: 2400 }
}

test "a passage that's too short to be steady opens, even right after another" {
  tab = opened("short.csv", lines_from("2027-03-01 10:30:00", 30))
  expect read_ledger(tab) == Seconds { near_gaps: 300, whole: 300 }
  expect tab.count(css(".win, .piece.fate-steady")) == 0
  choose_file(tab, "march.csv", as_text(march()))
  expect read_ledger(tab) == Seconds { charted: 1980, near_gaps: 720, whole: 2700 }
  tab.click("Remove short.csv")
  choose_file(tab, "early.csv", as_text(lines_from("2027-03-01 10:29:50", 30)))
  expect tab.texts(role(:alert)) == [
    "early.csv is refused at line 2: this passage overlaps march.csv in time. Nothing was opened.",
  ]
  expect_march_alone(tab)
}

test "a bad file is refused, with any that's chosen with it, and the page stays as it was" {
  set_time_limit(120s)
  tab = opened("june.csv", june())
  panels = css(".masthead, .passages, .dashboard > :not(.own-files)")
  before = tab.texts(panels)
  expect read_ledger(tab) == Seconds { charted: 1380, near_gaps: 420, whole: 1800 }
  for (lines, reason) in [
    (june(), " at line 2: this passage overlaps june.csv in time"),
    (
      with_line(march(), 5, "2027-03-01 09:50:30,90,5,12,181,1,FR0,Anna"),
      " at line 5: awa must be a number from -180 to 180",
    ),
    (
      with_line(march(), 5, "2027-03-01 09:50:35,90,5,12,90,1,FR0,Anna"),
      " at line 5: time must be on a multiple of ten seconds",
    ),
    (
      with_line(march(), 241, "2028-03-01 10:29:50,90,5,12,90,1,FR0,Anna"),
      " at line 241: your passages would last over 60 days in all",
    ),
    (march()[..1], ": it has no rows"),
    (
      march().map(line => line.replace(",waves,", ",").replace(",1,", ",")),
      " at line 1: the header has no waves column",
    ),
    (with_sails(march(), 10), " at line 11: with S10, your files would have more than 10 sails"),
  ] {
    choose_file(tab, "bad.csv", as_text(lines))
    expect tab.texts(role(:alert)) == ["bad.csv is refused{reason}. Nothing was opened."]
    expect tab.texts(panels) == before
    drop_together(tab, [("worse.csv", lines), ("march.csv", march())])
    expect tab.texts(role(:alert)) == ["worse.csv is refused{reason}. Nothing was opened."]
    drop_together(tab, [("march.csv", march()), ("bad.csv", lines)])
    expect tab.has_text(role(:alert), "bad.csv is refused") and tab.texts(panels) == before
  }

  choose_file(tab, "march.csv", as_text(march()))
  expect tab.count(role(:alert)) == 0 and passages(tab).size == 2
}

test "a file that isn't text is refused, and our log stays open" {
  tab = open_tab("/?log=example")
  tab.add_file("log.xlsx", "text/csv", [0x50, 0x4b, 0xff, 0xfe])
  tab.type("Open logs", "log.xlsx")
  wait_for_files(tab)
  expect tab.has_text(role(:alert), "log.xlsx is refused: it can't be read as UTF-8 text")
  expect tab.value("Log") == "example" and tab.count(css(".masthead option")) == 3
}

test "her logs wait in the menu, until the last is removed or the page is reloaded" {
  set_time_limit(120s)
  tab = opened("march.csv", march())
  tab.type("Log", "Worked example, 4 hours")
  expect tab.is_visible("2 of 168 cells won") and tab.is_checked("Ines")
  tab.type("Log", "Your logs")
  expect_march_alone(tab)
  if each(true, false) { tab.click("Remove march.csv") } else { tab.reload() }
  expect tab.value("Log") == "atlantic" and tab.is_visible("160 of 168 cells won")
  expect passages(tab).is_empty() and tab.count(css(".masthead option")) == 3
}

// Each cell's verdict, in words, and the ledger.
fn findings(tab: BrowserTab) -> (List<Text>, Seconds) {
  (
    List.filled_by(14, column => tab.name_of(css("#cell-4-{column}"))) + tab.texts(css(".square")),
    read_ledger(tab),
  )
}

test "the page explains the file, and the example that it offers opens as the worked example" {
  tab = open_tab("/?log=example")
  ours = findings(tab)
  tab.click("What goes in a file, with an example")
  expect tab.texts(css(".file-guide dt")).join(",") == header
  tab.click("Download the worked example")
  [file] = tab.downloads() else panic("one file is downloaded")
  expect file.text()
    .starts_with("{header}\r\n2000-01-01 18:00:00,255,10.4,14.3936,60.7393,0.6,C0,Ines\r\n")
  choose_file(tab, file.name, file.text())
  expect passages(tab) == ["worked-example.csv 2000-01-01 18:00 to 21:59, 4 h"]
  expect findings(tab) == ours and tab.texts(css(".win")) == ["C0 +0.40", "A3 +0.16"]
  expect tab.texts(css(".legend .sail-tag")) == ["A3", "C0", "J1", "J2"]
}

test "the longest names fit their cells and their rows, on a phone too" {
  watch = "W".repeat(20)
  tab = opened("{watch}{watch}.csv", march().map(line => line.replace("Anna", watch)))
  choose_file(tab, "june.csv", as_text(june()).replace("MH0", "GENOA2"))
  tab.click(css("#cell-4-7"))
  for width in [360, 768, 1000, 1280] {
    tab.resize(width, 800)
    expect not tab.overflows_horizontally(css("html"))
    (cell, name) = (tab.bounding_box(css("#cell-4-7")), tab.bounding_box(css(".win b")))
    expect name.width <= cell.width and name.height <= cell.height
    expect not tab.overflows_horizontally(css(".watch:last-child label"))
  }
}

test "a name is on one line within its cell, in a window 1,440 pixels wide" {
  sail = each("WHOMPR", "WWWWWW", "OOOOOO", "WWWW")
  tab = opened("march.csv", march())
  choose_file(tab, "june.csv", as_text(june()).replace("MH0", sail))
  tab.resize(1440, 900)
  expect tab.texts(css(".win b")) == [sail]
  (cell, name) = (tab.bounding_box(css("#cell-4-7")), tab.bounding_box(css(".win b")))
  expect name.width <= cell.width and 7.0 <= name.height <= 12.0
}

// Both are running dead before 13 knots, and level to 46.00 and 15.33. The rim has no label.
test "the scales of speed stay legible for a much faster boat" {
  tab = opened("foils.csv", lines_from("2027-03-01 09:50:00", 120, values: "90,45,32,0,1,J1,Anna"))
  choose_file(
    tab,
    "slow.csv",
    as_text(lines_from("2027-03-02 09:50:00", 120, values: "90,15,2,0,1,J2,Anna")),
  )
  expect tab.texts(css(".polar .knots")).join(" ") == "6 kn 12 kn 18 kn 24 kn 30 kn 36 kn 42 kn"
  expect tab.texts(css(".scale span")).filter(it => it != "").join(" ") == "16 20 24 28 32 36 40 44"
}

// The passage has ten hours of night in each day, and its ends are by day.
test "sixty days open and can be brushed, and a row more is refused" {
  set_time_limit(300s)
  text = as_text(lines_from("2027-03-01 09:50:00", 518_400))
  tab = open_tab("/?log=example")
  choose_file(tab, "longer.csv", "{text}2027-04-30 09:50:00,90,5,12,90,1,FR0,Anna\n")
  expect tab.has_text(role(:alert), "at line 518402: your passages would last over 60 days")
  choose_file(tab, "long.csv", text)
  expect read_ledger(tab) == Seconds { charted: 5_183_580, near_gaps: 420, whole: 5_184_000 }
  tab.click("Night")
  expect read_ledger(tab)
    == Seconds { charted: 2_160_000, brushed_out: 3_023_580, near_gaps: 420, whole: 5_184_000 }
}
