// What the page says of a file that it can't open, and that nothing else changes.
import test_tabs { css, open_tab, role }
import ../logs/sample_files { as_text, june, march, with_line, with_sails }
import ./page_helpers {
  Seconds, choose_file, drop_together, expect_march_alone, opened, passages, read_ledger,
  wait_for_files,
}

with test_tabs

test "a bad file is refused, with any that's chosen with it, and the page stays as it was" {
  set_time_limit(120s)
  tab = opened("june.csv", june())
  panels = css(".masthead, .passages, .dashboard > :not(.own-files)")
  before = tab.texts(panels)
  expect read_ledger(tab) == Seconds { charted: 1380, near_gaps: 420, whole: 1800 }
  for (lines, reason) in [
    (june(), " at line 2: this passage overlaps june.csv in time"),
    (
      with_line(march(), 5, "2027-03-01 09:50:30,90,5,12,181,1,FR0,Anna"),
      " at line 5: awa must be a number from -180 to 180",
    ),
    (
      with_line(march(), 5, "2027-03-01 09:50:35,90,5,12,90,1,FR0,Anna"),
      " at line 5: time must be on a multiple of ten seconds",
    ),
    (
      with_line(march(), 241, "2028-03-01 10:29:50,90,5,12,90,1,FR0,Anna"),
      " at line 241: your passages would last over 60 days in all",
    ),
    (march()[..1], ": it has no rows"),
    (
      march().map(line => line.replace(",waves,", ",").replace(",1,", ",")),
      " at line 1: the header has no waves column",
    ),
    (with_sails(march(), 10), " at line 11: with S10, your files would have more than 10 sails"),
  ] {
    choose_file(tab, "bad.csv", as_text(lines))
    expect tab.texts(role(:alert)) == ["bad.csv is refused{reason}. Nothing was opened."]
    expect tab.texts(panels) == before
    drop_together(tab, [("worse.csv", lines), ("march.csv", march())])
    expect tab.texts(role(:alert)) == ["worse.csv is refused{reason}. Nothing was opened."]
    drop_together(tab, [("march.csv", march()), ("bad.csv", lines)])
    expect tab.has_text(role(:alert), "bad.csv is refused") and tab.texts(panels) == before
  }

  choose_file(tab, "march.csv", as_text(march()))
  expect tab.count(role(:alert)) == 0 and passages(tab).size == 2
}

test "a file that isn't text is refused, and our log stays open" {
  tab = open_tab("/?log=example")
  tab.add_file("log.xlsx", "text/csv", [0x50, 0x4b, 0xff, 0xfe])
  tab.type("Open logs", "log.xlsx")
  wait_for_files(tab)
  expect tab.has_text(role(:alert), "log.xlsx is refused: it can't be read as UTF-8 text")
  expect tab.value("Log") == "example" and tab.count(css(".masthead option")) == 3
}

test "empty rows above the header are skipped, and counted in a refusal" {
  above: List<Text> = [",,,,,,,", " "]
  bad = with_line(march(), 3, "2027-03-01 09:50:10,90,fast,12,90,1,FR0,Anna")
  tab = opened("march.csv", above + bad)
  expect tab.has_text(role(:alert), "march.csv is refused at line 5: boat_speed must be a number")
  choose_file(tab, "empty.csv", ",,,,,,,\n")
  expect tab.texts(role(:alert)) == ["empty.csv is refused: it has no rows. Nothing was opened."]
  choose_file(tab, "march.csv", as_text(above + march()))
  expect_march_alone(tab)
}
