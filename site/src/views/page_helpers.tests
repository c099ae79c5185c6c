// What the page's tests share: opening files, clicking in the log, and reading figures back.
import test_tabs { BrowserTab, becomes_true, css, open_tab }
import ../logs/sample_files { as_text }

pub fn wait_for_files(tab: BrowserTab) {
  expect becomes_true(60s, () => not tab.is_visible("Opening…"))
}

// Opens a file by the button.
pub fn choose_file(tab: BrowserTab, name: Str, text: Str) {
  tab.add_file(name, "text/csv", text.bytes)
  tab.type("Open logs", name)
  wait_for_files(tab)
}

pub fn drop_together(tab: BrowserTab, files: [(Text, List<Text>)]) {
  for (name, lines) in files { tab.add_file(name, "text/csv", as_text(lines).bytes) }
  tab.drop_files(css(".masthead"), files.map(file => file.0[..]))
  wait_for_files(tab)
}

// A new tab, with one file open.
pub fn opened(name: Str, lines: [Text]) -> BrowserTab {
  tab = open_tab("/?log=example")
  choose_file(tab, name, as_text(lines))
  tab
}

pub fn passages(tab: BrowserTab) -> List<Text> { tab.texts(css(".passages li")) }

// What the list of passages says was filled in.
pub fn filled_in(tab: BrowserTab) -> List<Text> { tab.texts(css(".passages small + small")) }

pub fn evidence_title(tab: BrowserTab) -> Text { tab.texts(css("#evidence-title")).join("") }

// A column of the table of stretches, counted from 1.
pub fn listed(tab: BrowserTab, column: Int) -> List<Text> {
  tab.texts(css(".stretches tbody td:nth-child({column})"))
}

// When each stretch of a cell began, and how long it lasted. The usual cell is march.csv's.
pub fn stretches_in(tab: BrowserTab, cell: Str = "4-7") -> List<Text> {
  tab.click(css("#cell-{cell}"))
  lasted = listed(tab, 5)
  began = listed(tab, 1)
  List.filled_by(began.size, at => "{began[at].cut(' ').1 else ""} for {lasted[at]}")
}

// Clicks one of the readings on the log's page, and returns what's said of it. The usual page is
// march.csv's.
pub fn click_reading(tab: BrowserTab, reading: Int, out_of: Int = 240) -> List<Text> {
  width = tab.bounding_box(css(".trace")).width
  tab.point_at(css(".trace"), width * (F64(reading) + 0.5) / F64(out_of), 50.0)
  tab.pointer_down()
  tab.pointer_up()
  reading_shown(tab)
}

// The time and the fate of the reading beside the traces, and then any figures that it has.
pub fn reading_shown(tab: BrowserTab) -> List<Text> { tab.texts(css(".reading :is(h3, dd)")) }

// The ledger's eight lines and its last total.
pub data Seconds {
  charted: Int = 0,
  brushed_out: Int = 0,
  off_map: Int = 0,
  sail_changes: Int = 0,
  turns: Int = 0,
  unsettled: Int = 0,
  near_gaps: Int = 0,
  no_readings: Int = 0,
  whole: Int,
}

// This also checks how each line is written, and that the three totals add up.
pub fn read_ledger(tab: BrowserTab) -> Seconds {
  lines = tab.texts(css(".ledger dl > div"))
  expect lines.size == 11
  (kept, discarded) = (seconds_on(lines[0], "Kept"), seconds_on(lines[4], "Discarded"))
  shown = Seconds {
    charted: seconds_on(lines[1], "In the charts"),
    brushed_out: seconds_on(lines[2], "Brushed out"),
    off_map: seconds_on(lines[3], "Wind off the map"),
    sail_changes: seconds_on(lines[5], "Sail changes"),
    turns: seconds_on(lines[6], "Turns"),
    unsettled: seconds_on(lines[7], "Unsettled"),
    near_gaps: seconds_on(lines[8], "Near a gap or an end"),
    no_readings: seconds_on(lines[9], "No readings"),
    whole: seconds_on(lines[10], "Whole log"),
  }

  expect kept == shown.charted + shown.brushed_out + shown.off_map
  expect discarded
    == shown.sail_changes + shown.turns + shown.unsettled + shown.near_gaps + shown.no_readings
  expect kept + discarded == shown.whole
  shown
}

fn seconds_on(line: Str, label: Str) -> Int {
  seconds = line.replace("{label} ", "").replace(",", "").replace(" s", "").to_int()
    else panic("\"{line}\" isn't the seconds for {label}")
  expect line == "{label} {seconds.with_commas()} s"
  seconds
}

// The page shows march.csv, as it is, and no other file.
pub fn expect_march_alone(tab: BrowserTab) {
  tab.click(css("#cell-4-7"))
  expect passages(tab) == ["march.csv 2027-03-01 09:50 to 10:29, 40 min"]
  expect listed(tab, 1) == ["2027-03-01 09:54:00", "2027-03-01 10:00:00"]
  expect listed(tab, 5) == ["6 min", "27 min"]
  expect listed(tab, 6) == ["13.00 kn", "13.00 kn"] and listed(tab, 7) == ["112.62°", "112.62°"]
  expect listed(tab, 2) == ["FR0", "FR0"] and listed(tab, 9) == ["Anna", "Anna"]
  expect tab.is_visible("0 of 168 cells won") and tab.count(css(".win")) == 0
  expect read_ledger(tab) == Seconds { charted: 1980, near_gaps: 420, whole: 2400 }
  expect tab.texts(css(".legend .sail-tag")) == ["FR0"]
    and tab.texts(css(".watch label")) == ["Anna"]
}
