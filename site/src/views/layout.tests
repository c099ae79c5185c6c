// Her names and speeds fit the page, however unlike ours they are.
import test_tabs { css }
import ../logs/sample_files { as_text, june, lines_from, march }
import ./page_helpers { choose_file, opened }

with test_tabs

test "the longest names fit their cells and their rows, on a phone too" {
  watch = "W".repeat(20)
  tab = opened("{watch}{watch}.csv", march().map(line => line.replace("Anna", watch)))
  choose_file(tab, "june.csv", as_text(june()).replace("MH0", "GENOA2"))
  tab.click(css("#cell-4-7"))
  for width in [360, 768, 1000, 1280] {
    tab.resize(width, 800)
    expect not tab.overflows_horizontally(css("html"))
    (cell, name) = (tab.bounding_box(css("#cell-4-7")), tab.bounding_box(css(".win b")))
    expect name.width <= cell.width and name.height <= cell.height
    expect not tab.overflows_horizontally(css(".watch:last-child label"))
  }
}

test "a name is on one line within its cell, in a window 1,440 pixels wide" {
  sail = each("WHOMPR", "WWWWWW", "OOOOOO", "WWWW")
  tab = opened("march.csv", march())
  choose_file(tab, "june.csv", as_text(june()).replace("MH0", sail))
  tab.resize(1440, 900)
  expect tab.texts(css(".win b")) == [sail]
  (cell, name) = (tab.bounding_box(css("#cell-4-7")), tab.bounding_box(css(".win b")))
  expect name.width <= cell.width and 7.0 <= name.height <= 12.0
}

// Both are running dead before 13 knots, and level to 46.00 and 15.33. The rim has no label.
test "the scales of speed stay legible for a much faster boat" {
  tab = opened("foils.csv", lines_from("2027-03-01 09:50:00", 120, values: "90,45,32,0,1,J1,Anna"))
  choose_file(
    tab,
    "slow.csv",
    as_text(lines_from("2027-03-02 09:50:00", 120, values: "90,15,2,0,1,J2,Anna")),
  )
  expect tab.texts(css(".polar .knots")).join(" ") == "6 kn 12 kn 18 kn 24 kn 30 kn 36 kn 42 kn"
  expect tab.texts(css(".scale span")).filter(it => it != "").join(" ") == "16 20 24 28 32 36 40 44"
}
