import test_tabs { BrowserTab, css, open_tab }
import ../logs/sample_files { lines_from, with_values_from }
import ./page_helpers { evidence_title, listed, opened, read_ledger }

with test_tabs

test "clicking a boundary shows the stretches on both sides of it, and no others" {
  tab = open_tab("/?log=example")
  tab.click(css("#cell-4-0"))
  expect evidence_title(tab) == "Sailing in 12–14 kn at 40–50°"
  tab.click(css(".boundary"))
  expect evidence_title(tab) == "The C0 gives way to the A3 at 110°"
  expect tab.is_visible("6 steady stretches, 1 h 31 min in all")
  expect listed(tab, 1)
    == ["18:04", "18:22", "18:44", "19:02", "20:02", "20:24"].map(it => "Day 1, {it}")
  expect listed(tab, 2) == ["C0", "C0", "A3", "A3", "A3", "C0"]
  expect tab.texts(css(".stretches tbody td"))[36..45] == [
    "Day 1, 20:02", "A3", "9.80 kn", "9.80 kn", "14 min 40 s", "13.00 kn", "115.00°", "2.10 m",
    "Tomas",
  ]
}

test "each side ranks its sails, on one scale from 9 to 11 knots" {
  tab = open_tab("/?log=example")
  expect tab.texts(css(".verdict"))
    == ["The C0 beats the A3 by 0.40 kn", "The A3 beats the C0 by 0.16 kn"]
  expect tab.texts(css(".standing b")) == ["10.40 kn", "10.00 kn", "10.31 kn", "10.15 kn"]
  expect tab.texts(css(".standing small"))
    == ["15 min", "16 min 40 s", "29 min 40 s", "29 min 40 s"]
  expect tab.texts(css(".cell-side:first-child .scale span")) == ["9", "10", "11"]
  expect (tab.attribute(css(".cell-side:first-child .sail-c0 .dot"), "style") else "").contains(
    "left: 70%"
  )
}

test "the evidence follows the brush, and says when the boundary has gone" {
  tab = open_tab("/?log=example")
  tab.click(css(".boundary"))
  tab.click("Night")
  expect evidence_title(tab) == "No boundary at 110° in these conditions"
  expect listed(tab, 9) == ["Tomas", "Tomas"]
  expect tab.texts(css(".verdict"))
    == ["No sail has enough time here", "The C0 beats the A3 by 0.30 kn"]
  tab.click("Tomas")
  expect tab.is_visible("There's no steady sailing here in these conditions.")
}

test "a blank cell says why it's blank" {
  tab = open_tab("/?log=example")
  tab.click(css("#cell-4-3"))
  expect tab.texts(css(".verdict")) == ["Only the C0 has enough time here"]
  expect tab.texts(css(".standing small")) == ["14 min 40 s", "5 min, too little"]
  tab.click(css("#cell-4-0"))
  expect tab.has_text(css(".verdict"), "are level")
  tab.click(css("#cell-9-9"))
  expect tab.texts(css(".verdict")) == ["No sail has enough time here"]
  expect tab.value("True wind") == "9"
}

// The designer predicts 9.65 knots in the 12 that blew, and 10.175 in the middle of the cell.
test "a stretch at the light end of its cell is judged by its leveled speed" {
  tab = open_tab("/?log=example")
  tab.click(css("#cell-4-9"))
  expect listed(tab, 3) == ["10.54 kn"] and listed(tab, 4) == ["10.00 kn"]
  expect tab.texts(css(".standing b")) == ["10.54 kn"]
  expect (tab.attribute(css(".strip .mean"), "style") else "").contains("left: 54%")
  expect (tab.attribute(css(".strip .dot"), "style") else "").contains("left: 54%")
}

fn figures(tab: BrowserTab, column: Int) -> List<F64> {
  listed(tab, column).map(text => text.cut(' ').0.to_float() else panic("{text} has no number"))
}

test "a stretch just short of 14 knots isn't listed with the wind of the cell above" {
  tab = open_tab("/?log=biscay")
  tab.click(css("#cell-4-9"))
  expect listed(tab, 1).has("Day 3, 17:46")
  expect figures(tab, 6).all(knots => 12.0 <= knots < 14.0)
}

test "a stretch that a brush from 2 meters up leaves out isn't listed with waves of 2 meters" {
  tab = open_tab("/?log=biscay")
  tab.click(css("#cell-4-8"))
  expect listed(tab, 1).has("Day 2, 02:12")
  expect figures(tab, 8).all(meters => meters < 2.0)
  tab.click("Rough")
  expect listed(tab, 1).is_empty()
}

test "the stretches sort by speed as numbers" {
  tab = open_tab("/?log=example")
  tab.click("Logged")
  expect listed(tab, 4)
    == ["9.80", "10.00", "10.10", "10.20", "10.40", "10.80"].map(it => "{it} kn")
}

test "the sails sort in the order of the map's legend" {
  tab = open_tab("/?log=example")
  tab.click("Sail")
  expect listed(tab, 2) == ["C0", "C0", "C0", "A3", "A3", "A3"]
}

test "the sails and their heading are set to the left of their column" {
  tab = open_tab("/?log=example")
  heading = tab.bounding_box(css(".stretches th", text: "Sail"))
  word = tab.bounding_box(css(".stretches th span", text: "Sail"))
  expect word.x - heading.x < 16.0
  expect tab.bounding_boxes(css(".stretches .sail-tag")).all(tag => tag.x - heading.x < 16.0)
}

test "her ten sails sort in alphabetical order" {
  var lines = lines_from("2027-03-01 10:00:00", 720)
  for at in 0..10 {
    hoisted = "{10 + at / 5}:{(at % 5 * 12).zero_pad(2)}:00"
    lines = with_values_from(lines, hoisted, "90,5,12,90,1,S{at + 1},Anna")
  }

  tab = opened("sails.csv", lines)
  expect listed(tab, 5) == List.filled(10, "5 min") and read_ledger(tab).sail_changes == 3780
  tab.click("Sail")
  expect listed(tab, 2).join(" ") == "S1 S10 S2 S3 S4 S5 S6 S7 S8 S9"
}

test "one of our logs with no boundary opens on the middle of the map, even if that's empty" {
  tab = open_tab("/?log=example")
  tab.type("Enough time", "40 min")
  expect evidence_title(tab) == "Sailing in 14–16 kn at 110–120°" and listed(tab, 1).is_empty()
}

test "the arrow keys walk the map, and Tab goes on to the boundaries of the cell they reach" {
  tab = open_tab("/?log=example")
  tab.click(css("#cell-3-0"))
  tab.press("left")
  tab.press("up")
  for _ in 0..6 { tab.press("right") }
  expect tab.is_focused(css("#cell-4-6"))
  tab.press("enter")
  expect evidence_title(tab) == "Sailing in 12–14 kn at 100–110°"
  tab.press("tab")
  tab.press("enter")
  expect evidence_title(tab) == "The C0 gives way to the A3 at 110°"
}
