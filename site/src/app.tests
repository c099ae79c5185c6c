import test_tabs { css, open_tab }
import ./views/page_helpers { listed, reading_shown }

with test_tabs

test "the worked example has two winners, and every other cell is blank" {
  tab = open_tab("/?log=example")
  expect tab.texts(css(".win b")) == ["C0", "A3"]
  expect tab.texts(css("#cell-4-6 small")) == ["+0.40"]
  expect tab.texts(css("#cell-4-7 small")) == ["+0.16"]
  expect tab.count(css(".boundary")) == 1
  expect tab.is_visible("2 of 168 cells won")
  expect tab.texts(css(".legend .number")) == ["0", "0", "0", "1", "1", "0", "0"]
}

test "the example in README.md goes as it says" {
  tab = open_tab("/?log=example")
  tab.click(css(".square:has(.win.sail-a3)"))
  expect tab.texts(css(".cell-side h3")) == ["12–14 kn at 110–120° The A3 beats the C0 by 0.16 kn"]
  expect listed(tab, 1).size == 4
  tab.click("Night")
  expect tab.texts(css(".verdict")) == ["The C0 beats the A3 by 0.30 kn"]
  expect tab.count(css(".usual.sail-a3")) == 1
  tab.click("Day 1, 20:24")
  expect reading_shown(tab)[0] == "Day 1, 20:31:30 Kept as steady"
}

test "the jib's five minutes win a cell only once five minutes are enough" {
  tab = open_tab("/?log=example")
  expect tab.texts(css("#cell-4-3 b")).is_empty()
  tab.type("Enough time", "5 min")
  expect tab.texts(css("#cell-4-3 b")) == ["J1"]
  tab.type("Enough time", "20 min")
  expect tab.texts(css(".win b")) == ["A3"]
  tab.type("Enough time", "40 min")
  expect tab.count(css(".win")) == 0 and tab.count(css(".boundary")) == 0
}

test "another log redraws the map, and outlasts a reload" {
  tab = open_tab("/?log=biscay")
  expect tab.count(css(".win")) > 50
  tab.type("Log", "Worked example, 4 hours")
  expect tab.count(css(".win")) == 2
  tab.reload()
  expect tab.count(css(".win")) == 2
}

test "the page fits a phone, a tablet and a laptop" {
  tab = open_tab("/?log=biscay")
  for width in [360, 768, 1000, 1280] {
    tab.resize(width, 800)
    expect not tab.overflows_horizontally(css("html"))
  }
}

test "no run of clicks and keys breaks the page" {
  set_time_limit(120s)
  open_tab("/?log=example").run_random_steps(60)
}

test "without their ends, Biscay has 111 cells won and the Atlantic 160" {
  expect open_tab("/?log=biscay").is_visible("111 of 168 cells won")
  expect open_tab("/").is_visible("160 of 168 cells won")
}
