// What becomes of her clicks when the log changes.
import test_tabs { BrowserTab, css, open_tab }
import ../logs/sample_files { june, march }
import ./own_files { drop_together }

with test_tabs

fn title(tab: BrowserTab) -> Text { tab.texts(css("#evidence-title")).join("") }

fn chart_wind(tab: BrowserTab) -> Text {
  tab.attribute(css(".band input"), "aria-valuetext") else ""
}

test "her logs open where she sailed, and keep her click until another log is shown" {
  set_time_limit(120s)
  tab = open_tab("/")
  tab.click(css("#cell-2-3"))
  drop_together(tab, [("march.csv", march()), ("june.csv", june())])
  expect title(tab) == "Sailing in 12–14 kn at 110–120°" and chart_wind(tab) == "12–14 kn"
  expect tab.texts(css("#evidence-total")) == ["3 steady stretches, 56 min in all"]
  tab.click(css("#cell-2-3"))
  tab.click("Remove june.csv")
  expect title(tab) == "Sailing in 8–10 kn at 70–80°"
  tab.type("Log", "Biscay delivery, 7 days")
  expect title(tab) == "The A2 gives way to the A5 at 16 kn"
}
