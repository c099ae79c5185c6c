// What becomes of her clicks when the log changes.
import test_tabs { BrowserTab, css, open_tab }
import ../logs/sample_files { june, march }
import ./page_helpers { drop_together, evidence_title, reading_shown }

with test_tabs

fn chart_wind(tab: BrowserTab) -> Text {
  tab.attribute(css(".band input"), "aria-valuetext") else ""
}

test "her logs open where she sailed, and keep her click until another log is shown" {
  set_time_limit(120s)
  tab = open_tab("/")
  tab.click(css("#cell-2-3"))
  drop_together(tab, [("march.csv", march()), ("june.csv", june())])
  expect evidence_title(tab) == "Sailing in 12–14 kn at 110–120°" and chart_wind(tab) == "12–14 kn"
  expect tab.texts(css("#evidence-total")) == ["3 steady stretches, 56 min in all"]
  tab.click(css("#cell-2-3"))
  tab.click("Remove june.csv")
  expect evidence_title(tab) == "Sailing in 8–10 kn at 70–80°"
  tab.type("Log", "Biscay delivery, 7 days")
  expect evidence_title(tab) == "The A2 gives way to the A5 at 16 kn"
}

test "removing a file loses her place in the log, unless it's one of ours and other files remain" {
  tab = open_tab("/?log=example")
  drop_together(tab, [("march.csv", march()), ("june.csv", june())])
  (log, after) = each(
    ("Your logs", "2027-03-01 09:57:00 Kept as steady"),
    ("Worked example, 4 hours", "Day 1, 18:12:30 Kept as steady"),
  )
  tab.type("Log", log)
  tab.press_in("Moment in the log", "right")
  tab.click("Remove june.csv")
  expect reading_shown(tab)[0] == after
}

type Move = menu(Literal) | open_march | open_june | open_bad | remove(Literal)

const example = Move.menu("Worked example, 4 hours")

// Each way to change the files or the log, from one of ours and from hers. It begins as a reload
// of her logs does, with their address and the Atlantic shown.
const tour: List<Move> = [
  :open_march, :open_june, :open_bad, :remove("june.csv"), example, :open_bad, :menu("Your logs"),
  example, :open_june, example, :remove("june.csv"), :remove("march.csv"), :open_march,
  :menu("Atlantic trials, 21 days"), :remove("march.csv"), example, :open_march,
  :remove("march.csv"),
]

fn make(tab: BrowserTab, move: Move) {
  match move {
    :menu(log) => tab.type("Log", log)
    :open_march => drop_together(tab, [("march.csv", march())])
    :open_june => drop_together(tab, [("june.csv", june())])
    :open_bad => drop_together(tab, [("bad.csv", march()[..1])])
    :remove(name) => tab.click("Remove {name}")
  }
}

// The evidence with its table, the speed chart's wind and the place in the log.
fn examined(tab: BrowserTab) -> List<Text> {
  tab.texts(css("#evidence, .band output, .pager output, .reading h3"))
}

fn click_around(tab: BrowserTab, cell: Str) {
  tab.click(css("#cell-{cell}"))
  tab.click(css(".stretches th button", text: "Began"))
  tab.type(css(".band input"), "9")
  tab.press_in("Moment in the log", "right")
}

// The second cell is the one that her logs open on, so only the rest of her clicks can show there.
test "another log looks as if she had clicked nothing, and the same log keeps her click" {
  set_time_limit(180s)
  cell = each("2-3", "4-7")
  (idle, busy) = (open_tab("/?log=yours"), open_tab("/?log=yours", browser: "busy"))
  for tab in [idle, busy] {
    tab.click("Day")
    tab.type("Enough time", "5 min")
  }

  for move in tour {
    click_around(busy, cell)
    (log, clicked) = (busy.value("Log"), evidence_title(busy))
    make(idle, move)
    make(busy, move)
    if busy.value("Log") == log {
      expect evidence_title(busy) == clicked and chart_wind(busy) == "22–24 kn"
    } else {
      expect examined(busy) == examined(idle)
    }

    expect busy.value("Enough time") == "300" and busy.attribute("Day", "aria-pressed") == "true"
  }
}
