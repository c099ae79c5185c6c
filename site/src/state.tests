// No claim covers a view, so these read a week's figures back from the page under many brushes, and
// compare them with a plain model. The model begins from the survey's stretches, and must call
// nothing else in rules/ or views/.
import random
import test_tabs { BrowserTab, css, open_tab }
import ./logs/petrel { Sail, Watch }
import ./rules/stretch { Stretch }
import ./rules/survey { Survey }
import ./views/page_helpers { evidence_title, listed, read_ledger }

// The sliders' positions, in quarters of a meter and in hours from 06:00.
data Choices {
  waves: (Int, Int) = (0, 16),
  hours: (Int, Int) = (0, 24),
  left_out: List<Watch> = [],
  minutes: Int = 10,
}

// A cell of the model's map, by the least wind and angle in it.
data Square { knots: Int, angle: Int, sailed: List<Stretch>, winner: Sail?, lead: Int }

fn seconds_in(sailed: [Stretch]) -> Int { sailed.sum(it => (it.to - it.from) * 10) }

fn is_chosen(choices: Choices, stretch: Stretch) -> Bool {
  choices.waves.0 <= min(stretch.waves / 25, 15) < choices.waves.1
    and choices.hours.0 <= (stretch.hour + 18) % 24 < choices.hours.1
    and not choices.left_out.has(Watch.all[Int(stretch.watch)])
}

fn model_square(all: [Stretch], choices: Choices, knots: Int, angle: Int) -> Square {
  sailed = all.filter(
    it => is_chosen(choices, it)
      and it.wind_speed / 200 * 2 == knots
      and min(it.wind_angle, 17_999) / 1000 * 10 == angle
  )
  var speeds = List<(Int, Sail)>()
  for sail in Sail.all {
    each_reading = sailed
      .filter(it => it.sail == sail.number())
      .flat_map(it => List.filled(it.to - it.from, Int(it.level_speed)))
    if each_reading.size < choices.minutes * 6 { continue }
    mean = F64(each_reading.sum()) / F64(each_reading.size)
    speeds.push((mean.round().to_int_clamped(), sail))
  }

  speeds.sort_by(it => -it.0)
  lead = if speeds.size >= 2 { speeds[0].0 - speeds[1].0 } else { 0 }
  Square { knots, angle, sailed, winner: if lead > 0 { speeds[0].1 } else { none }, lead }
}

fn model_map(all: [Stretch], choices: Choices) -> List<Square> {
  List.filled_by(12 * 14, at => model_square(all, choices, 4 + at / 14 * 2, 40 + at % 14 * 10))
}

fn model_boundaries(squares: [Square]) -> List<(Square, Square)> {
  var pairs = List<(Square, Square)>()
  for a in squares {
    for b in squares {
      is_next = (b.knots - a.knots, b.angle - a.angle) is (2, 0) | (0, 10)
      if is_next and a.lead > 0 and b.lead > 0 and a.winner != b.winner { pairs.push((a, b)) }
    }
  }

  pairs
}

fn choose(tab: BrowserTab, choices: Choices) {
  tab.type("Wave height from", "{choices.waves.0}")
  tab.type("Wave height to", "{choices.waves.1}")
  tab.type("Hours from", "{choices.hours.0}")
  tab.type("Hours to", "{choices.hours.1}")
  for watch in choices.left_out { tab.click(watch.leader) }
  tab.type("Enough time", "{choices.minutes} min")
}

fn in_full(hundredths: Int) -> Text { "{hundredths / 100}.{(hundredths % 100).zero_pad(2)}" }

fn Square.code(self) -> Text { @winner?.code else "" }

fn expect_map(tab: BrowserTab, squares: [Square], unbrushed: [Square]) {
  expect tab.texts(css(".square")).map(text => text.replace(" ", ""))
    == squares.map(it => if it.lead > 0 { "{it.code()}+{in_full(it.lead)}" } else { "" })

  won = Sail.all.map(sail => squares.count(it => it.winner == sail))
  expect Sail.all.map(sail => tab.count(css(".win.sail-{sail.name}"))) == won
  expect tab.texts(css(".legend .number")) == won.map(count => "{count}")

  var changed = 0
  for at, square in squares {
    if square.lead > 0 and unbrushed[at].winner is some(usual) and usual != square.winner {
      expect tab.count(css("#cell-{at / 14}-{at % 14} .usual.sail-{usual.name}")) == 1
      changed += 1
    }
  }

  expect tab.count(css(".usual")) == changed
  var summary = "{won.sum()} of 168 cells won"
  if changed > 0 { summary += ", {changed} by a different sail than usual" }
  if squares.all(it => it.sailed.is_empty()) {
    summary = "No steady sailing matches these conditions."
  }

  expect tab.texts(css("#map-summary")) == [summary]
}

fn expect_ledger(tab: BrowserTab, all: [Stretch], squares: [Square], unbrushed: [Square]) {
  shown = read_ledger(tab)
  on_map = unbrushed.sum(it => seconds_in(it.sailed))
  expect shown.charted == squares.sum(it => seconds_in(it.sailed))
  expect shown.brushed_out == on_map - shown.charted and shown.off_map == seconds_in(all) - on_map
  expect (shown.near_gaps, shown.no_readings, shown.whole) == (420, 0, 7 * 86_400)
}

// A boundary is found by where it's drawn, which is in the grid square of its second cell.
fn boundary(a: Square, b: Square) -> Text {
  kind = if a.knots == b.knots { "upright" } else { "level" }
  css(".boundary.{kind}[style*='grid-area: {(28 - b.knots) / 2} / {(b.angle - 30) / 10};']")
}

fn began(stretch: Stretch) -> Text {
  minute = 6 * 60 + stretch.from / 6
  "Day {minute / 1440 + 1}, {(minute % 1440 / 60).zero_pad(2)}:{(minute % 60).zero_pad(2)}"
}

fn lasted(stretch: Stretch) -> Text {
  (minutes, seconds) = (seconds_in([stretch]) / 60, seconds_in([stretch]) % 60)
  if seconds == 0 { "{minutes} min" } else { "{minutes} min {seconds} s" }
}

// Each figure of a stretch is listed just as the rules used it, so that the verdict can be checked.
fn expect_evidence(tab: BrowserTab, a: Square, b: Square) {
  place = if a.knots == b.knots { "{b.angle}°" } else { "{b.knots} kn" }
  expect evidence_title(tab) == "The {a.code()} gives way to the {b.code()} at {place}"
  verdicts = tab.texts(css(".verdict"))
  for side, square in [a, b] {
    expect verdicts[side].starts_with("The {square.code()} beats ")
    expect verdicts[side].ends_with(" by {in_full(square.lead)} kn")
  }

  sailed = (a.sailed + b.sailed).sorted_by(it => it.from)
  expect listed(tab, 1) == sailed.map(began)
  expect listed(tab, 2) == sailed.map(it => "{Sail.all[Int(it.sail)].code}")
  expect listed(tab, 3) == sailed.map(it => "{in_full(it.level_speed)} kn")
  expect listed(tab, 4) == sailed.map(it => "{in_full(it.boat_speed)} kn")
  expect listed(tab, 5) == sailed.map(lasted)
  expect listed(tab, 6) == sailed.map(it => "{in_full(it.wind_speed)} kn")
  expect listed(tab, 7) == sailed.map(it => "{in_full(it.wind_angle)}°")
  expect listed(tab, 8) == sailed.map(it => "{in_full(it.waves)} m")
  expect listed(tab, 9) == sailed.map(it => "{Watch.all[Int(it.watch)].leader}")
  expect tab.texts(css("#evidence-total"))[0].starts_with("{sailed.size} steady stretches,")
  expect tab.count(css(".standing .dot")) == sailed.size
}

fn expect_polar(tab: BrowserTab, band: [Square]) {
  for sail in Sail.all {
    expect tab.count(css(".wedge.sail-{sail.name}")) == band.count(it => it.winner == sail)
    expect tab.count(css(".polar .dot.sail-{sail.name}"))
      == band.sum(square => square.sailed.count(it => it.sail == sail.number()))
  }
}

// Opens up to `clicks` boundaries, spread over the map. Returns how many the map has.
fn expect_agreement(choices: Choices, clicks: Int) -> Int {
  all = Survey(Source.biscay.logbook()).stretches
  squares = model_map(all, choices)
  unbrushed = model_map(all, Choices { minutes: choices.minutes })
  pairs = model_boundaries(squares)

  tab = open_tab("/?log=biscay")
  choose(tab, choices)
  expect_map(tab, squares, unbrushed)
  expect_ledger(tab, all, squares, unbrushed)
  expect tab.count(css(".boundary")) == pairs.size
  for at, (a, b) in pairs {
    expect tab.count(boundary(a, b)) == 1
    if at % pairs.size.ceil_div(clicks) != 0 { continue }
    tab.click(boundary(a, b))
    expect_evidence(tab, a, b)
    expect_polar(tab, squares.filter(it => it.knots == a.knots))
  }

  pairs.size
}

test "the map, the evidence and the ledger agree over a week's log" with test_tabs {
  set_time_limit(120s)
  choices = each(
    Choices {},
    Choices { hours: (14, 24), minutes: 5 },
    Choices { waves: (3, 12), hours: (1, 22), left_out: [:tomas] },
  )
  expect expect_agreement(choices, 8) > 0
}

test "they agree when everything is brushed out" with test_tabs {
  expect expect_agreement(Choices { left_out: [:ines, :tomas, :mere] }, 1) == 0
}

// A run takes a couple of seconds, so a dozen seeds stand in for generated inputs.
test "they agree under brushes that are drawn at random" with test_tabs {
  set_time_limit(120s)
  var rng = random.new(each(1..=12))
  choices = Choices {
    waves: (rng.below(8), 16 - rng.below(8)),
    hours: (rng.below(8), 24 - rng.below(8)),
    left_out: if rng.chance(0.5) { [Watch.all[rng.below(3)]] } else { [] },
    minutes: [5, 10, 20][rng.below(3)],
  }

  _ = expect_agreement(choices, 2)
}
