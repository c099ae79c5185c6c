// Decides which sail, if any, wins a cell.
import ./boat { Sail, all_sails }
import ./grid { Cell }
import ./logbook { Centiknots }
import ./stretch { Stretch }
import ./terms

// How many seconds a sail needs in a cell before its speed there counts.
pub type Enough = Int where it > 0

fn time_under(stretches: [Stretch], sail: Sail) -> Int {
  claim result == terms.time_under(stretches, sail)

  stretches.sum(stretch => if stretch.sail == sail { stretch.seconds() } else { 0 })
}

// The mean leveled speed, in which each stretch counts for as long as it lasted.
fn speed_under(stretches: [Stretch], sail: Sail) -> Int {
  claim result == terms.speed_under(stretches, sail)

  seconds = time_under(stretches, sail)
  if seconds <= 0 { return 0 }
  distance = stretches.sum(stretch => if stretch.sail == sail {
    stretch.level_speed * stretch.seconds()
  } else {
    0
  })

  (distance + seconds / 2) / seconds
}

pub data Win { sail: Sail, rival: Sail, margin: Int }

pub type Verdict = untested | unrivaled(Sail) | dead_heat(Sail, Sail) | won(Win)

spec fn is_fastest(stretches: [Stretch], enough: Int, sail: Sail, apart_from: Sail?) -> Bool {
  terms.time_under(stretches, sail) >= enough and sail != apart_from and every other: Sail {
    other == apart_from
      or terms.time_under(stretches, other) < enough
      or terms.speed_under(stretches, other) <= terms.speed_under(stretches, sail)
  }
}

spec fn leads(stretches: [Stretch], enough: Int, first: Sail, second: Sail, margin: Int) -> Bool {
  is_fastest(stretches, enough, first, none)
    and is_fastest(stretches, enough, second, first)
    and margin == terms.speed_under(stretches, first) - terms.speed_under(stretches, second)
}

pub spec fn is_just(verdict: Verdict, stretches: [Stretch], enough: Int) -> Bool {
  match verdict {
    :untested => every sail: Sail { terms.time_under(stretches, sail) < enough }
    :unrivaled(only) => every sail: Sail {
      (terms.time_under(stretches, sail) >= enough) == (sail == only)
    }
    :dead_heat(first, second) => leads(stretches, enough, first, second, 0)
    :won(win) => win.margin > 0 and leads(stretches, enough, win.sail, win.rival, win.margin)
  }
}

fn fastest(stretches: [Stretch], enough: Enough, apart_from: Sail?) -> Sail? {
  claim match result {
    some(sail) => is_fastest(stretches, enough, sail, apart_from)
    none => every sail: Sail {
      sail == apart_from or terms.time_under(stretches, sail) < enough
    }
  }

  all_sails
    .filter(sail => sail != apart_from and time_under(stretches, sail) >= enough)
    .max_by(sail => speed_under(stretches, sail))
}

fn judge(stretches: [Stretch], enough: Enough) -> Verdict {
  claim is_just(result, stretches, enough)

  sail = fastest(stretches, enough, none) else return :untested
  rival = fastest(stretches, enough, sail) else return :unrivaled(sail)
  margin = speed_under(stretches, sail) - speed_under(stretches, rival)
  if margin == 0 { :dead_heat(sail, rival) } else { :won(Win { sail, rival, margin }) }
}

// A cell's verdict, with the stretches that it rests on.
pub type Contest {
  pub readonly cell: Cell,
  pub readonly stretches: List<Stretch>,
  pub readonly enough: Enough,
  pub readonly verdict: Verdict,
}
  claim every stretch in @stretches { stretch.cell == @cell }
  claim is_just(@verdict, @stretches, @enough)

pub fn Contest.new(all: [Stretch], cell: Cell, enough: Enough) -> Contest {
  claim result.cell == cell and result.enough == enough
  claim result.stretches == all.filter(stretch => stretch.cell == cell)

  stretches = all.filter(stretch => stretch.cell == cell)
  Contest { cell, verdict: judge(stretches, enough), stretches, enough }
}

pub fn Contest.winner(self) -> Sail? {
  claim every sail: Sail { (result == sail) == terms.wins(@stretches, @enough, sail) }
  claim if @stretches.is_empty() { result is none }

  // A cell's color comes from its verdict, and the boundaries, counts and wedges from this.
  claim every sail: Sail {
    (result == sail) == (@verdict is :won(win) and win.sail == sail)
  }

  if @verdict is :won(win) { win.sail } else { none }
}

// How one sail did in a cell.
pub data Tally { key sail: Sail, seconds: Int, speed: Int, has_enough: Bool }

// Every sail that was flown in the cell. Those with enough time come first, from the fastest down.
pub fn Contest.standings(self) -> List<Tally> {
  claim every tally in result { tally == @tally(tally.sail) and tally.seconds > 0 }
  claim every sail: Sail {
    terms.time_under(@stretches, sail) <= 0 or result.has(@tally(sail))
  }

  claim if @winner() is some(winner) { result.first()?.sail == winner }

  all_sails
    .map(sail => @tally(sail))
    .filter(tally => tally.seconds > 0)
    .sorted_by(tally => (not tally.has_enough, -tally.speed))
}

pub fn Contest.tally(self, sail: Sail) -> Tally {
  claim result.sail == sail and result.seconds == terms.time_under(@stretches, sail)
  claim result.speed == terms.speed_under(@stretches, sail)
  claim result.has_enough == (result.seconds >= @enough)

  seconds = time_under(@stretches, sail)
  Tally { sail, seconds, speed: speed_under(@stretches, sail), has_enough: seconds >= @enough }
}

// A mean can't flatter or slander a sail: it's within the speeds of that sail's own stretches.
pub proof fn a_mean_is_among_its_speeds(
  stretches: [Stretch],
  sail: Sail,
  low: Centiknots,
  high: Centiknots,
) {
  require terms.time_under(stretches, sail) > 0
  require every stretch in stretches { stretch.sail != sail or low <= stretch.level_speed <= high }
  claim low <= terms.speed_under(stretches, sail) <= high

  distance_is_bounded(stretches.filter(stretch => stretch.sail == sail), low, high)
}

proof fn distance_is_bounded(stretches: [Stretch], low: Centiknots, high: Centiknots) {
  require every stretch in stretches { low <= stretch.level_speed <= high }
  claim low * terms.time_in(stretches) <= terms.distance_in(stretches)
  claim terms.distance_in(stretches) <= high * terms.time_in(stretches)

  if stretches.size > 0 { distance_is_bounded(stretches[1..], low, high) }
}
