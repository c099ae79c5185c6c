// The logs that the page offers.
import ../rules/logbook { Logbook }
import ./voyage { sail_for }
import ./worked_example

pub table Source | title: Str {
  atlantic       | "Atlantic trials, 21 days"
  biscay         | "Biscay delivery, 7 days"
  example        | "Worked example, 4 hours"
}

pub fn Source.logbook(self) -> Logbook {
  match self {
    :atlantic => sail_for(21, 1).logbook
    :biscay => sail_for(7, 4).logbook
    :example => worked_example.logbook()
  }
}
