import ./samples { a2, a3, a5, flown, j1, j3 }

fn won_by(winner: Sail, cell: Cell) -> List<Stretch> {
  [flown(winner, 10, 900, cell: cell), flown(j3, 10, 800, cell: cell)]
}

const corner = Cell { row: 0, column: 13 }
const beside = Cell { row: 0, column: 12 }
const above = Cell { row: 1, column: 13 }

test "a boundary lies between neighbors that different sails win" {
  map = SailMap(won_by(a2, corner) + won_by(a3, beside) + won_by(a5, above), 600)
  expect map.boundaries() == [Edge { from: beside, to: corner }, Edge { from: corner, to: above }]
  expect map.cells_won() == 3 and map.cells_won_by(a2) == 1 and map.cells_won_by(j3) == 0
}

test "there's none between cells with one winner, beside an unrivaled sail, or round the edge" {
  next_row = won_by(j1, Cell { row: 1, column: 0 })
  unrivaled = [flown(a5, 30, 900, cell: above)]
  map = SailMap(won_by(a2, corner) + won_by(a2, beside) + unrivaled + next_row, 600)
  expect map.boundaries().is_empty()
}

test "a cell changes hands only if it has a winner on both maps" {
  before = SailMap(won_by(a2, corner) + won_by(a3, beside) + won_by(a5, above), 600)
  now = SailMap(won_by(a5, corner) + won_by(a3, beside), 600)
  expect now.displaced(before, corner) == a2
  expect now.cells_changed(before) == 1
}

test "the narrowest lead makes a boundary, and is counted" {
  narrow = [flown(a3, 10, 801, cell: beside), flown(j3, 10, 800, cell: beside)]
  map = SailMap(won_by(a2, corner) + narrow, 600)
  expect map.boundaries() == [Edge { from: beside, to: corner }]
  expect map.cells_won() == 2 and map.cells_won_by(a3) == 1
}
