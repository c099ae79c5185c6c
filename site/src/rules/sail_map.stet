// The verdict in every cell, and the boundaries where one winner gives way to another.
import ./boat { Sail }
import ./contest { Contest, Enough }
import ./grid { Cell, Column, Row, column_count, row_count }
import ./stretch { Stretch }

const cell_count = row_count * column_count

fn index_of(cell: Cell) -> Int { cell.row * column_count + cell.column }

fn cell_at(index: Int) -> Cell {
  Cell { row: index / column_count, column: index % column_count }
}

pub type SailMap { pub readonly contests: List<Contest> }
  claim @contests.size == cell_count
  claim every index in 0..cell_count { @contests[index].cell == cell_at(index) }

pub fn SailMap.new(stretches: [Stretch], enough: Enough) -> SailMap {
  claim every contest in result.contests {
    contest.enough == enough
      and contest.stretches == stretches.filter(stretch => stretch.cell == contest.cell)
  }

  SailMap {
    contests: List.filled_by(cell_count, index => Contest(stretches, cell_at(index), enough)),
  }
}

pub fn SailMap.at(self, cell: Cell) -> read Contest {
  claim result.cell == cell

  @contests[index_of(cell)]
}

pub fn SailMap.winner(self, cell: Cell) -> Sail? { @at(cell).winner() }

pub fn SailMap.cells_won_by(self, sail: Sail) -> Int {
  @contests.count(contest => contest.winner() == sail)
}

pub fn SailMap.cells_won(self) -> Int { @contests.count(contest => contest.winner() is not none) }

// The sail that wins a cell on another map, if a different one wins it on this.
pub fn SailMap.displaced(self, other: SailMap, cell: Cell) -> Sail? {
  (now, before) = (try @winner(cell), try other.winner(cell))
  if now == before { none } else { before }
}

pub fn SailMap.cells_changed(self, other: SailMap) -> Int {
  @contests.count(contest => @displaced(other, contest.cell) is not none)
}

// The side that two cells share. `to` has more wind than `from`, or a wider angle.
pub data Edge { from: Cell, to: Cell }

pub fn Edge.is_between_rows(self) -> Bool { @from.row != @to.row }

// The cell that's a number of rows and columns away, if that's still on the map.
pub fn neighbor(cell: Cell, rows: Int, columns: Int) -> Cell? {
  Cell { row: try Row.of(cell.row + rows), column: try Column.of(cell.column + columns) }
}

spec fn Edge.joins_neighbors(self) -> Bool {
  (@to.row == @from.row + 1 and @to.column == @from.column)
    or (@to.row == @from.row and @to.column == @from.column + 1)
}

pub fn SailMap.is_boundary(self, edge: Edge) -> Bool {
  @winner(edge.from) is some(sail) and @winner(edge.to) is some(other) and sail != other
}

pub fn SailMap.boundaries(self) -> List<Edge> {
  // A boundary is never drawn beside a blank cell.
  claim every edge in result { edge.joins_neighbors() and @is_boundary(edge) }
  claim every edge: Edge {
    if edge.joins_neighbors() and @is_boundary(edge) { result.has(edge) }
  }

  var edges = List<Edge>()
  for index in 0..cell_count {
    invariant every edge in edges { edge.joins_neighbors() }
    invariant every edge: Edge {
      if edge.joins_neighbors() and index_of(edge.from) < index { edges.has(edge) }
    }

    from = cell_at(index)
    if neighbor(from, 1, 0) is some(to) { edges.push(Edge { from, to }) }
    if neighbor(from, 0, 1) is some(to) { edges.push(Edge { from, to }) }
  }

  edges.filter(edge => @is_boundary(edge))
}
