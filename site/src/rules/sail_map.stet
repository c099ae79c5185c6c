// The verdict in every cell, and the boundaries where one winner gives way to another.
import ./boat { Sail }
import ./contest { Contest, Enough }
import ./grid { Cell, Column, Row, column_count, row_count }
import ./stretch { Stretch }
import ./terms

const cell_count = row_count * column_count

fn index_of(cell: Cell) -> Int { cell.row * column_count + cell.column }

fn cell_at(index: Int) -> Cell {
  Cell { row: index / column_count, column: index % column_count }
}

pub type SailMap { pub readonly contests: List<Contest> }
  claim @contests.size == cell_count
  claim every index in 0..cell_count { @contests[index].cell == cell_at(index) }

pub fn SailMap.new(stretches: [Stretch], enough: Enough) -> SailMap {
  claim every contest in result.contests {
    contest.enough == enough
      and contest.stretches == stretches.filter(stretch => stretch.cell == contest.cell)
  }

  // Each cell is on the map once, so no second is lost from it or counted twice.
  claim result.seconds() == terms.time_in(stretches.filter(stretch => stretch.cell is not none))

  contests = List.filled_by(cell_count, index => Contest(stretches, cell_at(index), enough))
  proof cells_share_out_the_time(stretches, contests)
  SailMap { contests }
}

// The time in all of the cells together.
pub spec fn SailMap.seconds(self) -> Int {
  @contests.sum(contest => terms.time_in(contest.stretches))
}

spec fn is_in_first(stretch: Stretch, cells: Int) -> Bool {
  stretch.cell is some(cell) and index_of(cell) < cells
}

proof fn cells_share_out_the_time(stretches: [Stretch], contests: [Contest]) {
  require every index, contest in contests {
    index_of(contest.cell) == index
      and contest.stretches == stretches.filter(stretch => stretch.cell == contest.cell)
  }

  claim contests.sum(contest => terms.time_in(contest.stretches))
    == terms.time_in(stretches.filter(stretch => is_in_first(stretch, contests.size)))

  if contests.last() is some(last) {
    cells_share_out_the_time(stretches, contests[..contests.size - 1])
    one_more_cell(stretches, last.cell, contests.size)
  }
}

proof fn one_more_cell(stretches: [Stretch], cell: Cell, cells: Int) {
  require index_of(cell) == cells - 1
  claim terms.time_in(stretches.filter(stretch => is_in_first(stretch, cells)))
    == terms.time_in(stretches.filter(stretch => is_in_first(stretch, cells - 1)))
      + terms.time_in(stretches.filter(stretch => stretch.cell == cell))
}

pub fn SailMap.at(self, cell: Cell) -> read Contest {
  claim result.cell == cell and @contests.has(result)

  @contests[index_of(cell)]
}

pub spec fn SailMap.is_won_by(self, cell: Cell, sail: Sail) -> Bool {
  terms.wins(@at(cell).stretches, @at(cell).enough, sail)
}

pub fn SailMap.winner(self, cell: Cell) -> Sail? {
  claim every sail: Sail { (result == sail) == @is_won_by(cell, sail) }

  @at(cell).winner()
}

// The counts are of the cells that are colored, which is done from their verdicts.
pub fn SailMap.cells_won_by(self, sail: Sail) -> Int {
  claim result == @contests.count(contest => contest.verdict is :won(win) and win.sail == sail)

  @contests.count(contest => contest.winner() == sail)
}

pub fn SailMap.cells_won(self) -> Int {
  claim result == @contests.count(contest => contest.verdict is :won(_))

  @contests.count(contest => contest.winner() is not none)
}

// The sail that wins a cell on another map, if a different one wins it on this.
pub fn SailMap.displaced(self, other: SailMap, cell: Cell) -> Sail? {
  claim every sail: Sail {
    (result == sail)
      == (other.is_won_by(cell, sail) and @winner(cell) is some(winner) and winner != sail)
  }

  (now, before) = (try @winner(cell), try other.winner(cell))
  if now == before { none } else { before }
}

pub fn SailMap.cells_changed(self, other: SailMap) -> Int {
  @contests.count(contest => @displaced(other, contest.cell) is not none)
}

// The side that two cells share. `to` has more wind than `from`, or a wider angle.
pub data Edge { from: Cell, to: Cell }
  where (to.row == from.row + 1 and to.column == from.column)
    or (to.row == from.row and to.column == from.column + 1)

pub fn Edge.is_between_rows(self) -> Bool { @from.row != @to.row }

// The cell that's a number of rows and columns away, if that's still on the map.
pub fn neighbor(cell: Cell, rows: Int, columns: Int) -> Cell? {
  Cell { row: try Row.of(cell.row + rows), column: try Column.of(cell.column + columns) }
}

// The winners on the two sides of an edge, if it's a boundary.
pub fn SailMap.winners_across(self, edge: Edge) -> (Sail, Sail)? {
  claim if result is some((one, another)) {
    @is_won_by(edge.from, one) and @is_won_by(edge.to, another)
  }

  (one, another) = (try @winner(edge.from), try @winner(edge.to))
  if one == another { none } else { (one, another) }
}

pub fn SailMap.is_boundary(self, edge: Edge) -> Bool {
  claim result == any one: Sail {
    @is_won_by(edge.from, one)
      and any another: Sail { another != one and @is_won_by(edge.to, another) }
  }

  @winners_across(edge) is not none
}

pub fn SailMap.boundaries(self) -> List<Edge> {
  // A boundary is never drawn beside a blank cell.
  claim every edge in result { @is_boundary(edge) }
  claim every edge: Edge {
    if @is_boundary(edge) { result.has(edge) }
  }

  var edges = List<Edge>()
  for index in 0..cell_count {
    invariant every edge: Edge {
      if index_of(edge.from) < index { edges.has(edge) }
    }

    from = cell_at(index)
    if neighbor(from, 1, 0) is some(to) { edges.push(Edge { from, to }) }
    if neighbor(from, 0, 1) is some(to) { edges.push(Edge { from, to }) }
  }

  edges.filter(edge => @is_boundary(edge))
}
