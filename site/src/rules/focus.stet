// The part of the map that's being examined, and the sailing behind it.
import ./grid { Cell }
import ./sail_map { Edge, SailMap }
import ./stretch { Stretch }
import ./terms

pub type Focus = cell(Cell) | edge(Edge)

pub fn Focus.cells(self) -> List<Cell> {
  claim every cell: Cell { result.has(cell) == terms.touches(self, cell) }

  match self {
    :cell(cell) => [cell]
    :edge(edge) => [edge.from, edge.to]
  }
}

// These are the very stretches that the verdicts were reached from, under every sail.
pub fn Focus.evidence(self, map: SailMap) -> List<Stretch> {
  claim every stretch in result {
    any cell in @cells() { stretch.cell == cell }
  }

  claim every cell in @cells() {
    every stretch in map.at(cell).stretches { result.has(stretch) }
  }

  // No stretch is repeated, so judging these again would give the same verdicts.
  claim every cell in @cells() {
    result.filter(stretch => stretch.cell == cell) == map.at(cell).stretches
  }

  match self {
    :cell(cell) => map.at(cell).stretches
    :edge(edge) => map.at(edge.from).stretches + map.at(edge.to).stretches
  }
}

// A moderate wind on a reach, near the middle of the map.
pub const middle_cell = Cell { row: 5, column: 7 }

// The boundary with the most stretches behind it, in a moderate wind if there's one there.
pub fn busiest_boundary(map: SailMap) -> Edge? {
  map.boundaries()
    .max_by(edge => (edge.from.row == middle_cell.row, Focus.edge(edge).evidence(map).size))
}

// The cell with the most stretches, unless they're all empty.
pub fn busiest_cell(map: SailMap) -> Cell? {
  busiest = try map.contests.max_by(contest => contest.stretches.size)
  if busiest.stretches.is_empty() { none } else { busiest.cell }
}
