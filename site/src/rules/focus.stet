// The part of the map that's being examined, and the sailing behind it.
import ./grid { Cell }
import ./sail_map { Edge, SailMap }
import ./stretch { Stretch }
import ./terms

pub type Focus = cell(Cell) | edge(Edge)

pub fn Focus.cells(self) -> List<Cell> {
  claim every cell: Cell { result.has(cell) == terms.touches(self, cell) }

  match self {
    :cell(cell) => [cell]
    :edge(edge) => [edge.from, edge.to]
  }
}

// These are the very stretches that the verdicts were reached from, under every sail.
pub fn Focus.evidence(self, map: SailMap) -> List<Stretch> {
  claim every stretch in result {
    any cell in @cells() { stretch.cell == cell }
  }

  claim every cell in @cells() {
    every stretch in map.at(cell).stretches { result.has(stretch) }
  }

  // No stretch is repeated, so judging these again would give the same verdicts.
  claim every cell in @cells() {
    result.filter(stretch => stretch.cell == cell) == map.at(cell).stretches
  }

  match self {
    :cell(cell) => map.at(cell).stretches
    :edge(edge) => map.at(edge.from).stretches + map.at(edge.to).stretches
  }
}

const moderate_row = 5

// A good place to start: the boundary with the most stretches behind it, in a moderate wind if
// there's one there. Her own logs may have few stretches and no boundary, and then it's the cell
// that has the most.
pub fn first_focus(map: SailMap, is_own: Bool) -> Focus {
  best = map.boundaries()
    .max_by(edge => (edge.from.row == moderate_row, Focus.edge(edge).evidence(map).size))
  if best is some(edge) { return :edge(edge) }
  if is_own
      and map.contests.max_by(it => it.stretches.size) is some(busiest)
      and not busiest.stretches.is_empty() {
    return :cell(busiest.cell)
  }

  :cell(Cell { row: moderate_row, column: 7 })
}
