// The part of the map that's being examined, and the sailing behind it.
import ./grid { Cell }
import ./sail_map { Edge, SailMap }
import ./stretch { Stretch }

pub type Focus = cell(Cell) | edge(Edge)

pub fn Focus.cells(self) -> List<Cell> {
  match self {
    :cell(cell) => [cell]
    :edge(edge) => [edge.from, edge.to]
  }
}

// These are the very stretches that the verdicts were reached from, under every sail.
pub fn Focus.evidence(self, map: SailMap) -> List<Stretch> {
  claim every stretch in result {
    any cell in @cells() { stretch.cell == cell }
  }

  claim every cell in @cells() {
    every stretch in map.at(cell).stretches { result.has(stretch) }
  }

  match self {
    :cell(cell) => map.at(cell).stretches
    :edge(edge) => map.at(edge.from).stretches + map.at(edge.to).stretches
  }
}

// The boundary with the most stretches behind it, which is a good place to start.
pub fn busiest(map: SailMap) -> Focus {
  map.boundaries().map(edge => Focus.edge(edge)).max_by(focus => focus.evidence(map).size)
    else :cell(Cell { row: 4, column: 7 })
}
