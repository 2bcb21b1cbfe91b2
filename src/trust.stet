// Orders passages from the most believable to the least, so that one wrong exit doesn't get its
// place on the map at the cost of many right ones.
import ./compass { Cell, Direction }
import ./passages { Passage }
import ./world { Exit, Zone }

// A search for another way round looks at no more zones than this.
const neighborhood = 100

// Returns the passages' indexes. Those that both ends agree on come first, then those that a way
// round agrees with best, and then the table's order decides.
pub fn ranking(zone_count: Size, passages: [Passage]) -> List<Size> {
  // Two exits for each side let rivals see each other, and keep a zone that thousands lead to from
  // slowing this.
  var around = List.filled_by(zone_count, _ => List<Exit>())
  for passage in passages {
    for end in [passage.exit, passage.exit.reversed()] {
      if around[end.from].count(other => other.direction == end.direction) < 2 {
        around[end.from].push(end)
      }
    }
  }

  doubts = passages.map(
    passage => (not passage.is_two_way, mismatch(around, passage.exit) else Int.max_value())
  )
  List.filled_by(passages.size, index => Size(index)).sorted_by(index => doubts[index])
}

// Walks to the exit's far end by the shortest other way, at one cell for each step. Returns how
// many cells that is from where the exit says, or none if there's no other way nearby.
fn mismatch(around: [List<Exit>], exit: Exit) -> Int? {
  origin = Cell { column: 0, row: 0, floor: 0 }
  var seen = Set.of([exit.from]), due = Deque<(Zone, Cell)>()
  due.push_back((exit.from, origin))
  while seen.size < neighborhood and due.pop_front() is some((zone, cell)) {
    for step in around[zone] {
      if step == exit or seen.has(step.to) { continue }
      next = moved(cell, step.direction)
      if step.to == exit.to { return distance(next, moved(origin, exit.direction)) }
      seen.add(step.to)
      due.push_back((step.to, next))
    }
  }

  none
}

fn moved(cell: Cell, way: Direction) -> Cell {
  Cell {
    column: cell.column + way.columns,
    row: cell.row + way.rows,
    floor: cell.floor + way.floors,
  }
}

fn distance(a: Cell, b: Cell) -> Int {
  (a.column - b.column).abs() + (a.row - b.row).abs() + (a.floor - b.floor).abs()
}
