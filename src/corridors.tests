import ./samples { Row, world_from }

fn line(places: [(Int, Int)]) -> List<Point> { places.map(((x, y)) => Point { x, y }) }

// Zones 0, 1 and 2 are in a row, and zone 3 is below zone 2.
const boxes = [(0, 0), (20, 0), (40, 0), (40, 20)].map(((left, top)) => Rect {
  left,
  top,
  width: 10,
  height: 10,
})

test "the check refuses a corridor through a zone, on any of its legs" {
  zones = Obstacles(boxes)
  expect check_clear(line([(10, 5), (20, 5)]), Exit { from: 0, direction: :east, to: 1 }, zones)
  expect not check_clear(line([(10, 5), (40, 5)]), Exit { from: 0, direction: :east, to: 2 }, zones)

  diagonal = Exit { from: 0, direction: :southeast, to: 3 }
  expect check_clear(line([(10, 10), (15, 15), (40, 20)]), diagonal, zones)
  expect not check_clear(line([(10, 10), (15, 11), (35, 11), (40, 20)]), diagonal, zones)
}

test "the check refuses a corridor that uses the wrong side or turns back" {
  east = Exit { from: 0, direction: :east, to: 1 }
  expect runs_truly(line([(10, 5), (20, 5)]), east, boxes)
  expect not runs_truly(line([(10, 5), each((30, 5), (19, 5), (20, 6))]), east, boxes)
  expect not runs_truly(line([(0, 5), (20, 5)]), east, boxes)
  expect not runs_truly(line([(10, 10), (20, 10)]), east, boxes)
  expect not runs_truly(line([(10, 5)]), east, boxes)

  diagonal = Exit { from: 0, direction: :southeast, to: 3 }
  expect runs_truly(line([(10, 10), (10, 15), (40, 15), (40, 20)]), diagonal, boxes)
  expect not runs_truly(line([(10, 10), each((15, 25), (5, 15)), (40, 20)]), diagonal, boxes)
}

test "any table's corridors pass the checks" (rows: List<Row>) {
  map = atlas.build(world_from(rows), 0)
  expect plan(map).corridors.all(found => map.is_corridor(found.passage))
}
