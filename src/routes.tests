import ./samples { Row, world_from, world_of }

// The route of the table's first exit.
fn route(rows: Str) -> List<Point> {
  map = atlas.build(world_of(rows), 0)
  plan(map).routes[0].points
}

const square = "A se Z; A e B; B e C; C s D; D s Z; A s E; E s F; F e G; G e Z"

test "a diagonal is straight if nothing is in its way" {
  expect route("A se B").size == 2 and route(square).size == 2
}

test "a diagonal bends around a zone that can't move" {
  points = route("{square}; B s Middle; E e Middle")
  expect points.size > 2
  for at in 1..points.size {
    expect points[at].x >= points[at - 1].x and points[at].y >= points[at - 1].y
  }
}

test "two diagonals in one gutter don't hide each other" {
  var rows = "A0 se B7; A1 se B8"
  for at in 0..8 {
    rows.add("; A{at} e A{at + 1}; B{at} e B{at + 1}; A{at} s B{at}")
  }

  map = atlas.build(world_of(rows), 0)
  routes = plan(map).routes
  (first, second) = (routes[0].points, routes[1].points)
  expect first.size > 2 and second.size > 2 and (first[1].y - second[1].y).abs() >= 10
}

test "a fourth diagonal in a gutter has a track of its own too" {
  var rows = "A0 se B7; A1 se B8; A2 se B9; A3 se B10"
  for at in 0..10 {
    rows.add("; A{at} e A{at + 1}; B{at} e B{at + 1}; A{at} s B{at}")
  }

  map = atlas.build(world_of(rows), 0)
  routes = plan(map).routes
  expect Set.of(routes[..4].map(found => found.points[1].y)).size == 4
}

fn line(places: [(Int, Int)]) -> List<Point> { places.map(((x, y)) => Point { x, y }) }

// Zones 0, 1 and 2 are in a row, and zone 3 is below zone 2.
const boxes = [(0, 0), (20, 0), (40, 0), (40, 20)].map(((left, top)) => Rect {
  left,
  top,
  width: 10,
  height: 10,
})

test "the check refuses a corridor through a zone, on any of its legs" {
  zones = Obstacles(boxes)
  expect check_clear(line([(10, 5), (20, 5)]), Exit { from: 0, direction: :east, to: 1 }, zones)
  expect not check_clear(line([(10, 5), (40, 5)]), Exit { from: 0, direction: :east, to: 2 }, zones)

  diagonal = Exit { from: 0, direction: :southeast, to: 3 }
  expect check_clear(line([(10, 10), (15, 15), (40, 20)]), diagonal, zones)
  expect not check_clear(line([(10, 10), (15, 11), (35, 11), (40, 20)]), diagonal, zones)
}

test "the check refuses a corridor that uses the wrong side or turns back" {
  east = Exit { from: 0, direction: :east, to: 1 }
  expect runs_truly(line([(10, 5), (20, 5)]), east, boxes)
  expect not runs_truly(line([(10, 5), each((30, 5), (19, 5), (20, 6))]), east, boxes)
  expect not runs_truly(line([(0, 5), (20, 5)]), east, boxes)
  expect not runs_truly(line([(10, 10), (20, 10)]), east, boxes)
  expect not runs_truly(line([(10, 5)]), east, boxes)

  diagonal = Exit { from: 0, direction: :southeast, to: 3 }
  expect runs_truly(line([(10, 10), (10, 15), (40, 15), (40, 20)]), diagonal, boxes)
  expect not runs_truly(line([(10, 10), each((15, 25), (5, 15)), (40, 20)]), diagonal, boxes)
}

test "any table's corridors pass the checks" (rows: List<Row>) {
  map = atlas.build(world_from(rows), 0)
  expect plan(map).routes.all(found => map.is_corridor(found.passage))
}
