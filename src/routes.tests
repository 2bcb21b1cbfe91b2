import ./atlas
import ./samples { world_of }

// The route of the table's first exit.
fn route(rows: Str) -> List<Point> {
  map = atlas.build(world_of(rows), 0)
  var router = Router()
  router.route(sheet.measure(map), map.cells, map.passages[0].exit)
}

const square = "A se Z; A e B; B e C; C s D; D s Z; A s E; E s F; F e G; G e Z"

test "a diagonal is straight if nothing is in its way" {
  expect route("A se B").size == 2 and route(square).size == 2
}

test "a diagonal bends around a zone that can't move" {
  points = route("{square}; B s Middle; E e Middle")
  expect points.size > 2
  for at in 1..points.size {
    expect points[at].x >= points[at - 1].x and points[at].y >= points[at - 1].y
  }
}

test "two diagonals in one gutter don't hide each other" {
  var rows = "A0 se B7; A1 se B8"
  for at in 0..8 {
    rows.add("; A{at} e A{at + 1}; B{at} e B{at + 1}; A{at} s B{at}")
  }

  map = atlas.build(world_of(rows), 0)
  page = sheet.measure(map)
  var router = Router()
  first = router.route(page, map.cells, map.passages[0].exit)
  second = router.route(page, map.cells, map.passages[1].exit)
  expect first.size > 2 and second.size > 2 and (first[1].y - second[1].y).abs() >= 10
}
