import ./corridors
import ./samples { ladder, world_of }

// Each corridor's line, in the table's order, once it has passed the checks.
fn lines_of(rows: Str) -> List<List<Point>> {
  corridors.plan(atlas.build(world_of(rows), 0)).corridors.map(corridor => corridor.points)
}

const square = "A se Z; A e B; B e C; C s D; D s Z; A s E; E s F; F e G; G e Z"

test "a diagonal is straight if nothing is in its way" {
  expect lines_of("A se B")[0].size == 2 and lines_of(square)[0].size == 2
}

test "a diagonal bends around a zone that can't move" {
  points = lines_of("{square}; B s Middle; E e Middle")[0]
  expect points.size > 2
  for at in 1..points.size {
    expect points[at].x >= points[at - 1].x and points[at].y >= points[at - 1].y
  }
}

test "two diagonals in one gutter don't hide each other" {
  lines = lines_of("A0 se B7; A1 se B8; {ladder(8)}")
  (first, second) = (lines[0], lines[1])
  expect first.size > 2 and second.size > 2 and (first[1].y - second[1].y).abs() >= 10
}

test "a fourth diagonal in a gutter has a track of its own too" {
  lines = lines_of("A0 se B7; A1 se B8; A2 se B9; A3 se B10; {ladder(10)}")
  expect Set.of(lines[..4].map(line => line[1].y)).size == 4
}
