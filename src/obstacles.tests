// It's proved that a line that's let through is clear. These tests show that a clear one is let
// through, since a false alarm would cost the user the map.
import random

type Near = Int where 0 <= it <= 24
type Side = Int where 0 <= it <= 4
data Line { from: (Near, Near), to: (Near, Near) }
data Square { left: Near, top: Near, width: Side, height: Side }

fn at(x: Int, y: Int) -> Point { Point { x, y } }

// Walks the line in steps so short that they land on every whole x and every whole y.
fn walks_into(a: Point, b: Point, box: Rect) -> Bool {
  steps = max((b.x - a.x).abs(), 1) * max((b.y - a.y).abs(), 1)
  near = box.grown(3)
  for step in 0..=steps {
    (x, y) = (a.x * (steps - step) + b.x * step, a.y * (steps - step) + b.y * step)
    if near.left * steps <= x <= near.right() * steps
        and near.top * steps <= y <= near.bottom() * steps {
      return true
    }
  }

  false
}

test "a line is stopped by a box that it crosses or grazes, unless that's one of its ends" {
  obstacles = Obstacles([Rect { left: 10, top: 10, width: 10, height: 10 }])
  expect not obstacles.let_through(at(0, 15), at(30, 15), (1, 2))
  expect obstacles.let_through(at(0, 15), at(30, 15), each((0, 2), (1, 0)))
  expect not obstacles.let_through(at(0, 14), at(14, 0), (1, 2))
  expect obstacles.let_through(at(0, 13), at(13, 0), (1, 2))
}

test "a line misses a box exactly when a walk along it does" (line: Line, square: Square) {
  (a, b) = (at(line.from.0, line.from.1), at(line.to.0, line.to.1))
  box = Rect { left: square.left, top: square.top, width: square.width, height: square.height }
  expect misses(a, b, box) == not walks_into(a, b, box)
}

test "clusters give the same answer as trying every box" (seed: u16) {
  var rng = random.new(seed), boxes = List<Rect>()
  for _ in 0..rng.below(100) {
    boxes.push(Rect { left: rng.below(1000), top: rng.below(1000), width: 20, height: 10 })
  }

  obstacles = Obstacles(boxes)
  for _ in 0..20 {
    (a, b) = (at(rng.below(1000), rng.below(1000)), at(rng.below(1000), rng.below(1000)))
    expect obstacles.let_through(a, b, (100, 100)) == boxes.all(box => misses(a, b, box))
  }
}
