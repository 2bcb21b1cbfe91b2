fn go(from: Size, direction: Direction, to: Size) -> Exit { Exit { from, direction, to } }
fn at(column: Int, row: Int) -> Cell { Cell { column, row, floor: 0 } }

test "the checks refuse a shared cell and a corridor that points elsewhere" {
  expect check_apart([at(0, 0), at(0, 1)]) and not check_apart([at(0, 0), at(0, 1), at(0, 0)])
  north = [Passage { exit: go(0, :north, 1), is_two_way: false }]
  expect check_passages(north, [none], [at(0, 5), at(0, 2)])
  expect not check_passages(north, [none], [at(0, 5), each(at(1, 2), at(0, 6))])
}

fn one_way(exits: [Exit]) -> List<Passage> {
  exits.map(exit => Passage { exit, is_two_way: false })
}

test "two corridors can't leave or arrive by one side of a zone" {
  road = go(0, :north, 1)
  rival = each(go(0, :north, 2), go(2, :north, 1), go(2, :south, 0), go(1, :south, 2))
  expect not check_sides(one_way([road, rival]), [none, none])
  expect check_sides(one_way([road, rival]), [none, Reason.collision(rival, road)])
}

test "corridors on other sides, and any number of stairs, have room" {
  expect check_sides(one_way([go(0, :north, 1), go(1, :north, 2)]), [none, none])
  expect check_sides(one_way([go(0, :north, 1), go(0, :northeast, 2)]), [none, none])
  expect check_sides(one_way([go(0, :up, 1), go(0, :up, 2)]), [none, none])
}

test "a ring is impossible only if it closes and never turns back" {
  expect is_impossible_ring(:row, [go(0, :north, 1), go(1, :east, 0)])
  expect not is_impossible_ring(:floor, [go(0, :north, 1), go(1, :east, 0)])
  expect not is_impossible_ring(:row, [go(0, :north, 1), go(1, :south, 0)])
  expect not is_impossible_ring(:row, [go(0, :north, 1), go(1, :north, 2)])
  expect not is_impossible_ring(:row, [go(0, :north, 1), go(2, :north, 0)])
  expect not is_impossible_ring(:row, [go(0, :north, 1), go(1, :up, 0)])
  expect not is_impossible_ring(:row, [])
}

test "a reason has to be about the portal, and to blame what's drawn" {
  (portal, other) = (go(0, :north, 1), go(1, :north, 0))
  ring = Reason.contradiction(:row, [portal, other])
  expect is_true_reason(ring, portal, Set.of([other]))
  expect not is_true_reason(ring, portal, Set())
    and not is_true_reason(ring, other, Set.of([other]))

  (holder, elsewhere) = (go(0, :north, 2), go(0, :east, 2))
  expect is_true_reason(:collision(portal, holder), portal, Set.of([holder]))
  expect not is_true_reason(:collision(portal, holder), portal, Set())
  expect not is_true_reason(:collision(portal, holder), other, Set.of([holder]))
  expect not is_true_reason(:collision(portal, elsewhere), portal, Set.of([elsewhere]))
  expect not is_true_reason(:collision(portal, portal), portal, Set.of([portal]))
}
