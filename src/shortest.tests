import ./samples { Row, world_from, world_of }

fn lines_of(world: World, steps: [Exit]) -> List<Int> { steps.map(step => world.line_of(step)) }

fn walked_lines(world: World, from: Zone, to: Zone) -> List<Int>? {
  walk(world, from, to).map(steps => lines_of(world, steps))
}

// Tries every walk that visits no zone twice, from the shortest to the longest.
fn slowly_walked_lines(world: World, from: Zone, to: Zone) -> List<Int>? {
  var walks: List<List<Exit>> = [[]]
  while not walks.is_empty() {
    var arrived = List<List<Int>>(), longer = List<List<Exit>>()
    for steps in walks {
      here = steps.last()?.to else from
      if here == to { arrived.push(lines_of(world, steps)) }
      for exit, _ in world.exits {
        is_new = exit.to != from and steps.all(step => step.to != exit.to)
        if exit.from == here and is_new { longer.push(steps + [exit]) }
      }
    }

    if not arrived.is_empty() { return arrived.sorted()[0] }
    walks = longer
  }

  none
}

test "an exit is taken only the way that the table gives it" {
  world = world_of("A n B; B e C; C sw A; C d Pit")
  expect walked_lines(world, 1, 0) == [3, 4]
  expect walked_lines(world, 3, 0) is none
  expect walked_lines(world, 3, 3) == []
}

test "a tie is settled at the first step that differs, and not by later lines" {
  expect walked_lines(world_of("A,,; Z,,; C n Z; A n B; A e C; B e Z"), 0, 1) == [5, 7]
  expect walked_lines(world_of("A n B; B u Z; B e Z; A n B"), 0, 2) == [2, 3]
}

test "a walk matches a slow search" (rows: List<Row>) {
  world = world_from(rows)
  for from in 0..world.names.size {
    for to in 0..world.names.size {
      expect walked_lines(world, from, to) == slowly_walked_lines(world, from, to)
    }
  }
}
