// Finds the walk from one zone to another that takes the fewest exits.
import ./world { Exit, World, Zone }

// Of equally short walks, returns the one with the earlier line where they first differ.
pub fn walk(world: World, from: Zone, to: Zone) -> List<Exit>? {
  require from < world.names.size, to < world.names.size

  distances = distances_to(world, to)
  var left = try distances[from], here = from, steps = List<Exit>()
  leaving = exits_by_zone(world, :from)
  while left > 0 {
    left -= 1
    closer = leaving[here].filter(exit => distances[exit.to] == left)
    step = closer.min_by(exit => world.line_of(exit)) else panic("a distance comes from an exit")
    steps.push(step)
    here = step.to
  }

  steps
}

// For each zone, the fewest exits that lead from it to the goal, if any do.
fn distances_to(world: World, goal: Zone) -> List<Int?> {
  require goal < world.names.size

  arriving = exits_by_zone(world, :to)
  var distances = List<Int?>.filled(world.names.size, none), ring: List<Zone> = [goal], radius = 0
  distances[goal] = 0
  while not ring.is_empty() {
    var next_ring = List<Zone>()
    for exit in ring.flat_map(zone => arriving[zone]) {
      if distances[exit.from] is not none { continue }
      distances[exit.from] = radius + 1
      next_ring.push(exit.from)
    }

    ring = next_ring
    radius += 1
  }

  distances
}

type End = from | to

fn End.of(self, exit: Exit) -> Zone {
  if self == :from { exit.from } else { exit.to }
}

fn exits_by_zone(world: World, end: End) -> List<List<Exit>> {
  var found = List.filled_by(world.names.size, _ => List<Exit>())
  for exit, _ in world.exits { found[end.of(exit)].push(exit) }
  found
}
