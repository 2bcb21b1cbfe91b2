// Finds the walk from one zone to another that takes the fewest exits.
import ./world { Exit, World, Zone }

// Whether each step is one of the table's exits, and starts where the player then is.
pub spec fn is_walk(world: World, from: Zone, to: Zone, steps: [Exit]) -> Bool {
  zone_after(from, steps, steps.size) == to and every at in 0..steps.size {
    world.exits.has(steps[at]) and steps[at].from == zone_after(from, steps, at)
  }
}

spec fn zone_after(from: Zone, steps: [Exit], count: Int) -> Zone {
  if 0 < count <= steps.size { steps[count - 1].to } else { from }
}

// Whether these steps have the earlier line at the first place where the other walk differs.
pub spec fn wins_tie(world: World, steps: [Exit], other: [Exit]) -> Bool {
  every at in 0..min(steps.size, other.size) {
    if steps[..at] == other[..at] { is_no_later(world, steps[at], other[at]) }
  }
}

spec fn is_no_later(world: World, exit: Exit, other: Exit) -> Bool {
  world.exits.get(exit) is some(line)
    and world.exits.get(other) is some(other_line)
    and line <= other_line
}

pub fn walk(world: World, from: Zone, to: Zone) -> List<Exit>? {
  require from < world.names.size, to < world.names.size
  claim if result is some(steps) { is_walk(world, from, to, steps) }
  claim every other: List<Exit> {
    if is_walk(world, from, to, other) { result is some(steps) and steps.size <= other.size }
  }

  claim every other: List<Exit> {
    if result is some(steps) and is_walk(world, from, to, other) and other.size == steps.size {
      wins_tie(world, steps, other)
    }
  }

  distances = distances_to(world, to)
  prove every other: List<Exit> {
    if is_walk(world, from, to, other) { distances[from] is some(least) and least <= other.size }
  } by {
    no_walk_is_shorter(world, from, to, distances, other, 0)
  }

  var left = try distances[from], here = from, steps = List<Exit>()
  leaving = exits_by_zone(world, :from)
  while left > 0 {
    invariant here < world.names.size and distances[here] == left
    invariant distances[from] is some(whole) and whole == steps.size + left
    invariant is_walk(world, from, here, steps)
    invariant every at in 0..steps.size {
      is_best_step(world, distances, steps[at], left + steps.size - at - 1)
    }

    left -= 1
    closer = leaving[here].filter(exit => distances[exit.to] == left)
    step = closer.min_by(exit => world.line_of(exit)) else panic("a distance comes from an exit")
    steps.push(step)
    here = step.to
  }

  prove every other: List<Exit> {
    if is_walk(world, from, to, other) and other.size == steps.size {
      wins_tie(world, steps, other)
    }
  } by {
    prove every at in 0..steps.size {
      if steps[..at] == other[..at] { is_no_later(world, steps[at], other[at]) }
    } by {
      no_walk_is_shorter(world, from, to, distances, other, at + 1)
      prove steps[at].from == other[at].from
    }
  }

  steps
}

// No other exit from the step's zone gets as close to the goal by an earlier line.
spec fn is_best_step(world: World, distances: [Size?], step: Exit, left: Int) -> Bool {
  every exit, _ in world.exits {
    if exit.from == step.from and distances.get(exit.to) is some(some(after)) and after <= left {
      is_no_later(world, step, exit)
    }
  }
}

// Only the goal is no steps away, and no exit brings a player more than one step closer.
spec fn has_no_shortcut(world: World, goal: Zone, distances: [Size?]) -> Bool {
  distances.size == world.names.size
    and (every zone, distance in distances { (distance == 0) == (zone == goal) })
    and every exit, _ in world.exits { is_settled(exit, distances) }
}

spec fn is_settled(exit: Exit, distances: [Size?]) -> Bool {
  exit.from < distances.size
    and exit.to < distances.size
    and if distances[exit.to] is some(after) {
      distances[exit.from] is some(before) and before <= after + 1
    } else {
      true
    }
}

// For each zone, the fewest exits that lead from it to the goal, if any do.
fn distances_to(world: World, goal: Zone) -> List<Size?> {
  require goal < world.names.size
  claim has_no_shortcut(world, goal, result)

  arriving = exits_by_zone(world, :to)
  var distances = List<Size?>.filled(world.names.size, none)
  var ring: List<Zone> = [goal]
  var radius: Size = 0
  distances[goal] = 0
  while not ring.is_empty() {
    invariant distances.size == world.names.size
    invariant every zone, distance in distances { (distance == 0) == (zone == goal) }
    invariant every distance in distances {
      if distance is some(steps) { steps <= radius }
    }

    invariant every zone in ring { zone < distances.size and distances[zone] == radius }
    invariant every exit, _ in world.exits { ring.has(exit.to) or is_settled(exit, distances) }

    ring = next_ring(arriving, ring, radius, edit distances)
    radius += 1
  }

  distances
}

// Gives a distance to each zone that has none yet, but has an exit into the ring. Returns those
// zones.
fn next_ring(
  arriving: [List<Exit>],
  ring: [Zone],
  radius: Size,
  edit distances: List<Size?>,
) -> List<Zone> {
  claim distances.size == (old distances).size
  claim every zone in result { zone < distances.size and (old distances)[zone] is none }
  claim every zone in 0..distances.size {
    if result.has(zone) {
      distances[zone] is some(steps) and steps == radius + 1
    } else {
      distances[zone] == (old distances)[zone]
    }
  }

  claim every zone in ring {
    zone < arriving.size and every exit in arriving[zone] {
      exit.from < distances.size and distances[exit.from] is not none
    }
  }

  var found = List<Zone>()
  for zone in ring {
    for exit in arriving[zone] {
      if distances[exit.from] is not none { continue }
      distances[exit.from] = radius + 1
      found.push(exit.from)
    }
  }

  found
}

type End = from | to

fn End.of(self, exit: Exit) -> Zone {
  if self == :from { exit.from } else { exit.to }
}

fn exits_by_zone(world: World, end: End) -> List<List<Exit>> {
  claim result.size == world.names.size
  claim every exit, _ in world.exits { result[end.of(exit)].has(exit) }
  claim every zone in 0..result.size {
    every exit in result[zone] { world.exits.has(exit) and end.of(exit) == zone }
  }

  var found = List.filled_by(world.names.size, _ => List<Exit>())
  for exit, _ in world.exits { found[end.of(exit)].push(exit) }
  found
}

// Wherever a walk has got to, its remaining steps are at least that zone's distance.
proof fn no_walk_is_shorter(
  world: World,
  from: Zone,
  to: Zone,
  distances: [Size?],
  steps: [Exit],
  taken: Int,
) {
  require from < world.names.size, to < world.names.size, 0 <= taken <= steps.size
  require has_no_shortcut(world, to, distances), is_walk(world, from, to, steps)
  claim distances[zone_after(from, steps, taken)] is some(least) and least <= steps.size - taken
  decreases steps.size - taken

  if taken < steps.size {
    no_walk_is_shorter(world, from, to, distances, steps, taken + 1)
  }
}
