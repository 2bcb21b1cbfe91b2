// Lemmas about chains of exits, which prove the search right.
part of reach

// Shows the prover which number of steps to try.
proof fn is_a_chain(world: World, from: Zone, to: Zone, steps: Steps) {
  require leads_within(world, from, to, steps.count)
  claim leads(world, from, to)
}

// What the search finds next can be reached too.
proof fn one_step_further(world: World, start: Zone, way: Search, near: Zone, far: Zone) {
  require way.should_find(world, start, near)
  require any exit, _ in world.exits { way.ends(exit) == (near, far) }
  claim way.should_find(world, start, far)

  if way == :outward {
    prove every steps: Steps {
      if leads_within(world, start, near, steps.count) { leads(world, start, far) }
    } by {
      add_last_exit(world, start, near, far, steps.count)
      is_a_chain(world, start, far, Steps { count: max(steps.count, 0) + 1 })
    }
  } else {
    prove every steps: Steps {
      if leads_within(world, near, start, steps.count) { leads(world, far, start) }
    } by {
      is_a_chain(world, far, start, Steps { count: max(steps.count, 0) + 1 })
    }
  }
}

proof fn add_last_exit(world: World, from: Zone, near: Zone, far: Zone, steps: Int) {
  require leads_within(world, from, near, steps)
  require any exit, _ in world.exits { exit.from == near and exit.to == far }
  claim leads_within(world, from, far, max(steps, 0) + 1)
  decreases steps

  if from != near {
    prove every exit, _ in world.exits {
      if exit.from == from and leads_within(world, exit.to, near, steps - 1) {
        leads_within(world, exit.to, far, steps)
      }
    } by {
      add_last_exit(world, exit.to, near, far, steps - 1)
    }
  }
}

// When no exit leads the search out of what it has found, it has found everything.
proof fn nothing_is_missed(world: World, start: Zone, way: Search, is_found: [Bool], zone: Zone) {
  require is_found.size == world.names.size,
    start < is_found.size,
    zone < is_found.size,
    is_found[start]
  require every exit, _ in world.exits {
    if is_found[way.ends(exit).0] { is_found[way.ends(exit).1] }
  }

  require way.should_find(world, start, zone)
  claim is_found[zone]

  (from, to) = if way == :outward { (start, zone) } else { (zone, start) }
  prove every steps: Steps {
    if leads_within(world, from, to, steps.count) { is_found[zone] }
  } by {
    no_chain_escapes(world, way, is_found, from, to, steps.count)
  }
}

proof fn no_chain_escapes(
  world: World,
  way: Search,
  is_found: [Bool],
  from: Zone,
  to: Zone,
  steps: Int,
) {
  require is_found.size == world.names.size, from < is_found.size, to < is_found.size
  require every exit, _ in world.exits {
    if is_found[way.ends(exit).0] { is_found[way.ends(exit).1] }
  }

  require leads_within(world, from, to, steps)
  claim if way == :outward {
    not is_found[from] or is_found[to]
  } else {
    not is_found[to] or is_found[from]
  }

  decreases steps

  if from != to {
    prove every exit, _ in world.exits {
      if exit.from == from and leads_within(world, exit.to, to, steps - 1) {
        if way == :outward {
          not is_found[from] or is_found[to]
        } else {
          not is_found[to] or is_found[from]
        }
      }
    } by {
      no_chain_escapes(world, way, is_found, exit.to, to, steps - 1)
    }
  }
}
