// Which zones a player can get to from the start, and which they can get back from.
part chains

import ./world { Exit, World, Zone }

pub data Reach { has_way_in: List<Bool>, has_way_back: List<Bool> }

pub fn Reach.is_point_of_no_return(self, step: Exit) -> Bool {
  @has_way_back[step.from] and not @has_way_back[step.to]
}

spec data Steps { count: Int }

// Whether some chain of the table's exits, however long, leads from one zone to the other.
pub spec fn leads(world: World, from: Zone, to: Zone) -> Bool {
  any steps: Steps { leads_within(world, from, to, steps.count) }
}

spec fn leads_within(world: World, from: Zone, to: Zone, steps: Int) -> Bool {
  decreases steps

  from == to
    or (steps > 0 and any exit, _ in world.exits {
      exit.from == from and leads_within(world, exit.to, to, steps - 1)
    })
}

pub spec fn Reach.is_true_of(self, world: World, start: Zone) -> Bool {
  @has_way_in.size == world.names.size
    and @has_way_back.size == world.names.size
    and every zone in 0..world.names.size {
      @has_way_in[zone] == leads(world, start, zone)
        and @has_way_back[zone] == leads(world, zone, start)
    }
}

pub fn around(world: World, start: Zone) -> Reach {
  require start < world.names.size
  claim result.is_true_of(world, start)

  Reach {
    has_way_in: search(world, start, :outward),
    has_way_back: search(world, start, :homeward),
  }
}

// A homeward search follows each exit from its far end.
type Search = outward | homeward

fn Search.ends(self, exit: Exit) -> (Zone, Zone) {
  if self == :outward { (exit.from, exit.to) } else { (exit.to, exit.from) }
}

spec fn Search.should_find(self, world: World, start: Zone, zone: Zone) -> Bool {
  if self == :outward { leads(world, start, zone) } else { leads(world, zone, start) }
}

// This doesn't use `graph.Graph.reached`, whose claims don't say which nodes it finds.
fn search(world: World, start: Zone, way: Search) -> List<Bool> {
  require start < world.names.size
  claim result.size == world.names.size
  claim every zone in 0..result.size { result[zone] == way.should_find(world, start, zone) }

  onward = neighbors(world, way)
  var is_found = List.filled(world.names.size, false), due: List<Zone> = [start]
  is_found[start] = true
  while due.pop() is some(zone) {
    invariant every near in due { near < is_found.size and is_found[near] }
    invariant every near in 0..is_found.size {
      if is_found[near] { way.should_find(world, start, near) }
    }

    invariant every near in 0..is_found.size {
      if is_found[near] and not due.has(near) {
        every far in onward[near] { is_found[far] }
      }
    }

    for at, next in onward[zone] {
      invariant every near in due { near < is_found.size and is_found[near] }
      invariant every near in 0..is_found.size {
        if is_found[near] { way.should_find(world, start, near) }
      }

      invariant every near in 0..is_found.size {
        if is_found[near] and not due.has(near) and near != zone {
          every far in onward[near] { is_found[far] }
        }
      }

      invariant every far in onward[zone][..at] { is_found[far] }

      if is_found[next] { continue }
      proof one_step_further(world, start, way, zone, next)
      is_found[next] = true
      due.push(next)
    }
  }

  // Nothing is due, so no exit leads the search out of what it has found.
  prove every zone in 0..is_found.size {
    if way.should_find(world, start, zone) { is_found[zone] }
  } by {
    nothing_is_missed(world, start, way, is_found, zone)
  }

  is_found
}

// For each zone, those that the search can go on to.
fn neighbors(world: World, way: Search) -> List<List<Zone>> {
  claim result.size == world.names.size
  claim every exit, _ in world.exits { result[way.ends(exit).0].has(way.ends(exit).1) }
  claim every near in 0..result.size {
    every far in result[near] {
      any exit, _ in world.exits { way.ends(exit) == (near, far) }
    }
  }

  var onward = List.filled_by(world.names.size, _ => List<Zone>())
  for exit, _ in world.exits {
    (near, far) = way.ends(exit)
    onward[near].push(far)
  }

  onward
}
