// A journey, as one line to paste into the game's chat. It needs no atlas, which can be slow to lay
// out.
import ./journey { Journey }
import ./reach
import ./report
import ./shortest
import ./world { Exit, World, Zone }

pub fn line(world: World, start: Zone, trip: Journey) -> Text {
  (from, to) = (world.names[trip.request.from], world.names[trip.request.to])
  :route(steps) = trip.answer else return "There is no route from {from} to {to}."
  if steps.is_empty() { return "You are already at {to}." }

  route = "From {from}, go {report.walk_words(world, parts(world, steps))}."
  step = point_of_no_return(world, start, steps) else return route
  "{route} There is no way back to {world.names[start]} from {world.names[step.to]}."
}

// The runs of steps that the line tells together, each by its direction, its count and its last
// zone.
fn parts(world: World, steps: [Exit]) -> List<[Exit]> {
  claim result.flat_map(part => part) == steps
  claim every part in result {
    part.size > 0 and every step in part { step.direction == part[0].direction }
  }

  claim every part in result { leaves_no_choice(world, part) }

  forks = world.forks()
  var found = List<[Exit]>(), first = 0
  for at, step in steps {
    invariant first <= at and found.flat_map(part => part) == steps[..first]

    goes_on = steps.get(at + 1)?.direction == step.direction
    if goes_on and not forks.has(step.way_out()) { continue }
    proof only_the_last_step_forks(world, steps[first..at + 1])
    found.push(steps[first..at + 1])
    first = at + 1
  }

  found
}

// Whether a player who is told just a part's direction, count and last zone has to take its steps.
spec fn leaves_no_choice(world: World, part: [Exit]) -> Bool {
  every taken: List<Exit>, from: Zone, to: Zone {
    if shortest.is_walk(world, from, to, part)
        and shortest.is_walk(world, from, to, taken)
        and taken.size == part.size
        and every step in taken { step.direction == part[0].direction } {
      taken == part
    }
  }
}

proof fn only_the_last_step_forks(world: World, part: [Exit]) {
  require part.size > 0, every step in part { step.direction == part[0].direction }
  require every at in 0..part.size - 1 {
    if world.exits.has(part[at]) { world.is_only_exit(part[at]) }
  }

  claim leaves_no_choice(world, part)

  prove every taken: List<Exit>, from: Zone, to: Zone {
    if shortest.is_walk(world, from, to, part)
        and shortest.is_walk(world, from, to, taken)
        and taken.size == part.size
        and every step in taken { step.direction == part[0].direction } {
      taken == part
    }
  } by {
    stays_in_step(world, from, to, part, taken, part.size)
  }
}

proof fn stays_in_step(
  world: World,
  from: Zone,
  to: Zone,
  part: [Exit],
  taken: [Exit],
  count: Int,
) {
  require 0 <= count <= part.size, taken.size == part.size
  require shortest.is_walk(world, from, to, part), shortest.is_walk(world, from, to, taken)
  require every at in 0..part.size { taken[at].direction == part[at].direction }
  require every at in 0..part.size - 1 { world.is_only_exit(part[at]) }
  claim every at in 0..count { taken[at] == part[at] }

  if count > 0 { stays_in_step(world, from, to, part, taken, count - 1) }
}

// A route has at most one, since no zone beyond it has a way back either.
fn point_of_no_return(world: World, start: Zone, steps: [Exit]) -> Exit? {
  require start < world.names.size
  claim if result is some(step) {
    steps.has(step)
      and reach.leads(world, step.from, start)
      and not reach.leads(world, step.to, start)
  }

  // Nobody who has a way back is stranded without a warning.
  claim every from: Zone, to: Zone {
    if result is none
        and shortest.is_walk(world, from, to, steps)
        and reach.leads(world, from, start) {
      reach.leads(world, to, start)
    }
  }

  around_start = reach.around(world, start)
  steps.first_where(step => around_start.is_point_of_no_return(step))
}
