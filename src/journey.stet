// The answer to a player who asks how to get from one zone to another.
import ./reach
import ./shortest
import ./world { Exit, World, Zone }

pub data Request { from: Zone, to: Zone, avoided: Set<Zone> = Set() }

// With no route, these are the exits to blame, in the order of their lines.
pub type Answer = route(List<Exit>) | blocked(List<Exit>) | cut_off(List<Exit>)

pub data Journey { request: Request, answer: Answer }

// Whether a player can take these steps to the goal, without entering an avoided zone.
spec fn is_allowed(world: World, request: Request, steps: [Exit]) -> Bool {
  shortest.is_walk(world, request.from, request.to, steps)
    and every step in steps { not request.avoided.has(step.to) }
}

spec fn cuts_off(world: World, request: Request, exit: Exit) -> Bool {
  world.exits.has(exit)
    and reach.leads(world, exit.from, request.to)
    and not reach.leads(world, exit.to, request.to)
    and reach.leads(world, exit.to, request.from)
}

pub fn plan(world: World, request: Request) -> Journey {
  require request.from < world.names.size, request.to < world.names.size
  claim result.request == request
  claim if result.answer is :route(steps) { is_allowed(world, request, steps) }

  // If there's any way at all, the player gets a route, and it's no longer than that way.
  claim every other: List<Exit> {
    if is_allowed(world, request, other) {
      result.answer is :route(steps) and steps.size <= other.size
    }
  }

  claim every other: List<Exit> {
    if result.answer is :route(steps)
        and is_allowed(world, request, other)
        and other.size == steps.size {
      shortest.wins_tie(world, steps, other)
    }
  }

  claim if result.answer is :blocked(exits) {
    reach.leads(world, request.from, request.to) and every exit: Exit {
      exits.has(exit)
        == (world.exits.has(exit)
          and request.avoided.has(exit.to)
          and reach.leads(world.avoiding(request.avoided), request.from, exit.from))
    }
  }

  claim if result.answer is :cut_off(exits) {
    not reach.leads(world, request.from, request.to)
      and every exit: Exit { exits.has(exit) == cuts_off(world, request, exit) }
  }

  open = world.avoiding(request.avoided)
  answer: Answer = if shortest.walk(open, request.from, request.to) is some(steps) {
    :route(steps)
  } else if reach.around(world, request.from).has_way_in[request.to] {
    :blocked(blocking(world, request))
  } else {
    :cut_off(cutting_off(world, request))
  }

  Journey { request, answer }
}

// The exits that the player can get to, but mustn't take.
fn blocking(world: World, request: Request) -> List<Exit> {
  is_in_reach = reach.around(world.avoiding(request.avoided), request.from).has_way_in
  world.exits.keys().filter(exit => is_in_reach[exit.from] and request.avoided.has(exit.to))
}

// The exits by which a player could have lost the way to the goal, and then come to where they are.
fn cutting_off(world: World, request: Request) -> List<Exit> {
  leads_to_goal = reach.around(world, request.to).has_way_back
  leads_to_player = reach.around(world, request.from).has_way_back
  world.exits.keys().filter(exit => {
    leads_to_goal[exit.from] and not leads_to_goal[exit.to] and leads_to_player[exit.to]
  })
}
