// The answer to a player who asks how to get from one zone to another.
import ./reach
import ./shortest
import ./world { Exit, World, Zone }

pub data Request { from: Zone, to: Zone, avoided: Set<Zone> = Set() }

// With no route, these are the exits to blame, in the order of their lines.
pub type Answer = route(List<Exit>) | blocked(List<Exit>) | cut_off(List<Exit>)

pub data Journey { request: Request, answer: Answer }

pub fn plan(world: World, request: Request) -> Journey {
  require request.from < world.names.size, request.to < world.names.size

  open = world.avoiding(request.avoided)
  answer: Answer = if shortest.walk(open, request.from, request.to) is some(steps) {
    :route(steps)
  } else if reach.around(world, request.from).has_way_in[request.to] {
    :blocked(blocking(world, request))
  } else {
    :cut_off(cutting_off(world, request))
  }

  Journey { request, answer }
}

// The exits that the player can get to, but mustn't take.
fn blocking(world: World, request: Request) -> List<Exit> {
  is_in_reach = reach.around(world.avoiding(request.avoided), request.from).has_way_in
  world.exits.keys().filter(exit => is_in_reach[exit.from] and request.avoided.has(exit.to))
}

// The exits by which a player could have lost the way to the goal, and then come to where they are.
fn cutting_off(world: World, request: Request) -> List<Exit> {
  leads_to_goal = reach.around(world, request.to).has_way_back
  leads_to_player = reach.around(world, request.from).has_way_back
  world.exits.keys().filter(exit => {
    leads_to_goal[exit.from] and not leads_to_goal[exit.to] and leads_to_player[exit.to]
  })
}
