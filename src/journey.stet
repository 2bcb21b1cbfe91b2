// The answer to a player who asks how to get from one zone to another.
import ./shortest
import ./world { Exit, World, Zone }

pub data Request { from: Zone, to: Zone }

pub type Answer = route(List<Exit>) | no_route

pub data Journey { request: Request, answer: Answer }

pub fn plan(world: World, request: Request) -> Journey {
  require request.from < world.names.size, request.to < world.names.size

  steps = shortest.walk(world, request.from, request.to)
    else return Journey { request, answer: :no_route }
  Journey { request, answer: :route(steps) }
}
