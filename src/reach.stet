// Which zones a player can get to from the start, and which they can get back from.
import graph
import ./world { World, Zone }

pub data Reach { has_way_in: List<Bool>, has_way_back: List<Bool> }

pub fn around(world: World, start: Zone) -> Reach {
  moves = world.exits.map((exit, _) => exit.ends())
  forward = graph.Graph.from_edges(world.names.size, moves) else panic("exits join known zones")

  // allow(slow-guard): the list that it checks has one item.
  Reach { has_way_in: forward.reached([start]), has_way_back: forward.reversed().reached([start]) }
}
