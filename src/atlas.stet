// All that's worked out about a world, ready to be drawn or reported.
import ./compass { Cell }
import ./layout
import ./passages { Passage }
import ./portals { Reason }
import ./reach { Reach }
import ./world { Exit, World, Zone }

pub type Atlas {
  pub readonly world: World,
  pub readonly start: Zone,
  pub readonly passages: List<Passage>,
  pub readonly reasons: List<Reason?>,  // for each passage, why it's a portal
  pub readonly cells: List<Cell>,       // for each zone
  pub readonly reach: Reach,
}

pub fn build(take world: World, start: Zone) -> Atlas {
  require start < world.names.size

  ways = passages.pair_up(world.exits)
  reasons = portals.choose(world.names.size, ways)
  var drawn = List<Exit>(), undrawn = List<Exit>()
  for index, way in ways {
    if reasons[index] is none { drawn.push(way.exit) } else { undrawn.push(way.exit) }
  }

  cells = layout.place(world.names.size, drawn, undrawn)
  Atlas { passages: ways, reasons, cells, reach: reach.around(world, start), start, world }
}
