// All that's worked out about a world, ready to be drawn or reported.
import ./passages { Passage }
import ./portals { Reason }
import ./reach { Reach }
import ./world { World, Zone }

pub type Atlas {
  pub readonly world: World,
  pub readonly start: Zone,
  pub readonly passages: List<Passage>,
  pub readonly reasons: List<Reason?>,  // for each passage, why it's a portal
  pub readonly reach: Reach,
}

pub fn build(take world: World, start: Zone) -> Atlas {
  require start < world.names.size

  ways = passages.pair_up(world.exits)
  reasons = portals.choose(world.names.size, ways)
  Atlas { passages: ways, reasons, reach: reach.around(world, start), start, world }
}
