// All that's worked out about a world, ready to be drawn or reported.
import ./passages { Passage }
import ./reach { Reach }
import ./world { World, Zone }

pub type Atlas {
  pub readonly world: World,
  pub readonly start: Zone,
  pub readonly passages: List<Passage>,
  pub readonly reach: Reach,
}

pub fn build(take world: World, start: Zone) -> Atlas {
  require start < world.names.size

  Atlas { passages: passages.pair_up(world.exits), reach: reach.around(world, start), start, world }
}
