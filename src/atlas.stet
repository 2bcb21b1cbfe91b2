// All that's worked out about a world, ready to be drawn or reported.
import ./compass { Cell }
import ./geometry { Reason }
import ./layout
import ./passages { Passage }
import ./portals
import ./reach { Reach }
import ./rules
import ./world { Exit, World, Zone }

pub type Atlas {
  pub readonly world: World,
  pub readonly start: Zone,
  pub readonly passages: List<Passage>,
  pub readonly reasons: List<Reason?>,  // for each passage, why it's a portal
  pub readonly cells: List<Cell>,       // for each zone
  pub readonly reach: Reach,
}
  claim rules.are_apart(@cells)
  claim rules.are_sound(@passages, @reasons, @cells)
  claim rules.have_own_sides(@passages, @reasons)
  claim rules.need_their_portals(@passages, @reasons)
  claim @start < @world.names.size and @reach.is_true_of(@world, @start)
  claim every exit: Exit {
    @passages.count(passage => passage.carries(exit)) == if @world.exits.has(exit) { 1 } else { 0 }
  }
  claim every passage in @passages {
    passage.is_two_way == @world.exits.has(passage.exit.reversed())
  }

// A passage that isn't a corridor is a stair or a portal.
pub fn Atlas.is_corridor(self, passage: Size) -> Bool {
  @reasons[passage] is none and not @passages[passage].exit.direction.is_stair()
}

pub fn build(take world: World, start: Zone) -> Atlas {
  require start < world.names.size
  claim result.start == start and identical(result.world, old world)

  ways = passages.pair_up(world.exits)
  reasons = portals.choose(world.names.size, ways)
  var drawn = List<Exit>(), undrawn = List<Exit>()
  for index, way in ways {
    if reasons[index] is none { drawn.push(way.exit) } else { undrawn.push(way.exit) }
  }

  cells = layout.place(world.names.size, drawn, undrawn)
  if not rules.check_apart(cells) { panic("two zones share a cell") }
  if not rules.check_passages(ways, reasons, cells) { panic("a passage breaks the map's rules") }
  if not rules.check_sides(ways, reasons) { panic("two corridors use one side of a zone") }

  Atlas { passages: ways, reasons, cells, reach: reach.around(world, start), start, world }
}
