// Lays out an island, which is a set of zones that corridors join.
//
// Zones that north-south corridors join share a column, and zones that east-west ones join share a
// row. Such a set is a lane. Only whole lanes move, so the corridors keep their directions.
part untangling

import ./compass { Axis }
import ./groups { Groups }
import ./spacing { Gap, Pull, Spacing }
import ./world { Exit, Zone }

// A stretched diagonal is harder to read than a stretched straight corridor, so it pulls harder.
const diagonal_strength = 3

// Compacting one axis can make room on the other, but later passes gain little.
const compacting_passes = 3

pub data Spot { column: Int, row: Int }

type Lanes { groups: Groups, pulls: List<Pull>, spacing: Spacing }

// `lanes` has the columns and then the rows. An axis here is an index into it.
type Island { zone_count: Size, corridors: List<Exit>, lanes: List<Lanes> }

// Returns a spot for each zone, counting from 0. The corridors mustn't contradict or collide.
pub fn lay_out(zone_count: Size, corridors: [Exit]) -> List<Spot> {
  var island = Island(zone_count, corridors)
  island.untangle()
  island.compact()
  List.filled_by(zone_count, zone => Spot { column: island.at(0, zone), row: island.at(1, zone) })
}

fn Island.new(zone_count: Size, corridors: [Exit]) -> Island {
  lanes = [Axis.column, Axis.row].map(axis => Lanes(zone_count, corridors, axis))
  Island { zone_count, corridors, lanes }
}

fn Lanes.new(zone_count: Size, corridors: [Exit], axis: Axis) -> Lanes {
  level = corridors.filter(exit => exit.direction.along(axis) == 0)
  lanes = groups.linked(zone_count, level.map(exit => exit.ends()))
  var pulls = List<Pull>()
  for exit in corridors {
    if exit.direction.along(axis) == 0 { continue }
    onward = exit.facing_forward(axis)
    strength = if exit.direction.is_diagonal() { diagonal_strength } else { 1 }
    pulls.push(Pull {
      before: lanes.of_item[onward.from],
      after: lanes.of_item[onward.to],
      strength,
    })
  }

  var spacing =
    Spacing.pushed_apart(List.filled(lanes.members.size, 0), pulls.map(pull => pull.gap()))
  spacing.tighten(pulls)
  Lanes { groups: lanes, pulls, spacing }
}

fn Island.lane(self, axis: Size, zone: Zone) -> Size { @lanes[axis].groups.of_item[zone] }

fn Island.at(self, axis: Size, zone: Zone) -> Int {
  @lanes[axis].spacing.positions[@lane(axis, zone)]
}

fn Island.compact(edit self) {
  for _ in 0..compacting_passes {
    for axis in 0..2 { @separate(axis) }
  }
}

// Moves apart any lanes of this axis that lie on top of one another, and then makes the corridors
// as short as they can be while lanes that face each other keep their order. After this has run on
// both axes, no two zones share a spot and no straight corridor touches a third zone, and running
// it again keeps that so.
fn Island.separate(edit self, axis: Size) {
  gaps = @lanes[axis].pulls.map(pull => pull.gap()) + @facing_gaps(axis)
  edit lanes = @lanes[axis]
  lanes.spacing = Spacing.pushed_apart(lanes.spacing.positions, gaps)
  lanes.spacing.tighten(lanes.pulls)
}

// Sweeps along the axis, and returns a gap between each lane and those that it sees behind it.
fn Island.facing_gaps(self, axis: Size) -> List<Gap> {
  (lanes, across) = (@lanes[axis], 1 - axis)
  var last_seen = List<Size?>.filled(@lanes[across].spacing.extent(), none), gaps = List<Gap>()
  for lane in lanes.spacing.items_in_order() {
    places = lanes.groups.members[lane].map(zone => @at(across, zone)).sorted()
    for place in places[0]..=places[places.size - 1] {
      if last_seen[place] is some(before) { gaps.push(Gap { before, after: lane, least: 1 }) }
      last_seen[place] = lane
    }
  }

  gaps.dedup()
  gaps
}
