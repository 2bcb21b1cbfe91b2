// Gives each zone a cell. Islands get floors from their stairs, and are packed side by side.
import graph
import ./compass { Cell }
import ./effort { Effort }
import ./groups { Groups }
import ./island { Spot }
import ./lanes { Lanes }
import ./shelves
import ./spacing { Gap }
import ./world { Exit }

// `drawn` has the corridors and stairs, which mustn't contradict or collide.
pub fn place(
  zone_count: Size,
  drawn: [Exit],
  portals: [Exit],
  effort: Effort = Effort(),
) -> List<Cell> {
  corridors = drawn.filter(exit => not exit.direction.is_stair())
  islands = Lanes(zone_count, drawn, :floor)
  var for_floors = effort, for_islands = effort
  floors = island_floors(islands, portals, edit for_floors)
  plans = island_plans(islands.groups, corridors, edit for_islands)

  var cells = List.filled(zone_count, Cell { column: 0, row: 0, floor: 0 })
  for floor, sharing in List
      .filled_by(plans.size, index => index)
      .group_by(index => floors[index]) {
    largest_first = sharing.sorted_by(index => -plans[index].size)
    packing = shelves.pack(largest_first.map(index => extent_of(plans[index])), 1)
    for turn, index in largest_first {
      corner = packing.corners[turn]
      for member, spot in plans[index] {
        cells[islands.groups.members[index][member]] = Cell {
          column: corner.left + spot.column,
          row: corner.top + spot.row,
          floor,
        }
      }
    }
  }

  cells
}

// Returns each island's spots, in the order of its members.
fn island_plans(islands: Groups, corridors: [Exit], edit effort: Effort) -> List<List<Spot>> {
  var as_member = List<Size>.filled(islands.of_item.size, 0)
  for members in islands.members {
    for member, zone in members { as_member[zone] = member }
  }

  var inside = List.filled_by(islands.members.size, _ => List<Exit>())
  for exit in corridors {
    inside[islands.of_item[exit.from]].push(Exit {
      ..exit,
      from: as_member[exit.from],
      to: as_member[exit.to],
    })
  }

  // Small islands go first, since they have effort to spare for the large ones.
  var plans = List.filled_by(inside.size, _ => List<Spot>())
  var zones_left = as_member.size
  sizes = islands.members.map(members => members.size)
  for index in List.filled_by(sizes.size, index => index).sorted_by(index => sizes[index]) {
    size = sizes[index]
    var share = effort.split_off(size, zones_left)
    plans[index] = island.lay_out(size, inside[index], edit share)
    effort.take_back(share)
    zones_left -= size
  }

  plans
}

fn extent_of(spots: [Spot]) -> shelves.Extent {
  var width = 0, height = 0
  for spot in spots {
    (width, height) = (max(width, spot.column + 1), max(height, spot.row + 1))
  }

  shelves.Extent { width, height }
}

// In each part of the world that exits join, the first zone is on floor 0.
fn island_floors(islands: Lanes, portals: [Exit], edit effort: Effort) -> List<Int> {
  var heights = islands.pushed_apart()
  var joined = graph.UnionFind.new()
  for stair in islands.pulls { _ = joined.union(stair.before, stair.after) }

  // A portal that's the only link between two parts is a corridor that collided, so it keeps its
  // ends on one floor.
  for portal in portals {
    (from, to) = (islands.groups.of_item[portal.from], islands.groups.of_item[portal.to])
    if not joined.union(from, to) { continue }
    for (before, after) in [(from, to), (to, from)] {
      heights.add(Gap { before, after, least: 0 }) catch _ {
        panic("nothing else joins these parts")
      }
    }
  }

  heights.tighten(edit effort)
  parts = groups.linked(islands.count(), heights.gaps.map(gap => gap.ends()))
  List.filled_by(islands.count(), index => {
    first = parts.members[parts.of_item[index]][0]
    heights.positions[index] - heights.positions[first]
  })
}
