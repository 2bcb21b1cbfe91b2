// A lane is a set of zones that exits keep level along an axis. Zones that north-south corridors
// join share a column, those that east-west ones join share a row, and those that any corridors
// join share a floor.
import graph
import ./compass { Axis }
import ./groups { Groups }
import ./spacing { Gap, Spacing }
import ./world { Exit }

// A stretched diagonal is harder to read than a stretched straight corridor, so it pulls harder.
const diagonal_strength = 3

// Each exit that moves along the axis is a pull, from one lane to another that has to be beyond it.
pub data Lanes { groups: Groups, pulls: List<Gap> }

pub fn Lanes.new(zone_count: Size, exits: [Exit], axis: Axis) -> Lanes {
  level = exits.filter(exit => exit.direction.binds(axis) and exit.direction.along(axis) == 0)
  lanes = groups.linked(zone_count, level.map(exit => exit.ends()))
  var pulls = List<Gap>()
  for exit in exits {
    if exit.direction.along(axis) == 0 { continue }
    onward = exit.facing_forward(axis)
    strength = if exit.direction.is_diagonal() { diagonal_strength } else { 1 }
    pulls.push(Gap {
      before: lanes.of_item[onward.from],
      after: lanes.of_item[onward.to],
      least: 1,
      strength,
    })
  }

  Lanes { groups: lanes, pulls }
}

pub fn Lanes.count(self) -> Size { @groups.members.size }

// Whether the pulls form no ring, which would be a contradiction.
pub fn Lanes.can_be_ordered(self) -> Bool {
  links = @pulls.map(pull => pull.ends())
  network = graph.Graph.from_edges(@count(), links) else panic("pulls join known lanes")
  _ = network.reverse_toposort() catch _ { return false }
  true
}

// First positions for lanes that can be ordered.
pub fn Lanes.pushed_apart(self) -> Spacing {
  Spacing.pushed_apart(List.filled(@count(), 0), @pulls)
}
