// Positions along one axis, for items that have to keep a least distance from one another.
part tightening

import graph
import ./effort { Effort }

// `after` has to be at least `least` beyond `before`. A gap with some strength pulls them together.
pub data Gap { before: Size, after: Size, least: Size, strength: Size = 0 }

pub fn Gap.ends(self) -> (Int, Int) { (@before, @after) }

// The positions always satisfy all of the gaps.
pub type Spacing {
  pub readonly positions: List<Int>,
  pub readonly gaps: List<Gap> = [],
  pub readonly pushes: Int = 0,  // how many moves `add` has tried, as a measure of its work
  leaving: List<List<Size>>,     // for each item, the gaps in which it's `before`
  pushed_by: List<Size>,         // for each item, the gap that last moved it
  loads: List<Int> = [],         // for each gap, how hard its items press on it
}

// The gaps that rule out a new one. They lead from its `after` to its `before`.
pub data Blocked { chain: List<Size> }

pub fn Spacing.new(take positions: List<Int>) -> Spacing {
  count = positions.size
  Spacing {
    positions,
    leaving: List.filled_by(count, _ => List<Size>()),
    pushed_by: List.filled(count, 0),
  }
}

// Starts from these positions, and pushes items forward until the gaps fit. The gaps mustn't form
// a ring. Afterward the lowest position is 0.
pub fn Spacing.pushed_apart(take positions: List<Int>, gaps: [Gap]) -> Spacing {
  var spacing = Spacing(positions)
  for gap in gaps { spacing.record(gap) }

  links = gaps.map(gap => gap.ends())
  network =
    graph.Graph.from_edges(spacing.positions.size, links) else panic("gaps join known items")
  last_first = network.reverse_toposort() catch _ { panic("the gaps form no ring") }
  for item in reverse last_first {
    for index in spacing.leaving[item] {
      Gap { before, after, least, strength: _ } = gaps[index]
      spacing.positions[after] = max(spacing.positions[after], spacing.positions[before] + least)
    }
  }

  spacing.start_at_zero()
  spacing
}

fn Spacing.start_at_zero(edit self) {
  lowest = @positions.min() else return
  for edit position in @positions { position -= lowest }
}

// How much further apart the gap's items are than they have to be.
pub fn Spacing.slack(self, gap: Gap) -> Int {
  @positions[gap.after] - @positions[gap.before] - gap.least
}

fn Spacing.record(edit self, gap: Gap) {
  @leaving[gap.before].push(@gaps.size)
  @gaps.push(gap)
  @loads.push(gap.strength)
}

// Adds a gap, and pushes items forward as far as it takes. If no positions could satisfy it along
// with the others, this fails and changes nothing.
pub fn Spacing.add(edit self, gap: Gap) {
  @record(gap)

  // Pushing breadth first finds a short chain, which is easier for a person to follow.
  var moved = List<(Size, Int)>(), due = Deque<Size>()
  due.push_back(@gaps.size - 1)
  while due.pop_front() is some(index) {
    Gap { before, after, least, strength: _ } = @gaps[index]
    needed = @positions[before] + least
    if @positions[after] >= needed { continue }
    if after == gap.before {
      chain = @chain_ending_in(index)
      for (item, position) in reverse moved { @positions[item] = position }
      @keep_first(@gaps.size - 1)
      fail Blocked { chain }
    }

    @pushes += 1
    moved.push((after, @positions[after]))
    @positions[after] = needed
    @pushed_by[after] = index
    for next in @leaving[after] { due.push_back(next) }
  }
}

// Follows the pushes back to the newest gap, which is left out.
fn Spacing.chain_ending_in(self, last: Size) -> List<Size> {
  var chain = List<Size>(), index = last
  while index != @gaps.size - 1 {
    chain.push(index)
    index = @pushed_by[@gaps[index].before]
  }

  chain.reversed()
}

// Removes all but the first `count` gaps. Nothing moves.
pub fn Spacing.keep_first(edit self, count: Size) {
  while @gaps.size > count {
    gap = @gaps.pop() else panic("there are more than count")
    _ = @leaving[gap.before].pop()
    _ = @loads.pop()
  }
}
