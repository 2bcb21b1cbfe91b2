// Positions along one axis, for items that have to keep a least distance from one another.
import graph
import ./groups

// `after` has to be at least `least` beyond `before`.
pub data Gap { before: Size, after: Size, least: Size }

// A wish for `after` to be close to `before`. Some gap has to keep it from passing `before`.
pub data Pull { before: Size, after: Size, strength: Size }

// The gap that keeps a pull's ends in different places.
pub fn Pull.gap(self) -> Gap { Gap { before: @before, after: @after, least: 1 } }

// The positions always satisfy all of the gaps.
pub type Spacing {
  pub readonly positions: List<Int>,
  pub readonly gaps: List<Gap> = [],
  pub readonly pushes: Int = 0,  // how many moves `add` has tried, as a measure of its work
  leaving: List<List<Size>>,     // for each item, the gaps in which it's `before`
  pushed_by: List<Size>,         // for each item, the gap that last moved it
}

// The gaps that rule out a new one. They lead from its `after` to its `before`.
pub data Blocked { chain: List<Size> }

pub fn Spacing.new(take positions: List<Int>) -> Spacing {
  count = positions.size
  Spacing {
    positions,
    leaving: List.filled_by(count, _ => List<Size>()),
    pushed_by: List.filled(count, 0),
  }
}

// Starts from these positions, and pushes items forward until the gaps fit. The gaps mustn't form
// a ring. Afterward the lowest position is 0.
pub fn Spacing.pushed_apart(take positions: List<Int>, gaps: [Gap]) -> Spacing {
  var spacing = Spacing(positions)
  for gap in gaps { spacing.record(gap) }

  links = gaps.map(gap => (Int(gap.before), Int(gap.after)))
  network =
    graph.Graph.from_edges(spacing.positions.size, links) else panic("gaps join known items")
  last_first = network.reverse_toposort() catch _ { panic("the gaps form no ring") }
  for item in reverse last_first {
    for index in spacing.leaving[item] {
      Gap { before, after, least } = gaps[index]
      spacing.positions[after] = max(spacing.positions[after], spacing.positions[before] + least)
    }
  }

  spacing.start_at_zero()
  spacing
}

fn Spacing.start_at_zero(edit self) {
  lowest = @positions.min() else return
  for edit position in @positions { position -= lowest }
}

// How many places there are from 0 to the last item.
pub fn Spacing.extent(self) -> Int { (@positions.max() else -1) + 1 }

fn Spacing.record(edit self, gap: Gap) {
  @leaving[gap.before].push(@gaps.size)
  @gaps.push(gap)
}

// Adds a gap, and pushes items forward as far as it takes. If no positions could satisfy it along
// with the others, this fails and changes nothing.
pub fn Spacing.add(edit self, gap: Gap) {
  @record(gap)

  // Pushing breadth first finds a short chain, which is easier for a person to follow.
  var moved = List<(Size, Int)>(), due = Deque<Size>()
  due.push_back(@gaps.size - 1)
  while due.pop_front() is some(index) {
    Gap { before, after, least } = @gaps[index]
    needed = @positions[before] + least
    if @positions[after] >= needed { continue }
    if after == gap.before {
      chain = @chain_ending_in(index)
      for (item, position) in reverse moved { @positions[item] = position }
      @keep_first(@gaps.size - 1)
      fail Blocked { chain }
    }

    @pushes += 1
    moved.push((after, @positions[after]))
    @positions[after] = needed
    @pushed_by[after] = index
    for next in @leaving[after] { due.push_back(next) }
  }
}

// Follows the pushes back to the newest gap, which is left out.
fn Spacing.chain_ending_in(self, last: Size) -> List<Size> {
  var chain = List<Size>(), index = last
  while index != @gaps.size - 1 {
    chain.push(index)
    index = @pushed_by[@gaps[index].before]
  }

  chain.reversed()
}

// Removes all but the first `count` gaps. Nothing moves.
pub fn Spacing.keep_first(edit self, count: Size) {
  while @gaps.size > count {
    gap = @gaps.pop() else panic("there are more than count")
    _ = @leaving[gap.before].pop()
  }
}

// Moves items until the strain, which is the sum of each pull's length times its strength, is the
// least that the gaps allow. Afterward the lowest position is 0.
//
// Only distances matter, so it's enough to move items forward. When no set of them gains by a step
// forward, no positions are better.
pub fn Spacing.tighten(edit self, pulls: [Pull]) {
  var gains = List.filled(@positions.size, 0)
  for pull in pulls {
    gains[pull.before] += pull.strength
    gains[pull.after] -= pull.strength
  }

  loop {
    blocks = @blocks_to_advance(gains)
    if blocks.is_empty() { break }
    for block in blocks { @advance(block) }
  }

  @start_at_zero()
}

fn Spacing.slack(self, gap: Gap) -> Int {
  @positions[gap.after] - @positions[gap.before] - gap.least
}

// Finds the set of items that gains most by a step forward, given that each takes along those that
// it presses on. That's a minimum cut. The set comes split into blocks that can move separately.
fn Spacing.blocks_to_advance(self, gains: [Int]) -> List<List<Int>> {
  (source, sink) = (gains.size, gains.size + 1)
  pressing = @gaps.filter(gap => @slack(gap) == 0).map(gap => (Int(gap.before), Int(gap.after)))
  var edges = copy pressing, capacities = List.filled(pressing.size, u32.max_value())
  for item, gain in gains {
    if gain == 0 { continue }
    edges.push(if gain > 0 { (source, item) } else { (item, sink) })
    capacities.push(u32(gain.abs()))
  }

  network = graph.Network.from_edges(gains.size + 2, edges) else panic("gaps join known items")
  is_moving = network.max_flow(source, sink, capacities).is_source_side
  blocks = groups.linked(gains.size, pressing.filter(((before, _)) => is_moving[before]))
  blocks.members.filter(block => is_moving[block[0]])
}

// Moves the items forward together until one of them presses on something else.
fn Spacing.advance(edit self, block: [Int]) {
  members = Set.of(block)
  ahead = block
    .flat_map(item => @leaving[item].map(index => @gaps[index]))
    .filter(gap => not members.has(gap.after))
  distance = ahead.map(gap => @slack(gap)).min() else panic("a gap limits every pull")
  for item in block { @positions[item] += distance }
}
