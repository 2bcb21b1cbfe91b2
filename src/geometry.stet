// Tells whether exits can be drawn together in their directions, and if one can't, why not.
import graph
import ./compass { Axis, Direction }
import ./lanes { Lanes }
import ./spacing { Gap, Spacing }
import ./world { Exit, Zone }

// Why a passage is a portal. Its exits may be the passage's own, or that one reversed.
pub type Reason =
  // A ring of exits, the portal's first, that only ever moves one way along the axis.
  | contradiction(axis: Axis, ring: List<Exit>)
  // Two corridors that would leave one zone by the same side or corner.
  | collision(wanted: Exit, holder: Exit)

// The exits that stand in the portal's way.
pub fn Reason.blamed(self) -> List<Exit> {
  match self {
    :contradiction(_, ring) => ring[1..]
    :collision(_, holder) => [holder]
  }
}

// Whether none collides or contradicts. Admitting them one at a time would tell that too, but where
// many loops have to stretch, each can push all the rest along.
pub fn all_fit(zone_count: Size, exits: [Exit]) -> Bool {
  corridors = exits.filter(exit => not exit.direction.is_stair())
  sides = Set.of(corridors.flat_map(exit => [exit.way_out(), exit.reversed().way_out()]))
  sides.size == 2 * corridors.size
    and Axis.all.all(axis => Lanes(zone_count, exits, axis).can_be_ordered())
}

// What the passages that have been admitted say about one axis. Gap n comes from step n.
type Ordering { axis: Axis, spacing: Spacing, steps: List<Exit> = [] }

// The passages that have been admitted, which can all be drawn together.
pub type Geometry { orderings: List<Ordering>, sides: Map<(Zone, Direction), Exit> = Map() }

// `expected` has the exits that will ask to be admitted, in order.
pub fn Geometry.new(zone_count: Size, expected: [Exit]) -> Geometry {
  Geometry {
    orderings: Axis.all.map(axis => Ordering {
      axis,
      spacing: Spacing(first_guess(zone_count, expected, axis)),
    }),
  }
}

// Positions that suit each exit but those that close a loop. Any would give the same verdicts, but
// if all zones began level, each step of a road could push all the rest of it along.
fn first_guess(zone_count: Size, exits: [Exit], axis: Axis) -> List<Int> {
  var joined = graph.UnionFind.new(), around = List.filled_by(zone_count, _ => List<Exit>())
  for exit in exits {
    if not exit.direction.binds(axis) or not joined.union(exit.from, exit.to) { continue }
    for end in [exit, exit.reversed()] { around[end.from].push(end) }
  }

  var positions = List.filled(zone_count, 0), is_placed = List.filled(zone_count, false)
  var due = List.filled_by(zone_count, zone => Zone(zone))
  while due.pop() is some(zone) {
    is_placed[zone] = true
    for exit in around[zone] {
      if is_placed[exit.to] { continue }
      positions[exit.to] = positions[zone] + exit.direction.along(axis)
      due.push(exit.to)
    }
  }

  positions
}

// Adds the exit's constraints, or else returns why it can't and adds none of them.
pub fn Geometry.admit(edit self, exit: Exit) -> Reason? {
  ends = [exit, exit.reversed()]
  for wanted in ends {
    // An exit to its own zone is a contradiction, which freeing a side wouldn't mend.
    if exit.from != exit.to and @sides.get(wanted.way_out()) is some(holder) {
      return :collision(wanted, holder)
    }
  }

  sizes = @orderings.map(ordering => ordering.steps.size)
  for index in 0..@orderings.size {
    ring = @orderings[index].add(exit) else continue
    for at, size in sizes { @orderings[at].keep_first(size) }
    return :contradiction(@orderings[index].axis, ring)
  }

  // Stairs are drawn as marks, so a zone has room for any number of them.
  if not exit.direction.is_stair() {
    for end in ends { @sides[end.way_out()] = end }
  }

  none
}

// A measure of the work that admitting has taken.
pub fn Geometry.pushes(self) -> Int { @orderings.sum(ordering => ordering.spacing.pushes) }

// Returns the impossible ring that the exit would close, if there is one. An exit that doesn't move
// along this axis adds a gap of 0 each way, which keeps its ends level.
fn Ordering.add(edit self, exit: Exit) -> List<Exit>? {
  if not exit.direction.binds(@axis) { return none }
  for step in [exit, exit.reversed()] {
    least = step.direction.along(@axis)
    if least < 0 { continue }
    @spacing.add(Gap { before: step.from, after: step.to, least }) catch blocked {
      rest = blocked.chain.map(index => @steps[index])
      return [exit] + if step == exit { rest } else { rest.reversed().map(back => back.reversed()) }
    }

    @steps.push(step)
  }

  none
}

fn Ordering.keep_first(edit self, count: Size) {
  @spacing.keep_first(count)
  @steps.truncate(count)
}
