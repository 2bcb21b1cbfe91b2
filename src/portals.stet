// Decides which passages can't be drawn in their directions, and so become portals.
import ./compass { Axis, Direction }
import ./passages { Passage }
import ./spacing { Gap, Spacing }
import ./world { Exit, Zone }

// Its exits may be a passage's own, or that one reversed.
pub type Reason =
  // A ring of exits, the portal's first, that only ever moves one way along the axis.
  | contradiction(axis: Axis, ring: List<Exit>)
  // Two corridors that would leave one zone by the same side or corner.
  | collision(wanted: Exit, holder: Exit)

// Returns, for each passage, the reason that it's a portal, or none if it isn't one.
pub fn choose(zone_count: Size, passages: [Passage]) -> List<Reason?> {
  // A passage that both of its ends agree on is less likely to be the odd one out.
  order =
    List.filled_by(passages.size, index => index).sorted_by(index => not passages[index].is_two_way)

  var geometry = Geometry(zone_count), reasons = List<Reason?>.filled(passages.size, none)
  for index in order { reasons[index] = geometry.admit(passages[index].exit) }
  reasons
}

// What the passages that have been admitted say about one axis. Gap n comes from step n.
type Ordering { axis: Axis, spacing: Spacing, steps: List<Exit> = [] }

type Geometry { orderings: List<Ordering>, sides: Map<(Zone, Direction), Exit> = Map() }

fn Geometry.new(zone_count: Size) -> Geometry {
  Geometry {
    orderings: Axis.all.map(axis => Ordering {
      axis,
      spacing: Spacing(List.filled(zone_count, 0)),
    }),
  }
}

// Adds the exit's constraints, or else returns why it can't and adds none of them.
fn Geometry.admit(edit self, exit: Exit) -> Reason? {
  ends = [exit, exit.reversed()]
  for wanted in ends {
    if @sides.get((wanted.from, wanted.direction)) is some(holder) {
      return :collision(wanted, holder)
    }
  }

  sizes = @orderings.map(ordering => ordering.steps.size)
  for index in 0..@orderings.size {
    ring = @orderings[index].add(exit) else continue
    for at, size in sizes { @orderings[at].keep_first(size) }
    return :contradiction(@orderings[index].axis, ring)
  }

  // Stairs are drawn as marks, so a zone has room for any number of them.
  if not exit.direction.is_stair() {
    for end in ends { @sides[(end.from, end.direction)] = end }
  }

  none
}

// Returns the impossible ring that the exit would close, if there is one. An exit that doesn't move
// along this axis adds a gap of 0 each way, which keeps its ends level. A stair may come out
// anywhere on its floor.
fn Ordering.add(edit self, exit: Exit) -> List<Exit>? {
  if exit.direction.is_stair() and @axis != :floor { return none }
  for step in [exit, exit.reversed()] {
    least = step.direction.along(@axis)
    if least < 0 { continue }
    @spacing.add(Gap { before: step.from, after: step.to, least }) catch blocked {
      rest = blocked.chain.map(index => @steps[index])
      return [exit] + if step == exit { rest } else { rest.reversed().map(back => back.reversed()) }
    }

    @steps.push(step)
  }

  none
}

fn Ordering.keep_first(edit self, count: Size) {
  @spacing.keep_first(count)
  @steps.truncate(count)
}
