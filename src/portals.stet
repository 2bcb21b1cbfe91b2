// Decides which passages can't be drawn in their directions, and so become portals.
import graph
import ./compass { Axis, Direction }
import ./lanes { Lanes }
import ./passages { Passage }
import ./ramps
import ./spacing { Gap, Spacing }
import ./trust
import ./world { Exit, Zone }

// Its exits may be a passage's own, or that one reversed.
pub type Reason =
  // A ring of exits, the portal's first, that only ever moves one way along the axis.
  | contradiction(axis: Axis, ring: List<Exit>)
  // Two corridors that would leave one zone by the same side or corner.
  | collision(wanted: Exit, holder: Exit)

// The search for fewer portals stops after about this many steps, which take some seconds.
const search_effort = 100_000_000

// Admitting a passage takes about as long as this many pushes.
const steps_to_admit = 50

data Attempt { order: List<Size>, reasons: List<Reason?>, steps: Int }

// Returns, for each passage, the reason that it's a portal, or none if it isn't one.
//
// Finding the fewest portals is NP-hard. This admits passages in order of trust, and then tries
// moving to the back any that's blamed for more exits than it carries, and last any ramp.
pub fn choose(zone_count: Size, passages: [Passage]) -> List<Reason?> {
  if all_fit(zone_count, passages.map(passage => passage.exit)) {
    return List.filled(passages.size, none)
  }

  ranking = trust.ranking(zone_count, passages)
  var best = admit_in_order(zone_count, passages, copy ranking)
  var tried = Set<Size>(), effort = search_effort - best.steps
  while effort > 0 {
    suspect = most_blamed(passages, best, tried) else break
    tried.add(suspect)
    other =
      admit_in_order(zone_count, passages, best.order.filter(index => index != suspect) + [suspect])
    effort -= other.steps
    if portal_exits(passages, other.reasons) < portal_exits(passages, best.reasons) { best = other }
  }

  // No one passage of a ramp frees any stair, so they have to move together.
  ramp = ramp_to_give_up(zone_count, passages, ranking, best.reasons)
  if not ramp.is_empty() {
    other = admit_in_order(zone_count, passages, best.order.sorted_by(index => ramp.has(index)))
    if portal_exits(passages, other.reasons) < portal_exits(passages, best.reasons) { best = other }
  }

  best.reasons
}

// Whether none collides or contradicts. Admitting them one at a time would tell that too, but where
// many loops have to stretch, each can push all the rest along.
fn all_fit(zone_count: Size, exits: [Exit]) -> Bool {
  corridors = exits.filter(exit => not exit.direction.is_stair())
  sides = Set.of(corridors.flat_map(exit => [exit.way_out(), exit.reversed().way_out()]))
  sides.size == 2 * corridors.size
    and Axis.all.all(axis => Lanes(zone_count, exits, axis).can_be_ordered())
}

// Passages that could be portals in place of those that contradict the floors, with fewer exits.
fn ramp_to_give_up(
  zone_count: Size,
  passages: [Passage],
  ranking: [Size],
  reasons: [Reason?],
) -> Set<Size> {
  about_floors = reasons.map(reason => {
    if reason is some(:contradiction(:floor, _)) { copy reason } else { none }
  })

  to_beat = portal_exits(passages, about_floors)
  if to_beat == 0 { return Set() }
  in_play = ranking.filter(index => reasons[index] is none or about_floors[index] is not none)
  ramps.to_give_up(zone_count, passages, in_play, to_beat)
}

fn admit_in_order(zone_count: Size, passages: [Passage], take order: List<Size>) -> Attempt {
  var geometry = Geometry(zone_count, order.map(index => passages[index].exit))
  var reasons = List<Reason?>.filled(passages.size, none)
  for index in order { reasons[index] = geometry.admit(passages[index].exit) }
  pushes = geometry.orderings.sum(ordering => ordering.spacing.pushes)
  Attempt { order, reasons, steps: steps_to_admit * (zone_count + passages.size) + pushes }
}

fn portal_exits(passages: [Passage], reasons: [Reason?]) -> Int {
  var total = 0
  for index, passage in passages {
    if reasons[index] is not none { total += passage.exits().size }
  }

  total
}

// The passage whose removal might free the most exits beyond its own. Ties go to the least trusted.
fn most_blamed(passages: [Passage], attempt: Attempt, tried: Set<Size>) -> Size? {
  var blame = Map<Exit, Int>()
  for index, passage in passages {
    reason = attempt.reasons[index] else continue
    for exit in reason.blamed() { blame.get_or_insert(exit, 0) += passage.exits().size }
  }

  var worst: Size? = none, most = 0
  for index in reverse attempt.order {
    exit = passages[index].exit
    gain =
      (blame.get(exit) else 0) + (blame.get(exit.reversed()) else 0) - passages[index].exits().size
    if gain > most and not tried.has(index) { (worst, most) = (index, gain) }
  }

  worst
}

fn Reason.blamed(self) -> List<Exit> {
  match self {
    :contradiction(_, ring) => ring[1..]
    :collision(_, holder) => [holder]
  }
}

// What the passages that have been admitted say about one axis. Gap n comes from step n.
type Ordering { axis: Axis, spacing: Spacing, steps: List<Exit> = [] }

type Geometry { orderings: List<Ordering>, sides: Map<(Zone, Direction), Exit> = Map() }

// `expected` has the exits that will ask to be admitted, in order.
fn Geometry.new(zone_count: Size, expected: [Exit]) -> Geometry {
  Geometry {
    orderings: Axis.all.map(axis => Ordering {
      axis,
      spacing: Spacing(first_guess(zone_count, expected, axis)),
    }),
  }
}

// Positions that suit each exit but those that close a loop. Any would give the same verdicts, but
// if all zones began level, each step of a road could push all the rest of it along.
fn first_guess(zone_count: Size, exits: [Exit], axis: Axis) -> List<Int> {
  var joined = graph.UnionFind.new(), around = List.filled_by(zone_count, _ => List<Exit>())
  for exit in exits {
    if not exit.direction.binds(axis) or not joined.union(exit.from, exit.to) { continue }
    for end in [exit, exit.reversed()] { around[end.from].push(end) }
  }

  var positions = List.filled(zone_count, 0), is_placed = List.filled(zone_count, false)
  var due = List.filled_by(zone_count, zone => Zone(zone))
  while due.pop() is some(zone) {
    is_placed[zone] = true
    for exit in around[zone] {
      if is_placed[exit.to] { continue }
      positions[exit.to] = positions[zone] + exit.direction.along(axis)
      due.push(exit.to)
    }
  }

  positions
}

// Adds the exit's constraints, or else returns why it can't and adds none of them.
fn Geometry.admit(edit self, exit: Exit) -> Reason? {
  ends = [exit, exit.reversed()]
  for wanted in ends {
    // An exit to its own zone is a contradiction, which freeing a side wouldn't mend.
    if exit.from != exit.to and @sides.get((wanted.from, wanted.direction)) is some(holder) {
      return :collision(wanted, holder)
    }
  }

  sizes = @orderings.map(ordering => ordering.steps.size)
  for index in 0..@orderings.size {
    ring = @orderings[index].add(exit) else continue
    for at, size in sizes { @orderings[at].keep_first(size) }
    return :contradiction(@orderings[index].axis, ring)
  }

  // Stairs are drawn as marks, so a zone has room for any number of them.
  if not exit.direction.is_stair() {
    for end in ends { @sides[(end.from, end.direction)] = end }
  }

  none
}

// Returns the impossible ring that the exit would close, if there is one. An exit that doesn't move
// along this axis adds a gap of 0 each way, which keeps its ends level.
fn Ordering.add(edit self, exit: Exit) -> List<Exit>? {
  if not exit.direction.binds(@axis) { return none }
  for step in [exit, exit.reversed()] {
    least = step.direction.along(@axis)
    if least < 0 { continue }
    @spacing.add(Gap { before: step.from, after: step.to, least }) catch blocked {
      rest = blocked.chain.map(index => @steps[index])
      return [exit] + if step == exit { rest } else { rest.reversed().map(back => back.reversed()) }
    }

    @steps.push(step)
  }

  none
}

fn Ordering.keep_first(edit self, count: Size) {
  @spacing.keep_first(count)
  @steps.truncate(count)
}
