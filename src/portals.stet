// Decides which passages can't be drawn in their directions, and so become portals.
import ./geometry { Geometry, Reason }
import ./passages { Passage }
import ./ramps
import ./trust
import ./world { Exit }

// The search for fewer portals stops after about this many steps, which take some seconds.
const search_effort = 100_000_000

// Admitting a passage takes about as long as this many pushes.
const steps_to_admit = 50

data Attempt { order: List<Size>, reasons: List<Reason?>, steps: Int }

// Returns, for each passage, the reason that it's a portal, or none if it isn't one.
//
// Finding the fewest portals is NP-hard. This admits passages in order of trust, and then tries
// moving to the back any that's blamed for more exits than it carries, and last any ramp.
pub fn choose(zone_count: Size, passages: [Passage]) -> List<Reason?> {
  if geometry.all_fit(zone_count, passages.map(passage => passage.exit)) {
    return List.filled(passages.size, none)
  }

  ranking = trust.ranking(zone_count, passages)
  var best = admit_in_order(zone_count, passages, copy ranking)
  var tried = Set<Size>(), effort = search_effort - best.steps
  while effort > 0 {
    suspect = most_blamed(passages, best, tried) else break
    tried.add(suspect)
    other =
      admit_in_order(zone_count, passages, best.order.filter(index => index != suspect) + [suspect])
    effort -= other.steps
    if portal_exits(passages, other.reasons) < portal_exits(passages, best.reasons) { best = other }
  }

  // No one passage of a ramp frees any stair, so they have to move together.
  ramp = ramp_to_give_up(zone_count, passages, ranking, best.reasons)
  if not ramp.is_empty() {
    other = admit_in_order(zone_count, passages, best.order.sorted_by(index => ramp.has(index)))
    if portal_exits(passages, other.reasons) < portal_exits(passages, best.reasons) { best = other }
  }

  best.reasons
}

// Passages that could be portals in place of those that contradict the floors, with fewer exits.
fn ramp_to_give_up(
  zone_count: Size,
  passages: [Passage],
  ranking: [Size],
  reasons: [Reason?],
) -> Set<Size> {
  about_floors = reasons.map(reason => {
    if reason is some(:contradiction(:floor, _)) { copy reason } else { none }
  })

  to_beat = portal_exits(passages, about_floors)
  if to_beat == 0 { return Set() }
  in_play = ranking.filter(index => reasons[index] is none or about_floors[index] is not none)
  ramps.to_give_up(zone_count, passages, in_play, to_beat)
}

fn admit_in_order(zone_count: Size, passages: [Passage], take order: List<Size>) -> Attempt {
  var geometry = Geometry(zone_count, order.map(index => passages[index].exit))
  var reasons = List<Reason?>.filled(passages.size, none)
  for index in order { reasons[index] = geometry.admit(passages[index].exit) }
  Attempt {
    order,
    reasons,
    steps: steps_to_admit * (zone_count + passages.size) + geometry.pushes(),
  }
}

fn portal_exits(passages: [Passage], reasons: [Reason?]) -> Int {
  var total = 0
  for index, passage in passages {
    if reasons[index] is not none { total += passage.exits().size }
  }

  total
}

// The passage whose removal might free the most exits beyond its own. Ties go to the least trusted.
fn most_blamed(passages: [Passage], attempt: Attempt, tried: Set<Size>) -> Size? {
  var blame = Map<Exit, Int>()
  for index, passage in passages {
    reason = attempt.reasons[index] else continue
    for exit in reason.blamed() { blame.get_or_insert(exit, 0) += passage.exits().size }
  }

  var worst: Size? = none, most = 0
  for index in reverse attempt.order {
    exit = passages[index].exit
    gain =
      (blame.get(exit) else 0) + (blame.get(exit.reversed()) else 0) - passages[index].exits().size
    if gain > most and not tried.has(index) { (worst, most) = (index, gain) }
  }

  worst
}
