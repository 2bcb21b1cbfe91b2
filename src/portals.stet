// Decides which passages can't be drawn in their directions, and so become portals.
import ./geometry { Geometry, Reason }
import ./passages { Passage, count_exits }
import ./ramps
import ./trust
import ./world { Exit }

// The search for fewer portals stops after about this many steps, which take some seconds.
const search_effort = 100_000_000

// Admitting a passage takes about as long as this many pushes.
const steps_to_admit = 50

// What came of admitting the passages in one order.
data Attempt { order: List<Size>, reasons: List<Reason?>, portal_exits: Int, steps: Int }

// `ranking` has the most trusted passage first, and `steps` is for all of the attempts so far.
type Search {
  zone_count: Size,
  passages: [Passage],
  ranking: List<Size>,
  best: Attempt,
  steps: Int,
}

// Returns, for each passage, the reason that it's a portal, or none if it isn't one.
//
// Finding the fewest portals is NP-hard. This admits passages in order of trust, and then tries
// moving some to the back, where they give way to all the rest.
pub fn choose(zone_count: Size, passages: [Passage]) -> List<Reason?> {
  if geometry.all_fit(zone_count, passages.map(passage => passage.exit)) {
    return List.filled(passages.size, none)
  }

  var search = Search(zone_count, passages)
  search.demote_suspects()
  search.demote_ramp()
  search.best.reasons
}

fn Search.new(zone_count: Size, passages: [Passage]) -> Search {
  ranking = trust.ranking(zone_count, passages)
  best = admit_in_order(zone_count, passages, copy ranking)
  Search { zone_count, passages, ranking, steps: best.steps, best }
}

// Admits some passages last, and keeps that order if fewer exits become portals.
fn Search.demote(edit self, is_demoted: fn(Size) -> Bool) {
  order = @best.order.filter(index => not is_demoted(index)) + @best.order.filter(is_demoted)
  attempt = admit_in_order(@zone_count, @passages, order)
  @steps += attempt.steps
  if attempt.portal_exits < @best.portal_exits { @best = attempt }
}

// A suspect is a passage that's blamed for more exits than it carries. Each is tried alone.
fn Search.demote_suspects(edit self) {
  var tried = Set<Size>()
  while @steps < search_effort {
    suspect = most_blamed(@passages, @best, tried) else break
    tried.add(suspect)
    @demote(index => index == suspect)
  }
}

// No one passage of a ramp frees any stair, so they have to move together. That can free only the
// portals that contradict the floors, so the ramp needs fewer exits than those have.
fn Search.demote_ramp(edit self) {
  in_play = @ranking.filter(index => @best.reasons[index] is none | some(:contradiction(:floor, _)))
  to_beat = count_exits(@passages, in_play.filter(index => @best.reasons[index] is not none))
  ramp = ramps.cheapest_cut(@zone_count, @passages, in_play, to_beat) else return
  @demote(index => ramp.has(index))
}

fn admit_in_order(zone_count: Size, passages: [Passage], take order: List<Size>) -> Attempt {
  var geometry = Geometry(zone_count, order.map(index => passages[index].exit))
  var reasons = List<Reason?>.filled(passages.size, none)
  for index in order { reasons[index] = geometry.admit(passages[index].exit) }
  portal_exits = count_exits(passages, order.filter(index => reasons[index] is not none))
  steps = steps_to_admit * (zone_count + passages.size) + geometry.pushes()
  Attempt { order, reasons, portal_exits, steps }
}

// The passage whose removal might free the most exits beyond its own. Ties go to the least trusted.
fn most_blamed(passages: [Passage], attempt: Attempt, tried: Set<Size>) -> Size? {
  var blame = Map<Exit, Int>()
  for index, passage in passages {
    reason = attempt.reasons[index] else continue
    for exit in reason.blamed() { blame.get_or_insert(exit, 0) += passage.exits().size }
  }

  var worst: Size? = none, most = 0
  for index in reverse attempt.order {
    exit = passages[index].exit
    gain =
      (blame.get(exit) else 0) + (blame.get(exit.reversed()) else 0) - passages[index].exits().size
    if gain > most and not tried.has(index) { (worst, most) = (index, gain) }
  }

  worst
}
