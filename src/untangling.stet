// Lengthens corridors so that branches stop short of each other instead of crossing.
//
// The island is traced outward from its first zone. Where a piece runs into an earlier one, a gap
// is added that holds it back on the side that it came from, and the lanes settle again. This is
// only for looks: it may give up, and `Island.separate` is what keeps zones apart.
part of island

// A piece that would take one round past this many places isn't traced, which limits the memory.
const places_per_round = 2_000_000

type Shape = zone | branch | link  // A branch leads to a new zone, and a link closes a loop.

// A zone or a corridor. `from` is the zone that the tracing comes from.
data Piece { shape: Shape, from: Zone, to: Zone, is_diagonal: Bool = false }

// Two pieces that overlap, by their places in the order of tracing.
data Clash { earlier: Size, later: Size }

type Side = before | after

// One way to part two pieces. A lower rank is better, and then a smaller push.
data Remedy { axis: Size, gap: Gap, rank: Int, push: Int }

fn Island.untangle(edit self, edit effort: Effort) {
  pieces = @pieces()
  var tolerated = Set<Clash>()
  limit = effort.limit(:untangling)
  @settle(edit effort)
  while effort.may_trace(limit) {
    (clashes, traced) = @first_clashes(pieces, tolerated)
    if clashes.is_empty() { return }
    effort.spend_on_tracing(traced, pieces.size)

    for clash in clashes {
      if not effort.is_within(limit) { break }
      if not @part(pieces[clash.earlier], pieces[clash.later], edit effort) { tolerated.add(clash) }
    }

    @settle(edit effort)
  }
}

fn Island.settle(edit self, edit effort: Effort) {
  for edit spacing in @spacings { spacing.tighten(edit effort) }
}

// Breadth first, with each corridor as soon as both of its ends are known.
fn Island.pieces(self) -> List<Piece> {
  var around = List.filled_by(@zone_count, _ => List<Exit>())
  for exit in @corridors {
    for end in [exit, exit.reversed()] { around[end.from].push(end) }
  }

  var pieces: List<Piece> = [Piece { shape: :zone, from: 0, to: 0 }]
  var is_known = List.filled(@zone_count, false), due = Deque<Zone>()
  is_known[0] = true
  due.push_back(0)
  while due.pop_front() is some(from) {
    for exit in around[from] {
      to = exit.to
      if is_known[to] { continue }
      is_known[to] = true
      due.push_back(to)
      pieces.push(Piece { shape: :branch, from, to, is_diagonal: exit.direction.is_diagonal() })
      pieces.push(Piece { shape: :zone, from, to })
      for back in around[to] {
        if not is_known[back.to] or back.to == from { continue }
        pieces.push(Piece {
          shape: :link,
          from: back.to,
          to,
          is_diagonal: back.direction.is_diagonal(),
        })
      }
    }
  }

  pieces
}

// A piece's two ends, in order along the axis.
fn Island.ends(self, axis: Size, piece: Piece) -> (Zone, Zone) {
  if piece.shape == :zone { return (piece.to, piece.to) }
  if @at(axis, piece.from) <= @at(axis, piece.to) {
    (piece.from, piece.to)
  } else {
    (piece.to, piece.from)
  }
}

// The first and last places that a piece covers. Places are half a cell apart, with the gutters at
// odd numbers. A corridor covers what's between its zones, which for a diagonal is a rectangle.
fn Island.span(self, axis: Size, piece: Piece) -> (Int, Int) {
  (first, last) = @ends(axis, piece)
  (low, high) = (2 * @at(axis, first), 2 * @at(axis, last))
  if low == high { (low, high) } else { (low + 1, high - 1) }
}

// The places that a piece covers, or none if there are more than `limit`.
fn Island.places(self, piece: Piece, limit: Int) -> List<(Int, Int)>? {
  ((left, right), (top, bottom)) = (@span(0, piece), @span(1, piece))
  if (right - left + 1) * (bottom - top + 1) > limit { return none }
  var places = List<(Int, Int)>()
  for x in left..=right {
    for y in top..=bottom { places.push((x, y)) }
  }

  places
}

// Returns the first clash on each branch, and how many places it traced. What lies beyond a clash
// is about to move, so it's left for a later round.
fn Island.first_clashes(self, pieces: [Piece], tolerated: Set<Clash>) -> (List<Clash>, Int) {
  var owners = Map<(Int, Int), Size>(), is_beyond = List.filled(@zone_count, false)
  var clashes = List<Clash>(), traced = 0
  for later, piece in pieces {
    if not is_beyond[piece.from] and not is_beyond[piece.to] {
      places = @places(piece, places_per_round - traced) else continue
      traced += places.size
      met = places.filter_map(place => owners.get(place))
      earlier = met.filter(earlier => not tolerated.has(Clash { earlier, later })).min() else {
        for place in places { owners[place] = later }
        continue
      }

      clashes.push(Clash { earlier, later })
    }

    if piece.shape != :link { is_beyond[piece.to] = true }
  }

  (clashes, traced)
}

// Adds the best gap that keeps two pieces apart. Returns false if the gaps so far allow none.
fn Island.part(edit self, earlier: Piece, later: Piece, edit effort: Effort) -> Bool {
  var remedies = List<Remedy>()
  for axis in 0..2 {
    (mine, theirs) = (@span(axis, later), @span(axis, earlier))
    if mine.1 < theirs.0 or theirs.1 < mine.0 { return true }  // Another remedy has moved them.
    for side in Side.all { remedies.push(@remedy(axis, earlier, later, side)) }
  }

  for remedy in remedies.sorted_by(remedy => (remedy.rank, remedy.push)) {
    if @add(remedy.axis, remedy.gap, edit effort) { return true }
  }

  false
}

// Puts all of the later piece on one side of the earlier one.
fn Island.remedy(self, axis: Size, earlier: Piece, later: Piece, side: Side) -> Remedy {
  (first, second) = if side == :before { (later, earlier) } else { (earlier, later) }
  (before, after) = (@ends(axis, first).1, @ends(axis, second).0)
  least = if first.is_diagonal or second.is_diagonal { 0 } else { 1 }

  holds_first = @at(axis, first.from) + least <= @at(axis, after)
  holds_second = @at(axis, before) + least <= @at(axis, second.from)
  holds_later = if side == :before { holds_first } else { holds_second }
  Remedy {
    axis,
    gap: Gap { before: @lane(axis, before), after: @lane(axis, after), least },
    rank: rank(later.shape, holds_later, holds_first or holds_second),
    push: @at(axis, before) + least - @at(axis, after),
  }
}

// It's best to hold a piece on the side that it comes from, since that only moves its tip. A link
// has no free tip, so it's no better to hold than the earlier piece.
table rank(later: Shape, holds_later: Bool, holds_either: Bool) -> Int {
  :zone or :branch | true | _     => 0
  _                | _    | true  => 1
  _                | _    | false => 2
}
