// Lays out an island, which is a set of zones that corridors join.
//
// Only whole lanes move, so the corridors keep their directions.
part untangling

import sorted
import ./effort { Effort }
import ./lanes { Lanes }
import ./spacing { Gap, Spacing }
import ./world { Exit, Zone }

// Compacting one axis can make room on the other, but later passes gain little.
const compacting_passes = 3

pub data Spot { column: Int, row: Int }

// `lanes` has the columns and then the rows, and `spacings` has where they are. An axis here is an
// index into those.
type Island { zone_count: Size, corridors: List<Exit>, lanes: [Lanes; 2], spacings: [Spacing; 2] }

// Returns a spot for each zone, counting from 0. The corridors mustn't contradict or collide. If
// the effort runs out, the island is only less neat.
pub fn lay_out(zone_count: Size, corridors: [Exit], edit effort: Effort) -> List<Spot> {
  (columns, rows) = (Lanes(zone_count, corridors, :column), Lanes(zone_count, corridors, :row))
  spacings = [columns.pushed_apart(), rows.pushed_apart()]
  var island = Island { zone_count, corridors, lanes: [columns, rows], spacings }
  island.untangle(edit effort)
  island.compact(edit effort)
  List.filled_by(zone_count, zone => Spot { column: island.at(0, zone), row: island.at(1, zone) })
}

fn Island.lane(self, axis: Size, zone: Zone) -> Size { @lanes[axis].groups.of_item[zone] }

fn Island.at(self, axis: Size, zone: Zone) -> Int { @spacings[axis].positions[@lane(axis, zone)] }

fn Island.compact(edit self, edit effort: Effort) {
  for _ in 0..compacting_passes {
    for axis in 0..2 { @separate(axis, edit effort) }
  }
}

// Moves apart any lanes of this axis that lie on top of one another, and then makes the corridors
// as short as the effort allows while lanes that face each other keep their order. After this has
// run on both axes, no two zones share a spot and no straight corridor touches a third zone, and
// running it again keeps that so.
fn Island.separate(edit self, axis: Size, edit effort: Effort) {
  gaps = @lanes[axis].pulls + @facing_gaps(axis)
  fences = @fence_gaps(axis)
  edit spacing = @spacings[axis]
  spacing = Spacing.pushed_apart(spacing.positions, gaps)

  // A fence is only for looks, so it gives way if lanes had to be moved apart through it, and
  // putting them back is impossible or has taken too long.
  limit = effort.limit(:fencing)
  for fence in fences {
    if effort.is_within(limit) or @spacings[axis].slack(fence) >= 0 {
      _ = @add(axis, fence, edit effort)
    }
  }

  @spacings[axis].tighten(edit effort)
}

// Returns false if the gaps so far don't allow this one.
fn Island.add(edit self, axis: Size, gap: Gap, edit effort: Effort) -> Bool {
  edit spacing = @spacings[axis]
  earlier = spacing.pushes
  var fits = true
  spacing.add(gap) catch _ { fits = false }
  effort.spend_on_pushes(spacing.pushes - earlier)
  fits
}

// Returns a gap between each lane and those that it faces.
fn Island.facing_gaps(self, axis: Size) -> List<Gap> { @sweep(axis, @lane_bars(axis), 1) }

// A line across the axis: a lane itself, or a side of the rectangle that a diagonal crosses. It
// covers these places, which are half a cell apart.
data Bar { lane: Size, kind: BarKind, first: Int, last: Int }

// In the order that they're swept when they're level, which leaves a lane outside the rectangle.
type BarKind = far_side | lane | near_side

// Returns gaps that keep out of each diagonal's rectangle whatever is outside it now.
fn Island.fence_gaps(self, axis: Size) -> List<Gap> {
  var sides = List<Bar>()
  for exit in @corridors {
    if not exit.direction.is_diagonal() { continue }
    piece = Piece { shape: :link, from: exit.from, to: exit.to, is_diagonal: true }
    ((near, far), (first, last)) = (@ends(axis, piece), @span(1 - axis, piece))
    sides.push(Bar { lane: @lane(axis, near), kind: :near_side, first, last })
    sides.push(Bar { lane: @lane(axis, far), kind: :far_side, first, last })
  }

  if sides.is_empty() { [] } else { @sweep(axis, sides + @lane_bars(axis), 0) }
}

fn Island.lane_bars(self, axis: Size) -> List<Bar> {
  members = @lanes[axis].groups.members
  List.filled_by(members.size, lane => {
    places = members[lane].map(zone => 2 * @at(1 - axis, zone)).sorted()
    Bar { lane, kind: :lane, first: places[0], last: places[places.size - 1] }
  })
}

// Goes along the axis, and returns a gap between each bar and those that it sees behind it.
fn Island.sweep(self, axis: Size, bars: [Bar], least: Size) -> List<Gap> {
  positions = @spacings[axis].positions
  var last_seen = sorted.SortedMap<Int, Size?>(), gaps = List<Gap>()
  for bar in bars.sorted_by(bar => (positions[bar.lane], Int(bar.kind))) {
    var previous: Size? = none
    within = last_seen.iter().greater_than(bar.first).at_most(bar.last).map((_, seen) => seen)
    for seen in [seen_at(last_seen, bar.first)] + within {
      if seen != previous and seen is some(before) {
        gaps.push(Gap { before, after: bar.lane, least })
      }

      previous = seen
    }

    _ = last_seen.put(bar.last + 1, seen_at(last_seen, bar.last + 1))
    last_seen.remove_range(bar.first, bar.last + 1)
    _ = last_seen.put(bar.first, bar.lane)
  }

  gaps
}

// Each entry has the lane that's seen from its place up to the next entry's.
fn seen_at(last_seen: sorted.SortedMap<Int, Size?>, place: Int) -> Size? {
  for entry in last_seen.iter().at_most(place).descending() { return entry.value }
  none
}
