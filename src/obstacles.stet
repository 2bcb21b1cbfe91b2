// Tells whether a straight line stays away from the zones' boxes, without trying every box.
import ./sheet { Point, Rect }
import ./world { Zone }

// A corridor's line and a box's outline have some width, so they'd meet if they were this close.
const margin = 3

// A cluster with more zones than this is split in two.
const cluster_size = 8

spec data Fraction { part: Int, whole: Int }

// Whether any point of the line from a to b is in the box, or within `margin` pixels of it.
pub spec fn touches(a: Point, b: Point, box: Rect) -> Bool {
  any along: Fraction { touches_at(a, b, box, along) }
}

spec fn touches_at(a: Point, b: Point, box: Rect, along: Fraction) -> Bool {
  Fraction { part, whole } = along
  (x, y) = (a.x * whole + (b.x - a.x) * part, a.y * whole + (b.y - a.y) * part)
  0 <= part <= whole
    and whole > 0
    and (box.left - margin) * whole <= x <= (box.left + box.width + margin) * whole
    and (box.top - margin) * whole <= y <= (box.top + box.height + margin) * whole
}

// A line misses a box if it ends before it gets there, or has all four corners on one side.
fn misses(a: Point, b: Point, box: Rect) -> Bool {
  claim if result { not touches(a, b, box) }

  (left, right) = (box.left - margin, box.right() + margin)
  (top, bottom) = (box.top - margin, box.bottom() + margin)
  if max(a.x, b.x) < left or min(a.x, b.x) > right { return true }
  if max(a.y, b.y) < top or min(a.y, b.y) > bottom { return true }

  (across, down) = (b.x - a.x, b.y - a.y)
  (at_top, at_bottom) = (across * (top - a.y), across * (bottom - a.y))
  (at_left, at_right) = (down * (left - a.x), down * (right - a.x))
  max(at_top, at_bottom) < min(at_left, at_right) or max(at_left, at_right) < min(at_top, at_bottom)
}

spec fn encloses(outer: Rect, inner: Rect) -> Bool {
  outer.left <= inner.left
    and outer.top <= inner.top
    and inner.left + inner.width <= outer.left + outer.width
    and inner.top + inner.height <= outer.top + outer.height
}

pub type Obstacles { pub readonly boxes: List<Rect>, root: Cluster }
  claim every zone in 0..@boxes.size { @root.holds(zone, @boxes[zone]) }

pub fn Obstacles.new(boxes: [Rect]) -> Obstacles {
  claim result.boxes == boxes

  Obstacles { boxes, root: Cluster(boxes, List.filled_by(boxes.size, zone => Zone(zone))) }
}

// Whether the line from a to b misses the box of every zone but these two.
pub fn Obstacles.let_through(self, a: Point, b: Point, ends: (Zone, Zone)) -> Bool {
  claim if result {
    every zone, box in @boxes {
      if zone != ends.0 and zone != ends.1 { not touches(a, b, box) }
    }
  }

  @root.lets_through(@boxes, a, b, ends)
}

// Zones that are near each other. A line that misses the bounds misses them all.
type Cluster { bounds: Rect, zones: List<Zone> = [], parts: List<Cluster> = [] }

spec fn Cluster.holds(self, zone: Int, box: Rect) -> Bool {
  encloses(@bounds, box)
    and ((any own in @zones { own == zone }) or any part in @parts { part.holds(zone, box) })
}

fn Cluster.new(boxes: [Rect], take zones: List<Zone>) -> Cluster {
  claim every zone in old zones { zone < boxes.size and result.holds(zone, boxes[zone]) }

  bounds = bounds_of(boxes, zones)
  if zones.size <= cluster_size { return Cluster { bounds, zones } }

  is_wide = bounds.width > bounds.height
  zones.sort_by_int(zone => if is_wide { boxes[zone].left } else { boxes[zone].top })
  half = zones.size / 2
  Cluster {
    bounds,
    parts: [Cluster(boxes, copy zones[..half]), Cluster(boxes, copy zones[half..])],
  }
}

fn bounds_of(boxes: [Rect], zones: [Zone]) -> Rect {
  claim every zone in zones { zone < boxes.size and encloses(result, boxes[zone]) }

  first = zones.first() else return Rect { left: 0, top: 0, width: 0, height: 0 }
  var bounds = boxes[first]
  for zone in zones {
    box = boxes[zone]
    (left, top) = (min(bounds.left, box.left), min(bounds.top, box.top))
    (right, bottom) = (max(bounds.right(), box.right()), max(bounds.bottom(), box.bottom()))
    bounds = Rect { left, top, width: right - left, height: bottom - top }
  }

  bounds
}

fn Cluster.lets_through(self, boxes: [Rect], a: Point, b: Point, ends: (Zone, Zone)) -> Bool {
  claim if result {
    every zone, box in boxes {
      if @holds(zone, box) and zone != ends.0 and zone != ends.1 { not touches(a, b, box) }
    }
  }

  if misses(a, b, @bounds) { return true }
  for zone in @zones {
    if zone != ends.0 and zone != ends.1 and not misses(a, b, boxes[zone]) { return false }
  }

  for part in @parts {
    if not part.lets_through(boxes, a, b, ends) { return false }
  }

  true
}
