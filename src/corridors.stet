// The line that each corridor follows on the sheet, and the checks that hold it to the rules. The
// search in drafting.stet is free to change, since nothing here trusts it.
import ./atlas { Atlas }
import ./compass { Direction }
import ./crossings { Layer }
import ./drafting
import ./obstacles { Obstacles }
import ./sheet { Point, Rect, Sheet }
import ./world { Exit }

// The line for one of an atlas's passages, from where its exit starts to where that leads.
pub data Corridor { passage: Size, points: List<Point> }

pub fn Corridor.layer(self) -> Layer {
  crossings.layer_of(@passage, @points[0], @points[@points.size - 1])
}

pub data Plan { page: Sheet, corridors: List<Corridor> }

// Returns a sheet, with a line for each corridor that has passed the checks.
pub fn plan(atlas: Atlas) -> Plan {
  claim every index in 0..atlas.passages.size {
    result.corridors.count(corridor => corridor.passage == index)
      == if atlas.is_corridor(index) { 1 } else { 0 }
  }

  claim every corridor in result.corridors {
    corridor.passage < atlas.passages.size
      and runs_truly(corridor.points, atlas.passages[corridor.passage].exit, result.page.boxes)
      and avoids_zones(corridor.points, atlas.passages[corridor.passage].exit, result.page.boxes)
  }

  (page, lines) = drafting.propose(atlas)
  zones = Obstacles(page.boxes)
  var found = List<Corridor>()
  for index, passage in atlas.passages {
    if not atlas.is_corridor(index) { continue }
    points = lines[index]
    if not runs_truly(points, passage.exit, page.boxes) { panic("a corridor runs the wrong way") }
    if not check_clear(points, passage.exit, zones) { panic("a corridor runs through a zone") }
    found.push(Corridor { passage: index, points })
  }

  Plan { page, corridors: found }
}

// Whether the line goes from the side that the exit names to the opposite side of the zone that it
// leads to, and only ever in its direction. Such a line can't come back into either zone.
fn runs_truly(points: [Point], exit: Exit, boxes: [Rect]) -> Bool {
  [first, .., last] = points else return false
  way = exit.direction
  for at in 1..points.size {
    (across, down) = signs(points[at - 1], points[at])
    if (across != 0 and across != way.columns) or (down != 0 and down != way.rows) { return false }
  }

  signs(first, last) == (way.columns, way.rows)
    and is_on_side(first, boxes[exit.from], way)
    and is_on_side(last, boxes[exit.to], way.opposite())
}

fn signs(from: Point, to: Point) -> (Int, Int) { ((to.x - from.x).sign(), (to.y - from.y).sign()) }

// This doesn't call `drafting.door`, so it checks that too.
fn is_on_side(point: Point, box: Rect, side: Direction) -> Bool {
  is_at_end(point.x, box.left, box.right(), side.columns)
    and is_at_end(point.y, box.top, box.bottom(), side.rows)
}

fn is_at_end(place: Int, low: Int, high: Int, end: Int) -> Bool {
  if end < 0 { place == low } else if end > 0 { place == high } else { low < place < high }
}

// No part of the line touches a zone that isn't at one of its ends.
spec fn avoids_zones(points: [Point], exit: Exit, boxes: [Rect]) -> Bool {
  every at in 1..points.size {
    every zone, box in boxes {
      if zone != exit.from and zone != exit.to {
        not obstacles.touches(points[at - 1], points[at], box)
      }
    }
  }
}

fn check_clear(points: [Point], exit: Exit, zones: Obstacles) -> Bool {
  claim if result { avoids_zones(points, exit, zones.boxes) }

  for at in 1..points.size {
    if not zones.let_through(points[at - 1], points[at], (exit.from, exit.to)) { return false }
  }

  true
}
