// The line that a corridor follows on the sheet.
import ./atlas { Atlas }
import ./compass { Cell, Direction }
import ./obstacles { Obstacles }
import ./sheet { Panel, Point, Rect, Sheet }
import ./world { Exit }

// The line for one of an atlas's passages, from where its exit starts to where that leads.
pub data Route { passage: Size, points: List<Point> }

// Measured across and then down, which is as far for a bent line as for a straight one.
pub fn Route.length(self) -> Int {
  (first, last) = (@points[0], @points[@points.size - 1])
  (last.x - first.x).abs() + (last.y - first.y).abs()
}

pub data Plan { page: Sheet, routes: List<Route> }

// Returns a sheet, with a route for each corridor. The router only proposes them, and each is
// checked here.
pub fn plan(atlas: Atlas) -> Plan {
  claim every index in 0..atlas.passages.size {
    result.routes.count(route => route.passage == index)
      == if atlas.is_corridor(index) { 1 } else { 0 }
  }

  claim every route in result.routes {
    route.passage < atlas.passages.size
      and runs_truly(route.points, atlas.passages[route.passage].exit, result.page.boxes)
      and avoids_zones(route.points, atlas.passages[route.passage].exit, result.page.boxes)
  }

  (page, lines) = propose(atlas)
  zones = Obstacles(page.boxes)
  var found = List<Route>()
  for index, passage in atlas.passages {
    if not atlas.is_corridor(index) { continue }
    points = lines[index]
    if not runs_truly(points, passage.exit, page.boxes) { panic("a corridor runs the wrong way") }
    if not check_clear(points, passage.exit, zones) { panic("a corridor runs through a zone") }
    found.push(Route { passage: index, points })
  }

  Plan { page, routes: found }
}

// Whether the line goes from the side that the exit names to the opposite side of the zone that it
// leads to, and only ever in its direction. Such a line can't come back into either zone.
fn runs_truly(points: [Point], exit: Exit, boxes: [Rect]) -> Bool {
  [first, .., last] = points else return false
  way = exit.direction
  for at in 1..points.size {
    (across, down) = signs(points[at - 1], points[at])
    if (across != 0 and across != way.columns) or (down != 0 and down != way.rows) { return false }
  }

  signs(first, last) == (way.columns, way.rows)
    and is_on_side(first, boxes[exit.from], way)
    and is_on_side(last, boxes[exit.to], way.opposite())
}

fn signs(from: Point, to: Point) -> (Int, Int) { ((to.x - from.x).sign(), (to.y - from.y).sign()) }

// This doesn't call `door`, so it checks that too.
fn is_on_side(point: Point, box: Rect, side: Direction) -> Bool {
  is_at_end(point.x, box.left, box.right(), side.columns)
    and is_at_end(point.y, box.top, box.bottom(), side.rows)
}

fn is_at_end(place: Int, low: Int, high: Int, end: Int) -> Bool {
  if end < 0 { place == low } else if end > 0 { place == high } else { low < place < high }
}

// No part of the line touches a zone that isn't at one of its ends.
spec fn avoids_zones(points: [Point], exit: Exit, boxes: [Rect]) -> Bool {
  every at in 1..points.size {
    every zone, box in boxes {
      if zone != exit.from and zone != exit.to {
        not obstacles.touches(points[at - 1], points[at], box)
      }
    }
  }
}

fn check_clear(points: [Point], exit: Exit, zones: Obstacles) -> Bool {
  claim if result { avoids_zones(points, exit, zones.boxes) }

  for at in 1..points.size {
    if not zones.let_through(points[at - 1], points[at], (exit.from, exit.to)) { return false }
  }

  true
}

// How many pixels a diagonal keeps from the zones that it passes.
const clearance = 6

// A point on a route, which is in the gutter just above or below this row.
data Waypoint { point: Point, row: Int }

fn Waypoint.shifted(self, offset: Int) -> Waypoint {
  Waypoint { ..self, point: Point { x: @point.x + offset, y: @point.y + offset } }
}

// Bent diagonals run side by side in a gutter, on tracks that are this many pixels apart.
const track_width = 10

// This has room for three tracks.
const least_gutter = 4 * track_width

// Returns a sheet, and each passage's line on it. The gutters widen until every bent diagonal has a
// track of its own.
fn propose(atlas: Atlas) -> (Sheet, List<List<Point>>) {
  var gutter = least_gutter
  loop {
    page = sheet.measure(atlas, gutter)
    if route_all(atlas, page) is some(lines) { return (page, lines) }
    gutter = (gutter * 3 / 2).round_up(2 * track_width)
  }
}

// A stair or a portal gets an empty line. Returns none if a gutter is too crowded.
fn route_all(atlas: Atlas, page: Sheet) -> List<List<Point>>? {
  var lines = List.filled_by(atlas.passages.size, _ => List<Point>()), router = Router {}
  for index, passage in atlas.passages {
    if atlas.is_corridor(index) {
      lines[index] = try router.route(page, atlas.cells, passage.exit)
    }
  }

  lines
}

// Remembers where earlier corridors have run.
type Router { taken: Set<Point> = Set() }

// A corridor leaves by the side or corner that its direction names, and enters by the opposite one.
// It's straight, unless it's a diagonal with a zone in its way. Then it bends in the gutters, and
// never turns back. Returns none if they have no track left for it.
fn Router.route(edit self, page: Sheet, cells: [Cell], exit: Exit) -> List<Point>? {
  (from, to) = (cells[exit.from], cells[exit.to])
  first = Waypoint { point: door(page.boxes[exit.from], exit.direction), row: from.row }
  last = Waypoint { point: door(page.boxes[exit.to], exit.direction.opposite()), row: to.row }
  panel = page.panel(from.floor)
  if not exit.direction.is_diagonal() or is_clear(panel, first, last, [from, to]) {
    return [first.point, last.point]
  }

  // Follow the gutters, but go straight from each bend for as long as the way is clear.
  track = try @take_track(junctions(panel, from, to, exit.direction), panel.gutter)
  stops = [first] + track + [last]
  var route: List<Point> = [first.point], bend = 0
  for next in 2..stops.size {
    if is_clear(panel, stops[bend], stops[next], [from, to]) { continue }
    bend = next - 1
    route.push(stops[bend].point)
  }

  route + [last.point]
}

// Moves the waypoints onto the free track that's nearest the middle, if the gutters have one.
fn Router.take_track(edit self, middles: [Waypoint], gutter: Int) -> List<Waypoint>? {
  for distance in 0..gutter / 2 by track_width {
    for offset in [-distance, distance] {
      if middles.any(stop => @taken.has(stop.shifted(offset).point)) { continue }
      stops = middles.map(stop => stop.shifted(offset))
      for stop in stops { @taken.add(stop.point) }
      return stops
    }
  }

  none
}

fn door(box: Rect, side: Direction) -> Point {
  Point {
    x: [box.left, box.center().x, box.right()][side.columns + 1],
    y: [box.top, box.center().y, box.bottom()][side.rows + 1],
  }
}

// A staircase of the places where gutters meet, which stays near the straight line. No zone is ever
// between one and the next.
fn junctions(panel: Panel, from: Cell, to: Cell, heading: Direction) -> List<Waypoint> {
  (columns, rows) = ((to.column - from.column).abs(), (to.row - from.row).abs())
  var found = List<Waypoint>(), across = 0, down = 0
  while across < columns and down < rows {
    row = from.row + down * heading.rows
    box = panel.cell(from.column + across * heading.columns, row)
    found.push(Waypoint { point: door(box.grown(panel.gutter / 2), heading), row })
    if (across + 1) * rows <= (down + 1) * columns and (across + 1 < columns or down + 1 == rows) {
      across += 1
    } else {
      down += 1
    }
  }

  found
}

// Whether the straight line between two waypoints misses every zone but the corridor's own.
fn is_clear(panel: Panel, a: Waypoint, b: Waypoint, ends: [Cell]) -> Bool {
  (high, low) = if a.point.y <= b.point.y { (a.point, b.point) } else { (b.point, a.point) }
  for row in min(a.row, b.row)..=max(a.row, b.row) {
    band = panel.cell(0, row).grown(clearance)
    (top, bottom) = (max(band.top, high.y), min(band.bottom(), low.y))
    if top >= bottom { continue }

    (enters, leaves) = (x_at(high, low, top), x_at(high, low, bottom))
    leftmost = (min(enters, leaves) - band.right()).ceil_div(panel.column_pitch())
    rightmost = (max(enters, leaves) - band.left).floor_div(panel.column_pitch())
    for column in leftmost..=rightmost {
      cell = Cell { column, row, floor: panel.floor }
      if panel.occupied.has(cell) and not ends.has(cell) { return false }
    }
  }

  true
}

fn x_at(high: Point, low: Point, y: Int) -> Int {
  high.x + (low.x - high.x) * (y - high.y) / (low.y - high.y)
}
