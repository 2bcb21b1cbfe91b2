// The line that a corridor follows on the sheet.
import ./compass { Cell, Direction }
import ./sheet { Panel, Point, Rect, Sheet }
import ./world { Exit }

// How many pixels a diagonal keeps from the zones that it passes.
const clearance = 6

// A point on a route, which is in the gutter just above or below this row.
data Waypoint { point: Point, row: Int }

// A gutter has three tracks, this many pixels from its middle, so bent diagonals can run side by
// side.
const tracks = [0, -10, 10]

// Remembers where earlier corridors have run.
pub type Router { taken: Set<Point> = Set() }

pub fn Router.new() -> Router { Router {} }

// A corridor leaves by the side or corner that its direction names, and enters by the opposite one.
// It's straight, unless it's a diagonal with a zone in its way. Then it bends in the gutters, and
// never turns back.
pub fn Router.route(edit self, page: Sheet, cells: [Cell], exit: Exit) -> List<Point> {
  (from, to) = (cells[exit.from], cells[exit.to])
  first = Waypoint { point: door(page.boxes[exit.from], exit.direction), row: from.row }
  last = Waypoint { point: door(page.boxes[exit.to], exit.direction.opposite()), row: to.row }
  panel = page.panel(from.floor)
  if not exit.direction.is_diagonal() or is_clear(panel, first, last, [from, to]) {
    return [first.point, last.point]
  }

  // Follow the gutters, but go straight from each bend for as long as the way is clear.
  stops = [first] + @take_track(junctions(panel, from, to, exit.direction)) + [last]
  var route: List<Point> = [first.point], bend = 0
  for next in 2..stops.size {
    if is_clear(panel, stops[bend], stops[next], [from, to]) { continue }
    bend = next - 1
    route.push(stops[bend].point)
  }

  route + [last.point]
}

// Moves the waypoints onto the track that earlier corridors have used least.
fn Router.take_track(edit self, middles: [Waypoint]) -> List<Waypoint> {
  choices = tracks.map(offset => middles.map(stop => {
    Waypoint { ..stop, point: Point { x: stop.point.x + offset, y: stop.point.y + offset } }
  }))

  best = choices.find_min_by(stops => stops.count(stop => @taken.has(stop.point)))
    else panic("there are tracks")
  for stop in choices[best] { @taken.add(stop.point) }
  choices[best]
}

fn door(box: Rect, side: Direction) -> Point {
  Point {
    x: [box.left, box.center().x, box.right()][side.columns + 1],
    y: [box.top, box.center().y, box.bottom()][side.rows + 1],
  }
}

// A staircase of the places where gutters meet, which stays near the straight line. No zone is ever
// between one and the next.
fn junctions(panel: Panel, from: Cell, to: Cell, heading: Direction) -> List<Waypoint> {
  (columns, rows) = ((to.column - from.column).abs(), (to.row - from.row).abs())
  var found = List<Waypoint>(), across = 0, down = 0
  while across < columns and down < rows {
    row = from.row + down * heading.rows
    box = panel.cell(from.column + across * heading.columns, row)
    found.push(Waypoint { point: door(box.grown(sheet.gutter / 2), heading), row })
    if (across + 1) * rows <= (down + 1) * columns and (across + 1 < columns or down + 1 == rows) {
      across += 1
    } else {
      down += 1
    }
  }

  found
}

// Whether the straight line between two waypoints misses every zone but the corridor's own.
fn is_clear(panel: Panel, a: Waypoint, b: Waypoint, ends: [Cell]) -> Bool {
  (high, low) = if a.point.y <= b.point.y { (a.point, b.point) } else { (b.point, a.point) }
  for row in min(a.row, b.row)..=max(a.row, b.row) {
    band = panel.cell(0, row).grown(clearance)
    (top, bottom) = (max(band.top, high.y), min(band.bottom(), low.y))
    if top >= bottom { continue }

    (enters, leaves) = (x_at(high, low, top), x_at(high, low, bottom))
    leftmost = (min(enters, leaves) - band.right()).ceil_div(sheet.column_pitch)
    rightmost = (max(enters, leaves) - band.left).floor_div(sheet.column_pitch)
    for column in leftmost..=rightmost {
      cell = Cell { column, row, floor: panel.floor }
      if panel.occupied.has(cell) and not ends.has(cell) { return false }
    }
  }

  true
}

fn x_at(high: Point, low: Point, y: Int) -> Int {
  high.x + (low.x - high.x) * (y - high.y) / (low.y - high.y)
}
