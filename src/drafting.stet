// Searches for a line for each corridor, which bends around zones and other diagonals if it has to.
// This only proposes the lines, and corridors.stet checks them.
import ./atlas { Atlas }
import ./compass { Cell, Direction }
import ./crossings { Crossings, Diagonal, Hidden, Leg }
import ./sheet { Panel, Point, Rect, Sheet }
import ./world { Exit }

// How many pixels a diagonal keeps from the zones that it passes.
const clearance = 6

// A point on a line, which is in the gutter just above or below this row.
data Waypoint { point: Point, row: Int }

fn Waypoint.shifted(self, offset: Point) -> Waypoint {
  Waypoint { ..self, point: Point { x: @point.x + offset.x, y: @point.y + offset.y } }
}

// Bent diagonals run side by side in a gutter, on tracks that are this many pixels apart.
const track_width = 10

// This has room for three tracks.
const least_gutter = 4 * track_width

// Returns a sheet, and each passage's line on it. The gutters widen until every diagonal has a line
// that can be followed.
pub fn propose(atlas: Atlas) -> (Sheet, List<List<Point>>) {
  var gutter = least_gutter
  loop {
    page = sheet.measure(atlas, gutter)
    if draft_all(atlas, page) is some(lines) { return (page, lines) }
    gutter = (gutter * 3 / 2).round_up(2 * track_width)
  }
}

// A corridor leaves by the side or corner that its direction names, and enters by the opposite one.
// It's straight, unless it's a diagonal with a zone or another diagonal in its way. A stair or a
// portal gets an empty line. Returns none if a gutter is too crowded.
fn draft_all(atlas: Atlas, page: Sheet) -> List<List<Point>>? {
  var lines = List.filled_by(atlas.passages.size, _ => List<Point>()), courses = List<Course>()
  for index, passage in atlas.passages {
    if not atlas.is_corridor(index) { continue }
    course = Course(page, atlas.cells, index, passage.exit)
    lines[index] = [course.first.point, course.last.point]
    if passage.exit.direction.is_diagonal() { courses.push(course) }
  }

  // A typical diagonal should be in only a few tiles.
  (pitch, parts) = (page.panels[0].column_pitch(), 16 * max(courses.size, 1))
  width = courses.sum(course => (course.last.point.x - course.first.point.x).abs()) / parts
  height = courses.sum(course => (course.last.point.y - course.first.point.y).abs()) / parts
  var laid = Crossings(pitch + width, pitch + height)

  // Short diagonals go first, since they have the least room to bend.
  var to_bend = List<Course>()
  for course in courses.sorted_by(course => course.length()) {
    leg = course.leg(course.first.point, course.last.point)
    is_straight = is_clear(page.panel(course.ends[0].floor), course.first, course.last, course.ends)
      and laid.try_leg(leg, Hidden()) is not none
    if is_straight { laid.add(leg) } else { to_bend.push(course) }
  }

  offsets = track_offsets(page.panels[0].gutter)
  for course in to_bend {
    points = try course.bend(page.panel(course.ends[0].floor), offsets, laid)
    for at in 1..points.size { laid.add(course.leg(points[at - 1], points[at])) }
    lines[course.diagonal.passage] = points
  }

  lines
}

// Where a corridor has to go.
data Course {
  diagonal: Diagonal,
  heading: Direction,
  ends: [Cell; 2],
  first: Waypoint,
  last: Waypoint,
}

fn Course.new(page: Sheet, cells: [Cell], passage: Size, exit: Exit) -> Course {
  (from, to) = (cells[exit.from], cells[exit.to])
  first = door(page.boxes[exit.from], exit.direction)
  last = door(page.boxes[exit.to], exit.direction.opposite())
  layer = crossings.layer_of(passage, first, last)
  Course {
    diagonal: Diagonal { passage, layer, span: crossings.distance(first, last) },
    heading: exit.direction,
    ends: [from, to],
    first: Waypoint { point: first, row: from.row },
    last: Waypoint { point: last, row: to.row },
  }
}

fn Course.length(self) -> Int { crossings.taxicab_distance(@first.point, @last.point) }

fn Course.leg(self, from: Point, to: Point) -> Leg {
  Leg {
    diagonal: @diagonal,
    from,
    to,
    length: crossings.distance(from, to),
    ends_in_bend: to != @last.point,
  }
}

// Where a bend may be, measured from the middle of a junction, nearest first. Each ring of tracks
// offers its corners and a place on each side. Those places curve, so no one line takes them all.
fn track_offsets(gutter: Int) -> List<Point> {
  var offsets: List<Point> = [Point { x: 0, y: 0 }]
  for ring in 1..gutter / 2 / track_width {
    for along in [(ring - 1).isqrt(), ring] {
      (a, b) = (along * track_width, ring * track_width)
      for (x, y) in [(-a, -b), (a, b), (-b, a), (b, -a)] { offsets.push(Point { x, y }) }
    }
  }

  offsets
}

// Wider gutters cost the whole map, so even a short diagonal gets this many tries at its legs.
const least_tries = 30_000

// The start of a line that's being tried, or one of its bends.
data Bend {
  waypoint: Waypoint,
  stop: Size,       // which of the course's stops it's at
  in_sight: Size,   // how many more of those it could go straight to, which is at least one
  hidden: Hidden,   // what the leg that leads here hides, or has hidden
  stride: Size,     // how many stops ahead the next leg to try ends
  track: Size = 0,  // and at which of the offsets
}

fn Bend.new(waypoint: Waypoint, stop: Size, in_sight: Size, take hidden: Hidden) -> Bend {
  Bend { waypoint, stop, in_sight, hidden, stride: in_sight }
}

// Returns the stop and the track at which to end the next leg. On each track in turn, it tries the
// furthest stop in sight, then one half as far, and so on down to the very next.
fn Bend.next_try(edit self) -> (Size, Size) {
  (stop, track) = (@stop + @stride, @track)
  if @stride > 1 { @stride /= 2 } else { (@stride, @track) = (@in_sight, @track + 1) }
  (stop, track)
}

// Follows the gutters and never turns back, but goes straight from each bend for as long as the way
// is clear. Where another diagonal is in the way, it tries bending sooner, then other tracks, and
// then moving the bend before. Returns none if that keeps failing.
fn Course.bend(self, panel: Panel, offsets: [Point], laid: Crossings) -> List<Point>? {
  stops = [@first] + junctions(panel, @ends[0], @ends[1], @heading) + [@last]
  var line: List<Bend> = [Bend(@first, 0, @count_in_sight(panel, @first, stops[1..]), Hidden())]
  var hidden = Hidden(), dead_ends = Set<Point>()

  // This grows faster than the number of tracks, so in wide enough gutters it's always enough.
  for _ in 0..least_tries + 16 * stops.size + panel.gutter * panel.gutter.bit_width() {
    if line.is_empty() { break }
    edit here = line[line.size - 1]
    if here.track == offsets.size {
      dead_ends.add(here.waypoint.point)
      for passage, length in here.hidden { hidden[passage] -= length }
      _ = line.pop()
      continue
    }

    (stop, track) = here.next_try()
    next = stops[stop].shifted(offsets[track])
    is_last = stop == stops.size - 1
    if (is_last and next != @last) or dead_ends.has(next.point) { continue }
    if not goes(@heading, here.waypoint.point, next.point) { continue }
    added = laid.try_leg(@leg(here.waypoint.point, next.point), hidden) else continue
    if not is_clear(panel, here.waypoint, next, @ends) { continue }
    if is_last { return line.map(bend => bend.waypoint.point) + [next.point] }

    for passage, length in added { hidden.get_or_insert(passage, 0.0) += length }
    line.push(Bend(next, stop, @count_in_sight(panel, next, stops[stop + 1..]), added))
  }

  none
}

// How many stops ahead it gets before a zone is in the way. Far off, it doesn't look at every one.
fn Course.count_in_sight(self, panel: Panel, from: Waypoint, ahead: [Waypoint]) -> Size {
  var count = 1
  while count < ahead.size {
    further = min(count + 1 + count / 8, ahead.size)
    if not is_clear(panel, from, ahead[further - 1], @ends) { break }
    count = further
  }

  count
}

fn goes(heading: Direction, from: Point, to: Point) -> Bool {
  (to.x - from.x) * heading.columns >= 0 and (to.y - from.y) * heading.rows >= 0
}

fn door(box: Rect, side: Direction) -> Point {
  Point {
    x: [box.left, box.center().x, box.right()][side.columns + 1],
    y: [box.top, box.center().y, box.bottom()][side.rows + 1],
  }
}

// A staircase of the places where gutters meet, which stays near the straight line. No zone is ever
// between one and the next.
fn junctions(panel: Panel, from: Cell, to: Cell, heading: Direction) -> List<Waypoint> {
  (columns, rows) = ((to.column - from.column).abs(), (to.row - from.row).abs())
  var found = List<Waypoint>(), across = 0, down = 0
  while across < columns and down < rows {
    row = from.row + down * heading.rows
    box = panel.cell(from.column + across * heading.columns, row)
    found.push(Waypoint { point: door(box.grown(panel.gutter / 2), heading), row })
    if (across + 1) * rows <= (down + 1) * columns and (across + 1 < columns or down + 1 == rows) {
      across += 1
    } else {
      down += 1
    }
  }

  found
}

// Whether the straight line between two waypoints misses every zone but the corridor's own.
fn is_clear(panel: Panel, a: Waypoint, b: Waypoint, ends: [Cell]) -> Bool {
  (high, low) = if a.point.y <= b.point.y { (a.point, b.point) } else { (b.point, a.point) }
  for row in min(a.row, b.row)..=max(a.row, b.row) {
    band = panel.cell(0, row).grown(clearance)
    (top, bottom) = (max(band.top, high.y), min(band.bottom(), low.y))
    if top >= bottom { continue }

    (enters, leaves) = (crossings.x_at(high, low, top), crossings.x_at(high, low, bottom))
    leftmost = (min(enters, leaves) - band.right()).ceil_div(panel.column_pitch())
    rightmost = (max(enters, leaves) - band.left).floor_div(panel.column_pitch())
    for column in leftmost..=rightmost {
      cell = Cell { column, row, floor: panel.floor }
      if panel.occupied.has(cell) and not ends.has(cell) { return false }
    }
  }

  true
}
