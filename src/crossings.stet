// Keeps diagonals from hiding one another. Two may only meet to cross, away from any bend, so they
// never share a stretch of line, and one may hide at most a third of the other.
//
// Other corridors are safe. They run down the middle of a row or a column, where no diagonal bends,
// and one that gets past their zones has to cross them steeply for their length.
import ./sheet { Point }

// A corridor's casing covers some of any line that's this close to it: half of its own width of 10,
// and half of the line's 3.
const reach = 6.5
const whole_reach = 7

// A corridor's place in the order of drawing. One with a lower layer is underneath.
pub type Layer = (Int, Size)

// Long corridors go underneath, since they can spare the length that a bridge covers. The search
// for lines and the picture both go by this, so what's hidden is what the search allowed for.
pub fn layer_of(passage: Size, first: Point, last: Point) -> Layer {
  (-taxicab_distance(first, last), passage)
}

// `span` is the distance between its ends, which no line can be shorter than.
pub data Diagonal { passage: Size, layer: Layer, span: F64 }

// A straight part of a diagonal's line.
pub data Leg { diagonal: Diagonal, from: Point, to: Point, length: F64, ends_in_bend: Bool }

// How many pixels are hidden between one diagonal and each other one, by its passage.
pub type Hidden = Map<Size, F64>

// The legs that have been laid. Each tile of the sheet lists those that come near it.
pub type Crossings {
  tile_width: Int,
  tile_height: Int,
  legs: List<Leg> = [],
  tiles: Map<(Int, Int), List<Size>> = Map(),
}

pub fn Crossings.new(tile_width: Int, tile_height: Int) -> Crossings {
  Crossings { tile_width, tile_height }
}

pub fn Crossings.add(edit self, leg: Leg) {
  for tile in @tiles_near(leg) { @tiles.get_or_insert(tile, []).push(@legs.size) }
  @legs.push(leg)
}

// Returns what's hidden where this leg crosses others, or none if it can't be laid. `so_far` has
// the same for the earlier legs of its diagonal.
pub fn Crossings.try_leg(self, leg: Leg, so_far: Hidden) -> Hidden? {
  if @tiles.get((@column_at(leg.to.x), @row_at(leg.to.y))) is some(near) {
    if near.any(index => bends_on(leg, @legs[index])) { return none }
  }

  var added = Hidden(), met = Set<Size>()
  for tile in @tiles_near(leg) {
    for index in @tiles.get(tile) else continue {
      other = @legs[index]
      if is_aside(leg, other) or met.has(index) { continue }
      met.add(index)
      if bends_on(other, leg) { return none }

      (under, over) = if leg.diagonal.layer < other.diagonal.layer {
        (leg, other)
      } else {
        (other, leg)
      }

      passage = other.diagonal.passage
      added.get_or_insert(passage, 0.0) += covered(under, over)
      if 3.0 * (added[passage] + (so_far.get(passage) else 0.0)) > under.diagonal.span {
        return none
      }
    }
  }

  added
}

fn Crossings.tiles_near(self, leg: Leg) -> List<(Int, Int)> {
  (high, low) = if leg.from.y <= leg.to.y { (leg.from, leg.to) } else { (leg.to, leg.from) }
  var found = List<(Int, Int)>()
  for row in @row_at(high.y - whole_reach)..=@row_at(low.y + whole_reach) {
    top = max(row * @tile_height - whole_reach, high.y)
    bottom = min((row + 1) * @tile_height + whole_reach, low.y)
    (enters, leaves) = if high.y == low.y {
      (high.x, low.x)
    } else {
      (x_at(high, low, top), x_at(high, low, bottom))
    }

    (left, right) = (min(enters, leaves) - whole_reach, max(enters, leaves) + whole_reach)
    for column in @column_at(left)..=@column_at(right) { found.push((column, row)) }
  }

  found
}

fn Crossings.column_at(self, x: Int) -> Int { x.floor_div(@tile_width) }
fn Crossings.row_at(self, y: Int) -> Int { y.floor_div(@tile_height) }

// Where the line through two points is at this height.
pub fn x_at(high: Point, low: Point, y: Int) -> Int {
  high.x + (low.x - high.x) * (y - high.y) / (low.y - high.y)
}

pub fn distance(a: Point, b: Point) -> F64 {
  (F64(b.x - a.x) * F64(b.x - a.x) + F64(b.y - a.y) * F64(b.y - a.y)).sqrt()
}

// Measured across and then down, which is as far for a bent line as for a straight one.
pub fn taxicab_distance(a: Point, b: Point) -> Int { (b.x - a.x).abs() + (b.y - a.y).abs() }

// How far a point is along a leg, and how far to one side.
fn Leg.locate(self, point: Point) -> (F64, F64) {
  (across, down) = (F64(@to.x - @from.x), F64(@to.y - @from.y))
  (x, y) = (F64(point.x - @from.x), F64(point.y - @from.y))
  ((x * across + y * down) / @length, (y * across - x * down) / @length)
}

// Whether `other` is all on one side of the leg's line, and out of its reach.
fn is_aside(leg: Leg, other: Leg) -> Bool {
  (first, last) = (leg.locate(other.from).1, leg.locate(other.to).1)
  min(first, last) > reach or max(first, last) < -reach
}

fn bends_on(leg: Leg, other: Leg) -> Bool {
  (along, aside) = other.locate(leg.to)
  beyond = max(max(-along, along - other.length), 0.0)
  leg.ends_in_bend and beyond * beyond + aside * aside <= reach * reach
}

// The length of the part of `under` that's within reach of `over`.
fn covered(under: Leg, over: Leg) -> F64 {
  (start, end) = (over.locate(under.from), over.locate(under.to))
  along = within(start.0, end.0, -reach, over.length + reach)
  aside = within(start.1, end.1, -reach, reach)
  max(min(along.1, aside.1) - max(along.0, aside.0), 0.0) * under.length
}

// On the way from `start` to `end`, the fractions at which it gets between the limits and leaves.
fn within(start: F64, end: F64, low: F64, high: F64) -> (F64, F64) {
  if start == end {
    return if low <= start <= high { (0.0, 1.0) } else { (0.0, 0.0) }
  }

  (a, b) = ((low - start) / (end - start), (high - start) / (end - start))
  (max(min(a, b), 0.0), min(max(a, b), 1.0))
}
