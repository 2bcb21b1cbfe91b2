import graph
import random
import ./compass { Axis, Direction }
import ./passages
import ./samples { Row, world_from, world_of }
import ./world { World }

fn portal_lines(world: World) -> List<Int> {
  ways = passages.pair_up(world.exits)
  var lines = List<Int>()
  for index, reason in choose(world.names.size, ways) {
    if reason is not none { lines.push(world.line_of(ways[index].exit)) }
  }

  lines
}

// Tries to give the zones coordinates, by moving them until no exit objects.
fn can_be_drawn(zone_count: Size, exits: [Exit]) -> Bool {
  ends = exits + exits.map(exit => exit.reversed())
  for end in ends {
    sharing = ends.count(other => other.from == end.from and other.direction == end.direction)
    if sharing > 1 and end.direction.floors == 0 { return false }
  }

  Axis.all.all(axis => {
    binding = ends.filter(end => axis == :floor or end.direction.floors == 0)
    var at = List.filled(zone_count, 0)
    for _ in 0..=zone_count {
      for end in binding {
        step = end.direction.along(axis)
        if step >= 0 { at[end.to] = max(at[end.to], at[end.from] + step) }
      }
    }

    binding.all(end => (at[end.to] - at[end.from]).sign() == end.direction.along(axis))
  })
}

test "uneven loops stretch, and need no portal" {
  expect portal_lines(world_of("A n B; B n C; C e D; D s E; E w A")).is_empty()
  expect portal_lines(world_of("A u B; B u C; C e D; D d E; E w A")).is_empty()
  expect portal_lines(world_of("A u B; A u C")).is_empty()
}

test "stairs needn't line up" {
  expect portal_lines(world_of("A e B; B u C; C e D; D d A")).is_empty()
}

test "one exit of an impossible loop becomes a portal" {
  expect portal_lines(world_of("A n B; B n C; C n A")) == [4]
  expect portal_lines(world_of("A n B; B e C; C s A")) == [4]
  expect portal_lines(world_of("A u B; B e A")) == [3]
  expect portal_lines(world_of("A n A")) == [2]
}

test "a one-way passage gives way to a two-way one" {
  expect portal_lines(world_of("A n B; A=n=C")) == [2]
}

test "the rest can be drawn, and no portal could join them" (rows: List<Row>) {
  world = world_from(rows)
  ways = passages.pair_up(world.exits)
  var kept = List<Exit>(), refused = List<Exit>()
  for index, reason in choose(world.names.size, ways) {
    if reason is none { kept.push(ways[index].exit) } else { refused.push(ways[index].exit) }
  }

  expect can_be_drawn(world.names.size, kept)
  for exit in refused { expect not can_be_drawn(world.names.size, kept + [exit]) }
}

test "the quick look finds just the worlds that need no portal" (rows: List<Row>) {
  for count in 0..=min(rows.size, 12) {
    world = world_from(rows[..count])
    exits = passages.pair_up(world.exits).map(way => way.exit)
    expect geometry.all_fit(world.names.size, exits) == can_be_drawn(world.names.size, exits)
  }
}

// A grid of zones named by column and row, with two-way corridors.
fn grid(size: Int) -> Text {
  var rows = List<Text>()
  for a in 0..size {
    for b in 1..size {
      rows.extend(["{b - 1}.{a}=e={b}.{a}", "{a}.{b - 1}=s={a}.{b}"])
    }
  }

  rows.join(";")
}

test "one wrong passage is the only portal, even if it's listed first" {
  expect portal_lines(world_of("4.0=e=0.3; {grid(5)}")) == [2]
  expect portal_lines(world_of("1.1=e=3.1; {grid(5)}")) == [2]
  expect portal_lines(world_of("4.4=u=0.0; {grid(5)}")) == [2]
}

test "a passage that would cost two portals becomes one itself" {
  // The roads are too long for a look at the neighborhood to tell which is wrong.
  var rows: List<Text> = ["West=w=East"]
  for (road, out, back) in [("N", "ne", "se"), ("S", "se", "ne")] {
    rows.extend(["West={out}={road}0", "{road}150={back}=East"])
    for at in 0..150 { rows.push("{road}{at}=e={road}{at + 1}") }
  }

  expect portal_lines(world_of(rows.join(";"))) == [2]
}

test "of two ramps that are as narrow, the one with the later rows gives way" {
  floors = "A2 w A1; B1 e B2; A2 u B1; A2 u B2; A1 u B1"
  (lower, upper) = ("A2 e M1; A2 se M2", "M1 e B1; M2 ne B1")
  expect ramp_lines("{floors}; {lower}; {upper}") == [9, 10]
  expect ramp_lines("{floors}; {upper}; {lower}") == [9, 10]
}

fn ramp_lines(rows: Str) -> List<Int> {
  world = world_of(rows)
  ways = passages.pair_up(world.exits)
  ranking = List.filled_by(ways.size, index => Size(index))
  ramp = ramps.cheapest_cut(world.names.size, ways, ranking, 3) else return []
  ramp.map(index => world.line_of(ways[index].exit))
}

type Side = Int where 1 <= it <= 8
type Tenths = Int where 0 <= it <= 10
type StairCount = Int where 1 <= it <= 30

// Two patchy floors, as if they lay side by side. The ramp is what joins them where they meet.
data Storeys {
  width: Side,
  height: Side,
  fullness: Tenths,
  ramp_fullness: Tenths,
  one_way: Tenths,
  stairs: StairCount,
}

test "two floors lose no more exits than their ramp or their stairs have" (
  shape: Storeys,
  seed: u16,
) {
  var rng = random.new(seed), neighbors = List<Exit>()
  Storeys { width, height, .. } = shape
  area = width * height
  for zone in 0..2 * area {
    for direction in [Direction.south, Direction.east, Direction.northeast, Direction.southeast] {
      (column, row) = (zone / height + direction.columns, zone % height + direction.rows)
      if column < 2 * width and 0 <= row < height {
        neighbors.push(Exit { from: zone, direction, to: column * height + row })
      }
    }
  }

  rng.shuffle(edit neighbors)
  var joined = graph.UnionFind.new(), exits = List<Exit>()
  for exit in neighbors {
    is_kept = if exit.from / area != exit.to / area {
      rng.below(10) < shape.ramp_fullness
    } else {
      joined.union(exit.from, exit.to) or rng.below(10) < shape.fullness
    }

    if is_kept { exits.push(exit) }
  }

  direction: Direction = if rng.below(2) == 0 { :up } else { :down }
  exits.extend(
    Set.of(List.filled_by(shape.stairs, _ => Exit {
      from: rng.below(area),
      direction,
      to: area + rng.below(area),
    })).keys()
  )

  rng.shuffle(edit exits)
  ways = exits.map(exit => Passage {
    exit: if rng.below(2) == 0 { exit } else { exit.reversed() },
    is_two_way: rng.below(10) >= shape.one_way,
  })

  var stairs = 0, ramp = 0, lost = 0
  for index, reason in choose(2 * area, ways) {
    (exit, count) = (ways[index].exit, ways[index].exits().size)
    if reason is not none { lost += count }
    if exit.from / area == exit.to / area { continue }
    if exit.direction.is_stair() { stairs += count } else { ramp += count }
  }

  expect lost <= min(stairs, ramp)
}

// The steps that it takes to admit these exits in this order, for each of them.
fn steps_for_each(zone_count: Size, exits: [Exit]) -> Int {
  ways = exits.map(exit => Passage { exit, is_two_way: true })
  admit_in_order(zone_count, ways, List.filled_by(ways.size, index => Size(index))).steps
    / ways.size
}

test "a long road north is no more work than one south" {
  north = List.filled_by(2000, at => Exit { from: at, direction: :north, to: at + 1 })
  south = north.map(exit => Exit { ..exit, direction: :south })
  expect steps_for_each(2001, north) == steps_for_each(2001, south)
}

type Listing = outward | homeward | shuffled

test "a world with no loops takes work in proportion to its size" (
  first: Direction,
  turns: List<Direction>,
  branches: Bool,
  listing: Listing,
) {
  var rng = random.new(0), pattern = [first] + turns
  var exits = List.filled_by(500, at => Exit {
    from: if branches { max(at - rng.below(3), 0) } else { at },
    direction: pattern[at % pattern.size],
    to: at + 1,
  })

  if listing == :homeward { exits.reverse() }
  if listing == :shuffled { rng.shuffle(edit exits) }
  expect steps_for_each(501, exits) <= 2 * steps_to_admit + 10
}
