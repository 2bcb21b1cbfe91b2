import random
import ./atlas { Atlas }
import ./samples { Row, world_from, world_of }

// Draws a floor with one letter for each zone and a slash between rows.
fn sketch(rows: Str, floor: Int = 0) -> Text {
  map = atlas.build(world_of(rows), 0)
  var lines = List<List<Text>>()
  for zone, cell in map.cells {
    if cell.floor != floor { continue }
    lines.grow_to(cell.row + 1, [])
    lines[cell.row].grow_to(cell.column + 1, ".")
    lines[cell.row][cell.column] = map.world.names[zone]
  }

  lines.map(line => line.join("")).join("/")
}

fn floors(rows: Str) -> List<Int> { atlas.build(world_of(rows), 0).cells.map(cell => cell.floor) }

fn is_between(end: Int, middle: Int, other_end: Int) -> Bool {
  min(end, other_end) <= middle <= max(end, other_end)
}

fn expect_sound(map: Atlas) { expect_sound_at(map, map.cells) }

fn expect_sound_at(map: Atlas, cells: [Cell]) {
  expect Set.of(cells).size == cells.size
  for index, passage in map.passages {
    if map.reasons[index] is not none { continue }
    (from, to, way) = (cells[passage.exit.from], cells[passage.exit.to], passage.exit.direction)
    expect (to.floor - from.floor).sign() == way.floors
    if way.is_stair() { continue }
    expect (to.column - from.column).sign() == way.columns
      and (to.row - from.row).sign() == way.rows
    if way.columns != 0 and way.rows != 0 { continue }
    touched = cells.count(cell => {
      cell.floor == from.floor
        and is_between(from.column, cell.column, to.column)
        and is_between(from.row, cell.row, to.row)
    })

    expect touched == 2
  }
}

test "a corridor stretches to close a loop" {
  expect sketch("A e B; B e C; C s D; D w E; E n A") == "ABC/E.D"
}

test "a corridor stretches to keep two zones apart" {
  expect sketch("A s D; D e E; A e B; B s C") == "AB/.C/DE"
  expect sketch("A e B; B s C; A s D; D e E") == "A.B/DEC"
}

test "a corridor is no longer than it has to be" {
  expect sketch("A e B; B e C; C s D; D w E") == "ABC/.ED"
}

test "a straight corridor stretches before a diagonal one does" {
  expect sketch("A e B; B e C; C e D; A se E; E e F; F ne D") == "ABCD/.EF"
  expect sketch("A e B; B e C; C e D; D e G; A se E; E e F; F ne G") == "ABCDG/.E.F"
}

test "a stair is no longer than it has to be" {
  expect floors("A u B; B u C; D u C") == [0, 1, 2, 1]
}

test "stairs lead to other floors" {
  expect floors("A u B; B e C; C u D; A d E") == [0, 1, 1, 2, -1]
  expect floors("A u B; B u C; A u C") == [0, 1, 2]
}

test "a zone behind a portal stays on its floor" {
  expect floors("A d B; B n C; B n D") == [0, -1, -1, -1]
}

test "islands on one floor have a gap between them" {
  expect sketch("A,,; B s C; C s D") == "B.A/C/D"
}

test "any table gets a sound layout" (rows: List<Row>) {
  expect_sound(atlas.build(world_from(rows), 0))
}

test "large tangled worlds get sound layouts" {
  expect_sound(atlas.build(samples.wandering_world(each(0..20), 120), 0))
}

test "a layout is sound wherever its effort runs out" (seed: u8, effort: u16) {
  map = atlas.build(samples.wandering_world(Int(seed), 60), 0)
  var drawn = List<Exit>(), undrawn = List<Exit>()
  for index, passage in map.passages {
    if map.reasons[index] is none { drawn.push(passage.exit) } else { undrawn.push(passage.exit) }
  }

  expect_sound_at(map, place(map.cells.size, drawn, undrawn, Effort(Int(effort) / 8)))
}

// Counts the places where a north-south corridor crosses an east-west one.
fn crossings(map: Atlas) -> Int {
  var spans = List<(Cell, Cell)>()
  for index, passage in map.passages {
    if map.reasons[index] is none {
      spans.push((map.cells[passage.exit.from], map.cells[passage.exit.to]))
    }
  }

  spans.sum(((a, b)) => spans.count(((c, d)) => {
    a.row == b.row
      and c.column == d.column
      and a.floor == c.floor
      and min(a.column, b.column) < c.column < max(a.column, b.column)
      and min(c.row, d.row) < a.row < max(c.row, d.row)
  }))
}

test "a spiral winds inward without crossing itself" {
  expect sketch("A e B; B s C; C w D; D n E; E e F; F s G") == ".AB/EF/.G/D.C"
}

test "branching roads with no loops never cross" {
  var rng = random.new(each(0..20)), rows = List<Text>()
  for zone in 1..100 {
    rows.push("Z{zone - 1 - rng.below(min(zone, 3))}={["n", "e", "s", "w"][rng.below(4)]}=Z{zone}")
  }

  expect crossings(atlas.build(world_of(rows.join(";")), 0)) == 0
}

test "corridors that have to cross do, and stay corridors" {
  ring = "A e N; N e B; B s E; E s C; C w S; S w D; D n W; W n A"
  map = atlas.build(world_of("{ring}; N s S; W e E"), 0)
  expect crossings(map) == 1 and map.reasons.all(reason => reason is none)
}

test "two diagonals that needn't cross don't" {
  expect sketch("A e B; A se C; B sw D") == "A..B/.CD"
}
