// A leg of a diagonal that's this long in all. The longer of two is underneath.
fn leg(passage: Size, span: Int, ends: [Int; 4], ends_in_bend: Bool = false) -> Leg {
  (from, to) = (Point { x: ends[0], y: ends[1] }, Point { x: ends[2], y: ends[3] })
  diagonal = Diagonal { passage, layer: (-span, passage), span: F64(span) }
  Leg { diagonal, from, to, length: distance(from, to), ends_in_bend }
}

fn allows(laid: Leg, other: Leg, so_far: Hidden = Hidden(), tile_size: Int = 50) -> Bool {
  var crossings = Crossings(2 * tile_size, tile_size)
  crossings.add(laid)
  crossings.try_leg(other, so_far) is not none
}

test "a crossing may hide up to a third of the line that's underneath" {
  // Each is within reach of the other for 130 pixels.
  level = [0, 0, 300, 0]
  slanted = [0, -15, 300, 15]
  expect allows(leg(0, 300, level), leg(1, 400, slanted))
  expect allows(leg(0, 400, level), leg(1, 300, slanted))
  expect not allows(leg(0, 300, level), leg(1, 380, slanted))
  expect not allows(leg(0, 380, level), leg(1, 300, slanted))
}

test "all that one diagonal hides of another is added up" {
  (level, upright) = (leg(0, 300, [0, 0, 300, 0]), leg(1, 200, [100, -50, 100, 50]))
  expect allows(level, upright, Map.of_pairs([(0, 86.0)]))
  expect not allows(level, upright, Map.of_pairs([(0, 88.0)]))
}

test "no bend may lie on another line, whichever is laid first" {
  level = leg(0, 9000, [0, 0, 300, 0])
  gap = each(0..10)
  bent = leg(1, 9000, [100, 50, 150, gap], ends_in_bend: true)
  expect allows(level, bent) == (gap >= 7) and allows(bent, level) == (gap >= 7)
}

type Place = Int where 0 <= it <= 60
type TileSize = Int where 1 <= it <= 40

test "the size of the tiles makes no difference" (
  a: [Place; 4],
  b: [Place; 4],
  span: u8,
  size: TileSize,
) {
  one = leg(0, Int(span), [a[0], a[1], a[2], a[3]], ends_in_bend: true)
  other = leg(1, 0, [b[0], b[1], b[2], b[3]], ends_in_bend: true)
  if one.length == 0.0 or other.length == 0.0 { return }
  expect allows(one, other, tile_size: size) == allows(one, other, tile_size: 1000)
}
