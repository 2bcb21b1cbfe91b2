import ./atlas
import ./samples { ladder, world_of }

test "a short corridor bridges the diagonals that fill its gutter" {
  map = atlas.build(world_of("{ladder(9)}; A0 se B7; A1 se B8; A2 se B9"), 0)
  (under, some(_)) = draw(map, "").cut_text("<title>A4 south to B4") else panic("it's drawn")
  expect under.count(" southeast to ") == 3
}
