import ./atlas
import ./samples { world_of }

test "a short corridor bridges the diagonals that fill its gutter" {
  var rows = ""
  for at in 0..9 {
    rows.add("A{at} e A{at + 1}; B{at} e B{at + 1}; A{at} s B{at}; ")
  }

  map = atlas.build(world_of("{rows}A0 se B7; A1 se B8; A2 se B9"), 0)
  (under, some(_)) = draw(map, "").cut_text("<title>A4 south to B4") else panic("it's drawn")
  expect under.count(" southeast to ") == 3
}
