import ./atlas
import ./samples { world_of }

fn explained(rows: Str) -> Text {
  pair_entries(atlas.build(world_of(rows), 0), :portal).join("\n")
}

test "a contradiction is told as a walk" {
  expect explained("A n B; B n C; C e D; D n A")
    == "P1: D north to A (line 5). Contradiction: from D, north 3 times to C, east to D is a loop that goes east but never west."
  expect explained("A u B; B e A")
    == "P1: B east to A (line 3). Contradiction: from B, east to A, up to B is a loop that goes up but never down."
  expect explained("A d A")
    == "P1: A down to A (line 2). Contradiction: from A, down to A is a loop that goes down but never up."
}

test "a step that the table lacks is told as going against a one-way exit" {
  expect explained("A u B; A e B")
    == "P1: A east to B (line 3). Contradiction: from A, east to B, down to A (against a one-way exit) is a loop that goes down but never up."
  expect explained("A=n=B; C s B; D s C; D e A")
    == "P1: D east to A (line 6). Contradiction: from D, east to A, north to B, north 2 times to D (against one-way exits) is a loop that goes east but never west."
}

test "an exit to its own zone is a contradiction, even if its side is taken" {
  expect explained(each("A n B; A n A", "A s B; A n A"))
    == "P1: A north to A (line 3). Contradiction: from A, north to A is a loop that goes north but never south."
}

test "a collision names the exit that has the side" {
  expect explained("A n B; A n C")
    == "P1: A north to C (line 3). Collision: the north side of A is taken by A north to B (line 2)."
  expect explained("A n C; B n C")
    == "P1: B north to C (line 3). Collision: the south side of C is taken by A north to C (line 2)."
}

test "a two-way portal gives both of its lines" {
  expect explained("A=n=B; A=n=C").starts_with("P1: A north to C (line 4) and back (line 5). ")
}
