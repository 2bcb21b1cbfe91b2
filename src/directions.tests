import ./atlas
import ./journey { Request }
import ./samples { world_of }

// The starting zone is the first.
fn told(rows: Str, from: Str, to: Str) -> Text {
  map = atlas.build(world_of(rows), 0)
  zones = [from, to].map(name => map.world.find(name) else panic("it's in the rows"))
  section(map, journey.plan(map.world, Request { from: zones[0], to: zones[1] })).as_text()
}

test "the heading counts the steps" {
  expect told("A=n=B; B=e=C", "C", "A")
    == "Route from C to A, 2 steps\n  1. C west to B (line 5)\n  2. B south to A (line 3)\n"
  expect told("A=n=B", "A", "B") == "Route from A to B, 1 step\n  1. A north to B (line 2)\n"
  expect told("A n A", "A", "A") == "Route from A to A, 0 steps\n"
  expect told("A,,; B,,", "A", "B") == "No route from A to B\n"
}
