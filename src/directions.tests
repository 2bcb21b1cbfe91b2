import ./atlas
import ./journey { Request }
import ./samples { world_of }
import ./world { Zone }

// The starting zone is the first.
fn told(rows: Str, from: Str, to: Str, avoided: List<Text> = []) -> Text {
  map = atlas.build(world_of(rows), 0)
  request = Request {
    from: zone_in(map, from),
    to: zone_in(map, to),
    avoided: Set.of(avoided.map(name => zone_in(map, name))),
  }

  section(map, journey.plan(map.world, request)).as_text()
}

fn zone_in(map: Atlas, name: Str) -> Zone { map.world.find(name) else panic("it's in the rows") }

test "the heading counts the steps" {
  expect told("A=n=B; B=e=C", "C", "A")
    == "Route from C to A, 2 steps\n  1. C west to B (line 5)\n  2. B south to A (line 3)\n"
  expect told("A=n=B", "A", "B") == "Route from A to B, 1 step\n  1. A north to B (line 2)\n"
  expect told("A n A", "A", "A") == "Route from A to A, 0 steps\n"
  expect told("A,,; B,,", "A", "B") == "No route from A to B\n"
}

fn first_step(rows: Str, from: Str, to: Str) -> Text { told(rows, from, to).lines()[1].trim() }

test "a stair or a portal has its label from either end" {
  expect first_step("A=u=B; B=u=C", "C", "B") == "1. C down to B (line 5), by S2"
  expect first_step("A=n=B; A=n=C", "C", "A") == "1. C south to A (line 5), by P1"
  expect first_step("A=n=B; A=u=B; B=u=C", "B", "C") == "1. B up to C (line 6), by S1"
}

test "a step is one way unless an exit comes straight back" {
  expect first_step("A n B; B e A", "A", "B") == "1. A north to B (line 2), one way"
}

test "another exit that way may be a stair or a loop, but not a repeated row" {
  expect first_step("A=d=B; A=d=C", "A", "B")
    == "1. A down to B (line 2), by S1, not the only exit down"
  expect first_step("A=n=B; A n A", "A", "B") == "1. A north to B (line 2), not the only exit north"
  expect first_step("A=n=B; A n B; C n B", "A", "B") == "1. A north to B (line 2)"
}

test "the point of no return goes by the starting zone, and not by the route's ends" {
  rows = "A n B; B n C; D e A"
  expect first_step(rows, "A", "C") == "1. A north to B (line 2), one way, point of no return"
  expect first_step(rows, "B", "C") == "1. B north to C (line 3), one way"
  expect first_step(rows, "D", "A") == "1. D east to A (line 4), one way"
}

test "only an exit on the way to the player cuts them off, and there may be none" {
  rows = "A d Pit; A n Trap; Trap=n=Far; Far e Pit; Pit d Deep; Isle e Pit; A e Other"
  expect told(rows, "Far", "A")
    == "No route from Far to A\n  Cut off by: A north to Trap (line 3)\n"
  expect told(rows, "Pit", "A")
    == "No route from Pit to A\n  Cut off by: A down to Pit (line 2)\n  Cut off by: A north to Trap (line 3)\n"
  expect told(rows, "Isle", "A") == "No route from Isle to A\n"
}

test "notes go by the whole table, whatever is avoided" {
  expect told("A=n=B; A n C; C e Shut; Shut s A", "A", "C", ["B", "Shut"])
    == "Route from A to C, 1 step\n  1. A north to C (line 4), by P1, one way, not the only exit north\n"
}

test "every exit in reach that leads into an avoided zone is blocked, and none beyond" {
  rows = "A n Shut; Shut n Inner; Inner n B; A e Side; Side e Cellar; B w Shut; Side n Shut"
  expect told(rows, "A", "B", ["Cellar", "Inner", "Shut"]) == """
    No route from A to B
      Blocked: A north to Shut (line 2)
      Blocked: Side east to Cellar (line 6)
      Blocked: Side north to Shut (line 8)

    """
}
