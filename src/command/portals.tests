// Which exits the command makes portals, and the reasons that it gives.
import server/scenarios { CommandResult, run_command }
import ./helpers { both, report_on, with_tool }

// Two square floors with a stair at every few zones, and then a ramp from one east to the other.
fn ramped_floors(size: Int, stair_pitch: Int, ramp_width: Int) -> Text {
  var rows = "from,direction,to\n"
  for floor in ["A", "B"] {
    for at in 0..size * size {
      (x, y) = (at % size, at / size)
      here = "{floor} {x} {y}"
      if x + 1 < size { rows.add(both(here, "E", "W", "{floor} {x + 1} {y}")) }
      if y + 1 < size { rows.add(both(here, "S", "N", "{floor} {x} {y + 1}")) }
      if floor == "A" and x % stair_pitch == 0 and y % stair_pitch == 0 {
        rows.add(both(here, "U", "D", "B {x} {y}"))
      }
    }
  }

  for y in 0..ramp_width { rows.add(both("A {size - 1} {y}", "E", "W", "B 0 {y}")) }
  rows
}

test "a loop that only goes north gets a portal, for a contradiction" with scenarios {
  with_tool(() => {
    rows = """
      Gate,north,Harbor
      Harbor,south,Gate
      Harbor,north,Pier
      Pier,south,Harbor
      Pier,north,Gate
      """
    expect report_on(rows) == CommandResult {
      stdout: """
        3 zones, 5 exits, 1 floor, 1 portal

        Portals
          P1: Pier north to Gate (line 6). Contradiction: from Pier, north 3 times to Pier is a loop that goes north but never south.

        One-way passages
          Pier north to Gate (line 6)

        """,
    }
  })
}

test "two exits by one side get a portal, for a collision" with scenarios {
  with_tool(() => {
    expect report_on("Gate,east,Lava\nGate,east,Road\nRoad,west,Gate\n") == CommandResult {
      stdout: """
        3 zones, 3 exits, 1 floor, 1 portal

        Portals
          P1: Gate east to Lava (line 2). Collision: the east side of Gate is taken by Gate east to Road (line 3).

        One-way passages
          Gate east to Lava (line 2)

        No way back to Gate
          Lava

        """,
    }
  })
}

test "stairs never collide, but they can contradict" with scenarios {
  with_tool(() => {
    rows = """
      Gate,down,Cellar
      Cellar,up,Gate
      Gate,down,Well
      Well,up,Gate
      Cellar,down,Crypt
      Crypt,up,Cellar
      Crypt,down,Gate
      """
    expect report_on(rows) == CommandResult {
      stdout: """
        4 zones, 7 exits, 3 floors, 1 portal

        Portals
          P1: Crypt down to Gate (line 8). Contradiction: from Crypt, down 3 times to Crypt is a loop that goes down but never up.

        One-way passages
          Crypt down to Gate (line 8)

        Stairs
          S1: Gate down to Cellar (line 2) and back (line 3). Ground floor to floor -1.
          S2: Gate down to Well (line 4) and back (line 5). Ground floor to floor -1.
          S3: Cellar down to Crypt (line 6) and back (line 7). Floor -1 to floor -2.

        """,
    }
  })
}

test "a ramp doesn't cost the world a floor" with scenarios {
  with_tool(() => {
    large = ramped_floors(12, 5, 2)
    expect run_command("- --report", input: large).stdout.lines()[0]
      == "288 zones, 1,078 exits, 2 floors, 2 portals"
    expect run_command("- --report --from 'A 11 1' --to 'B 0 1'", input: large).stdout
      == "Route from A 11 1 to B 0 1, 1 step\n  1. A 11 1 east to B 0 1 (line 1078), by P2\n"

    small = ramped_floors(3, 2, 3)
    expect run_command("- --report --from 'A 2 2' --to 'B 2 2'", input: small).stdout
      == "Route from A 2 2 to B 2 2, 1 step\n  1. A 2 2 up to B 2 2 (line 32), by S4\n"
  })
}
