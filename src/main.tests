// These tests run the real main on a simulated machine.
import unicode
import server/scenarios { CommandResult, check_all_or_nothing, read_file, run_command, write_file }

const town = "from,direction,to\nGate,north,Harbor\nHarbor,south,Gate\nGate,down,Mines\n"

fn with_tool(scene: fn()) {
  scenarios.run(main, autostart: false, files: [("town.csv", town)], scene)
}

fn refused(exit_code: u8, message: Str) -> CommandResult {
  CommandResult { exit_code, stderr: "atlas: {message}\n" }
}

test "the table comes from a file or standard input" with scenarios {
  with_tool(() => {
    expect run_command("town.csv --report") == CommandResult {
      stdout: """
        3 zones, 3 exits, 2 floors, 0 portals

        One-way passages
          Gate down to Mines (line 4)

        No way back to Gate
          Mines

        Stairs
          S1: Gate down to Mines (line 4). Ground floor to floor -1.

        """,
    }

    expect run_command("-", input: town) == run_command("town.csv")
  })
}

test "a table that's missing or wrong is refused" with scenarios {
  with_tool(() => {
    expect run_command("x") == refused(2, "\"x\": no such file or folder")
    expect run_command("-", input: "{town}Mines,out,Gate\n")
      == refused(1, "line 5: \"out\" isn't a compass direction, up or down")
    expect report_on("Gate,north,Harbor\nHarbor,teleport,Gate\n")
      == refused(1, "line 3: \"teleport\" isn't a compass direction, up or down")
    write_file("latin.csv", [u8(0xe9), 0x0a])
    expect run_command("latin.csv") == refused(1, "the table isn't UTF-8")
  })
}

test "columns may be in any order, and headings and directions in any case" with scenarios {
  with_tool(() => {
    bars = "To|note| FROM |Direction\r\nInn, upstairs|a; b|Inn|U\r\nInn||Inn, upstairs|Down\r\n"
      + "Yard||Inn|South-West\r\nInn||Yard|north east\r\n"
    expect run_command("- --report", input: bars) == CommandResult {
      stdout: """
        3 zones, 4 exits, 2 floors, 0 portals

        Stairs
          S1: Inn up to Inn, upstairs (line 2) and back (line 3). Ground floor to floor +1.

        """,
    }
  })
}

const stray_quote = "a stray quote may have swallowed a row"

test "ditto marks that swallow a row are refused, with the line where they begin" with scenarios {
  with_tool(() => {
    commas = "from,direction,to,note\nGate,n,Harbor,ok\nHarbor,e,Mill,\"\nHarbor,s,Gate,\"\nMill,w,Harbor,\n"
    expect run_command("- --report", input: commas) == refused(1, "line 3: {stray_quote}")

    tabs = "from\tnote\tdirection\tto\nGate\tok\tn\tHarbor\nHarbor\tok\te\tMill\n"
      + "Mill\t\"\tw\tHarbor\nHarbor\t\"\ts\tGate\n"
    expect run_command("- --brief --to Mill", input: tabs) == refused(1, "line 4: {stray_quote}")
  })
}

test "a row's cells count together, even where that refuses a true note" with scenarios {
  with_tool(() => {
    dittos = "from,direction,to,a,b,c\nGate,n,Harbor,x,y,z\n"
      + "Harbor,e,Mill,\",\",\"\nHarbor,s,Gate,\",\",\"\n"
    expect run_command("- --report", input: dittos) == refused(1, "line 3: {stray_quote}")

    noted = "from,direction,to,note,more\n"
      + "Gate,n,Harbor,\"wet, dark\ncold,\",\"nets, rope, tar\"\nHarbor,s,Gate,,\n"
    expect run_command("- --report", input: noted) == refused(1, "line 2: {stray_quote}")
  })
}

test "a note may have several lines, or many separators" with scenarios {
  with_tool(() => {
    noted = "from,direction,to,note\nGate,n,Harbor,\"wet, dark\nand cold, too\"\n"
      + "Harbor,s,Gate,\"nets, rope, tar, fish\"\nHarbor,e,Mill,\nMill,w,Harbor,\n"
    expect run_command("- --report --to Mill", input: noted) == CommandResult {
      stdout: """
        Route from Gate to Mill, 2 steps
          1. Gate north to Harbor (line 2)
          2. Harbor east to Mill (line 5)

        """,
    }
  })
}

test "a loop that only goes north gets a portal, for a contradiction" with scenarios {
  with_tool(() => {
    rows = """
      Gate,north,Harbor
      Harbor,south,Gate
      Harbor,north,Pier
      Pier,south,Harbor
      Pier,north,Gate
      """
    expect report_on(rows) == CommandResult {
      stdout: """
        3 zones, 5 exits, 1 floor, 1 portal

        Portals
          P1: Pier north to Gate (line 6). Contradiction: from Pier, north 3 times to Pier is a loop that goes north but never south.

        One-way passages
          Pier north to Gate (line 6)

        """,
    }
  })
}

test "two exits by one side get a portal, for a collision" with scenarios {
  with_tool(() => {
    expect report_on("Gate,east,Lava\nGate,east,Road\nRoad,west,Gate\n") == CommandResult {
      stdout: """
        3 zones, 3 exits, 1 floor, 1 portal

        Portals
          P1: Gate east to Lava (line 2). Collision: the east side of Gate is taken by Gate east to Road (line 3).

        One-way passages
          Gate east to Lava (line 2)

        No way back to Gate
          Lava

        """,
    }
  })
}

test "stairs never collide, but they can contradict" with scenarios {
  with_tool(() => {
    rows = """
      Gate,down,Cellar
      Cellar,up,Gate
      Gate,down,Well
      Well,up,Gate
      Cellar,down,Crypt
      Crypt,up,Cellar
      Crypt,down,Gate
      """
    expect report_on(rows) == CommandResult {
      stdout: """
        4 zones, 7 exits, 3 floors, 1 portal

        Portals
          P1: Crypt down to Gate (line 8). Contradiction: from Crypt, down 3 times to Crypt is a loop that goes down but never up.

        One-way passages
          Crypt down to Gate (line 8)

        Stairs
          S1: Gate down to Cellar (line 2) and back (line 3). Ground floor to floor -1.
          S2: Gate down to Well (line 4) and back (line 5). Ground floor to floor -1.
          S3: Cellar down to Crypt (line 6) and back (line 7). Floor -1 to floor -2.

        """,
    }
  })
}

fn both(from: Str, go: Str, back: Str, to: Str) -> Text { "{from},{go},{to}\n{to},{back},{from}\n" }

// Two square floors with a stair at every few zones, and then a ramp from one east to the other.
fn ramped_floors(size: Int, stair_pitch: Int, ramp_width: Int) -> Text {
  var rows = "from,direction,to\n"
  for floor in ["A", "B"] {
    for at in 0..size * size {
      (x, y) = (at % size, at / size)
      here = "{floor} {x} {y}"
      if x + 1 < size { rows.add(both(here, "E", "W", "{floor} {x + 1} {y}")) }
      if y + 1 < size { rows.add(both(here, "S", "N", "{floor} {x} {y + 1}")) }
      if floor == "A" and x % stair_pitch == 0 and y % stair_pitch == 0 {
        rows.add(both(here, "U", "D", "B {x} {y}"))
      }
    }
  }

  for y in 0..ramp_width { rows.add(both("A {size - 1} {y}", "E", "W", "B 0 {y}")) }
  rows
}

test "a ramp doesn't cost the world a floor" with scenarios {
  with_tool(() => {
    large = ramped_floors(12, 5, 2)
    expect run_command("- --report", input: large).stdout.lines()[0]
      == "288 zones, 1,078 exits, 2 floors, 2 portals"
    expect run_command("- --report --from 'A 11 1' --to 'B 0 1'", input: large).stdout
      == "Route from A 11 1 to B 0 1, 1 step\n  1. A 11 1 east to B 0 1 (line 1078), by P2\n"

    small = ramped_floors(3, 2, 3)
    expect run_command("- --report --from 'A 2 2' --to 'B 2 2'", input: small).stdout
      == "Route from A 2 2 to B 2 2, 1 step\n  1. A 2 2 up to B 2 2 (line 32), by S4\n"
  })
}

test "the start can be chosen" with scenarios {
  with_tool(() => {
    expect run_command("town.csv --report --start Mines").stdout
      .contains("No way in from Mines\n  Gate\n  Harbor\n\nStairs\n")
    expect run_command("town.csv --start Moon") == refused(2, "no zone is named \"Moon\"")
  })
}

test "the atlas is printed or saved, but never over the table" with scenarios {
  with_tool(() => {
    printed = run_command("town.csv --title Town").stdout
    expect printed.starts_with("<svg ") and printed.contains("<title>Town</title>")
    expect run_command("town.csv --title Town -o town.svg") == CommandResult {}
    expect read_file("town.svg") == printed

    expect run_command("town.csv -o ./town.csv") == refused(2, "--out would replace the table")
    expect read_file("town.csv") == town
    expect run_command("town.csv -o missing/town.svg").exit_code == 3
  })
}

test "a table that comes by standard input isn't replaced either" with scenarios {
  with_tool(() => {
    expect run_command("- -o town.csv", input: town) == refused(2, "--out would replace the table")
    expect read_file("town.csv") == town
  })
}

test "an old atlas is replaced whole or not at all" with scenarios {
  with_tool(() => {
    write_file("town.svg", "the old atlas")
    check_all_or_nothing("town.csv -o town.svg")
  })
}

test "a pasted mark doesn't turn a finding backward" with scenarios {
  with_tool(() => {
    pasted = "from,direction,to\nGate,north,Harbor\nHarbor,south,Gate\n\u{202e}Mill,east,Harbor\n"
    expect run_command("- --report", input: pasted) == CommandResult {
      stdout: """
        3 zones, 3 exits, 1 floor, 0 portals

        One-way passages
          Mill east to Harbor (line 4)

        No way in from Gate
          Mill

        """,
    }

    expect run_command("-", input: pasted).stdout.contains(">Mill east to Harbor (line 4)<")
  })
}

// By Unicode's own list, and not the program's.
fn direction_marks() -> List<Char> {
  ranges = unicode.property_ranges("Bidi_Control") else panic("that's a property")
  var marks = List<Char>()
  for range in ranges.chunks(2) {
    for code in range[0]..=range[1] { marks.push(Char.of(u32(code)) else panic("it's listed")) }
  }

  marks
}

// Puts the mark at both ends, and between every two characters.
fn riddled(text: Str, mark: Char) -> Text {
  "{mark}" + text.char_list().map(c => "{c}{mark}").join("")
}

test "no mark that steers text changes what's written, wherever it's pasted" with scenarios {
  with_tool(() => {
    // These give every section of the findings.
    rows = "Gate,n,Old Mill\nGate,n,Pier\nOld Mill,n,Gate\nGate,down,Mines\nCave,,\n,,".lines()
    options = each("", "--report")
    plain =
      run_command("- {options} --start 'Old Mill'", input: "from,direction,to\n{rows.join("\n")}")
    expect plain.exit_code == 0

    for mark in direction_marks() {
      pasted = "from,direction,to\n{rows.map(row => riddled(row, mark)).join("\n")}"
      expect run_command("- {options} --start '{riddled("Old Mill", mark)}'", input: pasted)
        == plain
    }
  })
}

fn report_on(rows: Str, options: Str = "") -> CommandResult {
  run_command("- --report {options}", input: "from,direction,to\n{rows}")
}

test "a difference that can't be seen makes no trap" with scenarios {
  with_tool(() => {
    (name, look_alike) = each(
      ("Fish Market", "Fish  Market"),
      ("Fish Market", "Fish\u{a0}Market"),
      ("Fish Market", "Fish \u{200b}Market"),
      ("Caf\u{e9}", "Cafe\u{301}"),
    )
    expect report_on("Gate,north,{name}\n{look_alike},south,Gate\n")
      == CommandResult { stdout: "2 zones, 2 exits, 1 floor, 0 portals\n" }
  })
}

test "invisible characters go before spaces are joined and accents composed" with scenarios {
  with_tool(() => {
    rows = """
      Gate,east,Cafe\u{301}
      Caf\u{e9},west\u{200b},Gate
      Cafe\u{ad}\u{301},down,Old\u{a0}Cellar
      Old \u{200b} Cellar,up,Caf\u{e9} \u{200e}
      """
    expect report_on(rows) == CommandResult {
      stdout: """
        3 zones, 4 exits, 2 floors, 0 portals

        Stairs
          S1: Caf\u{e9} down to Old Cellar (line 4) and back (line 5). Ground floor to floor -1.

        """,
    }
  })
}

test "the start is found by its tidied name" with scenarios {
  with_tool(() => {
    expect report_on("Gate,north,Caf\u{e9} Row\n", "--start ' Cafe\u{301}\u{a0} Row\u{200b}'")
      == CommandResult {
        stdout: """
          2 zones, 1 exit, 1 floor, 0 portals

          One-way passages
            Gate north to Caf\u{e9} Row (line 2)

          No way in from Caf\u{e9} Row
            Gate

          """,
      }
  })
}

test "cells are empty, and rows repeat, by their tidied text" with scenarios {
  with_tool(() => {
    rows = """
      \u{200b},,
      Gate,north,Old\u{3000}Mill
      Gate\u{2060},n,Old Mill
      Cave,\u{200b},\u{feff}
      """
    expect report_on(rows) == CommandResult {
      stdout: """
        3 zones, 1 exit, 1 floor, 0 portals

        One-way passages
          Gate north to Old Mill (line 3)

        No way back to Gate
          Old Mill
          Cave

        No way in from Gate
          Cave

        """,
    }

    expect report_on("Gate,north,\u{200b}\u{a0}\u{202c}\n")
      == refused(1, "line 2: a zone's name is missing")
  })
}

test "every other difference makes two zones" with scenarios {
  with_tool(() => {
    others = ["old mill", "OldMill", "Old\u{200c}Mill", "\u{d6}ld Mill", "\u{41e}ld Mill"]
    listed = others.map(name => "  {name}\n").join("")
    expect report_on("Old Mill,,\n" + others.map(name => "{name},,\n").join("")) == CommandResult {
      stdout: "6 zones, 0 exits, 1 floor, 0 portals\n"
        + "\nNo way back to Old Mill\n{listed}\nNo way in from Old Mill\n{listed}",
    }
  })
}

test "a tab inside a name isn't taken for a space" with scenarios {
  with_tool(() => {
    expect report_on("Gate,north,Old\tMill\n")
      == refused(1, "line 2: a zone's name has a line break or another control character")
    expect report_on("Gate,north,Old Mill\n", "--start 'Old\tMill'")
      == refused(2, "no zone is named \"Old\tMill\"")
  })
}

test "the title isn't tidied" with scenarios {
  with_tool(() => {
    title = " Cafe\u{301}  Row\u{200b}"
    expect run_command("town.csv --title '{title}'").stdout.contains("<title>{title}</title>")
  })
}

test "an end of the route that isn't given is the starting zone" with scenarios {
  with_tool(() => {
    there = "Route from Gate to Harbor, 1 step\n  1. Gate north to Harbor (line 2)\n"
    options =
      each("--to Harbor", "--from Gate --start Harbor", "--from Gate --to Harbor --start Mines")
    expect run_command("town.csv --report {options}") == CommandResult { stdout: there }
  })
}

test "a route from a zone to itself has no steps" with scenarios {
  with_tool(() => {
    expect report_on("Gate,north,Harbor\nCave,,\n", "--from Cave --to Cave")
      == CommandResult { stdout: "Route from Cave to Cave, 0 steps\n" }
  })
}

test "a route's zones have to be in the table" with scenarios {
  with_tool(() => {
    name = each("Moon", "gate", "", "Old\tMill")
    expect report_on(
      "Gate,north,Old Mill\n",
      "{each("--from", "--to", "--to Gate --avoid")} '{name}'",
    ) == refused(2, "no zone is named \"{name}\"")
  })
}

test "a step's notes come in a fixed order" with scenarios {
  with_tool(() => {
    rows = """
      Gate,north,Harbor
      Harbor,south,Gate
      Harbor,east,Mill
      Mill,west,Harbor
      Harbor,east,Reef
      Reef,down,Pit
      Pit,up,Reef
      Pit,down,Abyss
      """
    expect report_on(rows, "--to Abyss") == CommandResult {
      stdout: """
        Route from Gate to Abyss, 4 steps
          1. Gate north to Harbor (line 2)
          2. Harbor east to Reef (line 6), by P1, one way, not the only exit east, point of no return
          3. Reef down to Pit (line 7), by S1
          4. Pit down to Abyss (line 9), by S2, one way

        """,
    }
  })
}

test "of two short routes, the one that starts on the earlier line is given" with scenarios {
  with_tool(() => {
    rows = """
      Gate,north,Harbor
      Harbor,south,Gate
      Mill,south,Farm
      Mill,west,Harbor
      Gate,northeast,Mill
      Farm,west,Gate
      Farm,south,Ford
      Tower,south,Gate
      Ford,west,Fen
      Fen,north,Gate
      """
    expect report_on(rows, "--from Mill") == CommandResult {
      stdout: """
        Route from Mill to Gate, 2 steps
          1. Mill south to Farm (line 4), one way
          2. Farm west to Gate (line 7), one way

        """,
    }
  })
}

test "a step's line counts the blank lines above it" with scenarios {
  with_tool(() => {
    spaced = " \nfrom,direction,to\n\nGate,north,Harbor\n \u{200b}\u{a0}\nHarbor,south,Gate\nHarbor,down,Pit\n"
    expect run_command("- --report --start Pit --from Harbor", input: spaced) == CommandResult {
      stdout: "Route from Harbor to Pit, 1 step\n  1. Harbor down to Pit (line 7), by S1, one way\n",
    }
  })
}

const wreck = """
  Gate,north,Pier
  Pier,south,Gate
  Gate,down,Pit
  Pier,west,Riptide
  Riptide,west,Isle
  Isle,north,Wreck
  Wreck,south,Isle
  Cliff,east,Gate
  Cliff,north,Isle
  Wreck,down,Hold
  """

test "no route is an answer, which names the exits that cut the player off" with scenarios {
  with_tool(() => {
    expect report_on(wreck, "--from Wreck {each("", "--avoid Riptide", "--avoid Hold")}")
      == CommandResult {
        stdout: """
          No route from Wreck to Gate
            Cut off by: Pier west to Riptide (line 5)
            Cut off by: Cliff north to Isle (line 10)

          """,
      }
  })
}

const river = """
  Gate,east,Old Bridge
  Old Bridge,west,Gate
  Old Bridge,east,Keep
  Keep,west,Old Bridge
  Gate,south,Marsh
  Marsh,north,Gate
  Marsh,east,Ford
  Ford,west,Marsh
  Ford,north,Keep
  Keep,south,Ford
  """

test "a route goes round an avoided zone, and its zones are found by their tidied names"
    with scenarios {
  with_tool(() => {
    options = "--from ' Keep' --to 'Ga\u{200b}te' --avoid 'Old\u{a0} Bridge'"
    expect report_on(river, options) == CommandResult {
      stdout: """
        Route from Keep to Gate, 3 steps
          1. Keep south to Ford (line 11)
          2. Ford west to Marsh (line 9)
          3. Marsh north to Gate (line 7)

        """,
    }
  })
}

test "avoided zones can block every route" with scenarios {
  with_tool(() => {
    expect report_on(river, "--to Keep --avoid Ford --avoid 'Old Bridge'") == CommandResult {
      stdout: """
        No route from Gate to Keep
          Blocked: Gate east to Old Bridge (line 2)
          Blocked: Marsh east to Ford (line 8)

        """,
    }
  })
}

test "--avoid needs a route, and can't name one of its ends" with scenarios {
  with_tool(() => {
    expect report_on(river, "--avoid Ford") == refused(2, "--avoid needs --from or --to")
    end = each("Gate", "Keep")
    expect report_on(river, "{each("--to", "--from")} Keep --avoid {end}")
      == refused(2, "\"{end}\" is an end of the route, so it can't be avoided")
    expect report_on(river, "--from Keep --to Ford --avoid Gate").exit_code == 0
  })
}

fn brief_on(rows: Str, options: Str) -> CommandResult {
  run_command("- --brief {options}", input: "from,direction,to\n{rows}")
}

fn one_line(line: Str) -> CommandResult { CommandResult { stdout: "{line}\n" } }

const abyss = """
  Gate,north,Harbor
  Harbor,south,Gate
  Harbor,down,Pit
  Pit,down,Abyss
  Abyss,up,Pit
  Abyss,southwest,Blind Shore
  Blind Shore,northeast,Abyss
  """

test "--brief joins steps that go the same way, but only those in a row" with scenarios {
  with_tool(() => {
    rows = """
      Gate,east,Guild Row
      Guild Row,west,Gate
      Guild Row,east,Smithy
      Smithy,west,Guild Row
      Smithy,east,East Gate
      East Gate,west,Smithy
      East Gate,south,Mine Head
      Mine Head,north,East Gate
      Mine Head,east,Quarry
      Quarry,west,Mine Head
      """
    expect brief_on(rows, "--to Quarry")
      == one_line("From Gate, go east 3 times to East Gate, south to Mine Head, east to Quarry.")
  })
}

test "--brief joins portals and stairs as it does corridors" with scenarios {
  with_tool(() => {
    ring = "Gate,east,Mill\nMill,east,Farm\nFarm,east,Fen\nFen,east,Gate\n"
    expect brief_on(ring, "--from Farm --to Mill")
      == one_line("From Farm, go east 3 times to Mill.")
    expect brief_on(abyss, "--start Abyss --from Harbor")
      == one_line("From Harbor, go down 2 times to Abyss.")
  })
}

test "--brief names the zone to pick where two exits go the same way" with scenarios {
  with_tool(() => {
    rows = "Gate,east,Lava\nGate,east,Road\nRoad,east,Mill\nMill,west,Road\nRoad,west,Gate\n"
    expect brief_on(rows, "--to Mill --avoid Lava")
      == one_line("From Gate, go east to Road, east to Mill.")
  })
}

test "--brief's part ends with a fork, and a repeated row isn't one" with scenarios {
  with_tool(() => {
    rows = """
      Gate,east,Lane
      Lane,west,Gate
      Lane,east,Bog
      Lane,east,Ford
      Ford,west,Lane
      Ford,east,Farm
      Ford,e,Farm
      Farm,west,Ford
      Farm,east,Mill
      Mill,west,Farm
      """
    expect brief_on(rows, "--to Mill")
      == one_line("From Gate, go east 2 times to Ford, east 2 times to Mill.")
  })
}

test "--brief names the zone to pick among stairs too" with scenarios {
  with_tool(() => {
    rows = """
      Gate,down,Cellar
      Cellar,up,Gate
      Gate,down,Well
      Well,up,Gate
      Cellar,down,Crypt
      Crypt,down,Pit
      Crypt,down,Abyss
      Abyss,north,Shore
      """
    expect brief_on(rows, "--to Shore") == one_line(
      "From Gate, go down to Cellar, down 2 times to Abyss, north to Shore."
        + " There is no way back to Gate from Crypt."
    )
  })
}

test "--brief writes a direction in full, and a count with no commas" with scenarios {
  with_tool(() => {
    road = List.filled_by(1000, zone => "Z{zone},NE,Z{zone + 1}\n").join("")
    expect brief_on("{road}Z1000,up,Z0", "--to Z1000")
      == one_line("From Z0, go northeast 1000 times to Z1000.")
  })
}

test "--brief goes round an avoided zone, whatever --report and --title say" with scenarios {
  with_tool(() => {
    rows = """
      Gate,east,Old Bridge
      Old Bridge,west,Gate
      Old Bridge,east,Keep
      Keep,west,Old Bridge
      Gate,south,Marsh
      Marsh,north,Gate
      Marsh,east,Reeds
      Reeds,west,Marsh
      Reeds,east,Ford
      Ford,west,Reeds
      Ford,north,Keep
      Keep,south,Ford
      """
    expect brief_on(
      rows,
      "{each("", "--report", "--title River")} --from Keep --avoid 'Old Bridge'",
    ) == one_line("From Keep, go south to Ford, west 2 times to Marsh, north to Gate.")
  })
}

test "--brief names the zone past a point of no return, even within a joined part" with scenarios {
  with_tool(() => {
    expect brief_on(abyss, "--to 'Blind Shore'") == one_line(
      "From Gate, go north to Harbor, down 2 times to Abyss, southwest to Blind Shore."
        + " There is no way back to Gate from Pit."
    )
  })
}

test "--brief's warning goes by the starting zone and the whole table" with scenarios {
  with_tool(() => {
    expect brief_on(abyss, "--from Harbor --to Pit")
      == one_line("From Harbor, go down to Pit. There is no way back to Gate from Pit.")
    expect brief_on(abyss, "--start Harbor --to Pit")
      == one_line("From Harbor, go down to Pit. There is no way back to Harbor from Pit.")
    expect brief_on(abyss, "--from Pit --to Abyss") == one_line("From Pit, go down to Abyss.")
    expect brief_on("{abyss}\nAbyss,east,Gate", "--from Harbor --to Pit --avoid Abyss")
      == one_line("From Harbor, go down to Pit.")
  })
}

test "--brief says when the player is there already, or has no route" with scenarios {
  with_tool(() => {
    expect brief_on(abyss, "--from Pit --to Pit") == one_line("You are already at Pit.")
    expect brief_on(abyss, "--from Abyss") == one_line("There is no route from Abyss to Gate.")
    expect brief_on(abyss, "--to Abyss --avoid Pit")
      == one_line("There is no route from Gate to Abyss.")
  })
}

test "--brief needs a route" with scenarios {
  with_tool(() => {
    expect brief_on(abyss, each("", "--report", "--start Pit", "--avoid Pit"))
      == refused(2, "--brief needs --from or --to")
  })
}

test "--brief finds a zone only by its own capitals" with scenarios {
  with_tool(() => {
    expect brief_on("Gate,north,Harbor\nHarbor,south,Gate\n", "--to harbor")
      == refused(2, "no zone is named \"harbor\"")
  })
}

test "--brief saves just its line, and never over the table" with scenarios {
  with_tool(() => {
    expect run_command("town.csv --brief --to Harbor -o chat.txt") == CommandResult {}
    expect read_file("chat.txt") == "From Gate, go north to Harbor.\n"
    expect run_command("town.csv --brief --to Harbor -o town.csv")
      == refused(2, "--out would replace the table")
  })
}
