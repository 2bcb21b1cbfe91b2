// A player's route, as the report gives it.
import server/scenarios { CommandResult, run_command }
import ./helpers { refused, report_on, river, with_tool }

const wreck = """
  Gate,north,Pier
  Pier,south,Gate
  Gate,down,Pit
  Pier,west,Riptide
  Riptide,west,Isle
  Isle,north,Wreck
  Wreck,south,Isle
  Cliff,east,Gate
  Cliff,north,Isle
  Wreck,down,Hold
  """

test "an end of the route that isn't given is the starting zone" with scenarios {
  with_tool(() => {
    there = "Route from Gate to Harbor, 1 step\n  1. Gate north to Harbor (line 2)\n"
    options =
      each("--to Harbor", "--from Gate --start Harbor", "--from Gate --to Harbor --start Mines")
    expect run_command("town.csv --report {options}") == CommandResult { stdout: there }
  })
}

test "a route from a zone to itself has no steps" with scenarios {
  with_tool(() => {
    expect report_on("Gate,north,Harbor\nCave,,\n", "--from Cave --to Cave")
      == CommandResult { stdout: "Route from Cave to Cave, 0 steps\n" }
  })
}

test "a route's zones have to be in the table" with scenarios {
  with_tool(() => {
    name = each("Moon", "gate", "", "Old\tMill")
    expect report_on(
      "Gate,north,Old Mill\n",
      "{each("--from", "--to", "--to Gate --avoid")} '{name}'",
    ) == refused(2, "no zone is named \"{name}\"")
  })
}

test "a step's notes come in a fixed order" with scenarios {
  with_tool(() => {
    rows = """
      Gate,north,Harbor
      Harbor,south,Gate
      Harbor,east,Mill
      Mill,west,Harbor
      Harbor,east,Reef
      Reef,down,Pit
      Pit,up,Reef
      Pit,down,Abyss
      """
    expect report_on(rows, "--to Abyss") == CommandResult {
      stdout: """
        Route from Gate to Abyss, 4 steps
          1. Gate north to Harbor (line 2)
          2. Harbor east to Reef (line 6), by P1, one way, not the only exit east, point of no return
          3. Reef down to Pit (line 7), by S1
          4. Pit down to Abyss (line 9), by S2, one way

        """,
    }
  })
}

test "of two short routes, the one that starts on the earlier line is given" with scenarios {
  with_tool(() => {
    rows = """
      Gate,north,Harbor
      Harbor,south,Gate
      Mill,south,Farm
      Mill,west,Harbor
      Gate,northeast,Mill
      Farm,west,Gate
      Farm,south,Ford
      Tower,south,Gate
      Ford,west,Fen
      Fen,north,Gate
      """
    expect report_on(rows, "--from Mill") == CommandResult {
      stdout: """
        Route from Mill to Gate, 2 steps
          1. Mill south to Farm (line 4), one way
          2. Farm west to Gate (line 7), one way

        """,
    }
  })
}

test "a step's line counts the blank lines above it" with scenarios {
  with_tool(() => {
    spaced = " \nfrom,direction,to\n\nGate,north,Harbor\n \u{200b}\u{a0}\nHarbor,south,Gate\nHarbor,down,Pit\n"
    expect run_command("- --report --start Pit --from Harbor", input: spaced) == CommandResult {
      stdout: "Route from Harbor to Pit, 1 step\n  1. Harbor down to Pit (line 7), by S1, one way\n",
    }
  })
}

test "no route is an answer, which names the exits that cut the player off" with scenarios {
  with_tool(() => {
    expect report_on(wreck, "--from Wreck {each("", "--avoid Riptide", "--avoid Hold")}")
      == CommandResult {
        stdout: """
          No route from Wreck to Gate
            Cut off by: Pier west to Riptide (line 5)
            Cut off by: Cliff north to Isle (line 10)

          """,
      }
  })
}

test "a route goes round an avoided zone, and its zones are found by their tidied names"
    with scenarios {
  with_tool(() => {
    options = "--from ' Keep' --to 'Ga\u{200b}te' --avoid 'Old\u{a0} Bridge'"
    expect report_on(river(), options) == CommandResult {
      stdout: """
        Route from Keep to Gate, 3 steps
          1. Keep south to Ford (line 11)
          2. Ford west to Marsh (line 9)
          3. Marsh north to Gate (line 7)

        """,
    }
  })
}

test "avoided zones can block every route" with scenarios {
  with_tool(() => {
    expect report_on(river(), "--to Keep --avoid Ford --avoid 'Old Bridge'") == CommandResult {
      stdout: """
        No route from Gate to Keep
          Blocked: Gate east to Old Bridge (line 2)
          Blocked: Marsh east to Ford (line 8)

        """,
    }
  })
}

test "--avoid needs a route, and can't name one of its ends" with scenarios {
  with_tool(() => {
    expect report_on(river(), "--avoid Ford") == refused(2, "--avoid needs --from or --to")
    end = each("Gate", "Keep")
    expect report_on(river(), "{each("--to", "--from")} Keep --avoid {end}")
      == refused(2, "\"{end}\" is an end of the route, so it can't be avoided")
    expect report_on(river(), "--from Keep --to Ford --avoid Gate").exit_code == 0
  })
}
