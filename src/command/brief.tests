// A player's route, as the one line that --brief gives.
import server/scenarios { CommandResult }
import ./helpers { brief_on, refused, river, with_tool }

fn one_line(line: Str) -> CommandResult { CommandResult { stdout: "{line}\n" } }

const abyss = """
  Gate,north,Harbor
  Harbor,south,Gate
  Harbor,down,Pit
  Pit,down,Abyss
  Abyss,up,Pit
  Abyss,southwest,Blind Shore
  Blind Shore,northeast,Abyss
  """

test "--brief joins steps that go the same way, but only those in a row" with scenarios {
  with_tool(() => {
    rows = """
      Gate,east,Guild Row
      Guild Row,west,Gate
      Guild Row,east,Smithy
      Smithy,west,Guild Row
      Smithy,east,East Gate
      East Gate,west,Smithy
      East Gate,south,Mine Head
      Mine Head,north,East Gate
      Mine Head,east,Quarry
      Quarry,west,Mine Head
      """
    expect brief_on(rows, "--to Quarry")
      == one_line("From Gate, go east 3 times to East Gate, south to Mine Head, east to Quarry.")
  })
}

test "--brief joins portals and stairs as it does corridors" with scenarios {
  with_tool(() => {
    ring = "Gate,east,Mill\nMill,east,Farm\nFarm,east,Fen\nFen,east,Gate\n"
    expect brief_on(ring, "--from Farm --to Mill")
      == one_line("From Farm, go east 3 times to Mill.")
    expect brief_on(abyss, "--start Abyss --from Harbor")
      == one_line("From Harbor, go down 2 times to Abyss.")
  })
}

test "--brief names the zone to pick where two exits go the same way" with scenarios {
  with_tool(() => {
    rows = "Gate,east,Lava\nGate,east,Road\nRoad,east,Mill\nMill,west,Road\nRoad,west,Gate\n"
    expect brief_on(rows, "--to Mill --avoid Lava")
      == one_line("From Gate, go east to Road, east to Mill.")
  })
}

test "--brief's part ends with a fork, and a repeated row isn't one" with scenarios {
  with_tool(() => {
    rows = """
      Gate,east,Lane
      Lane,west,Gate
      Lane,east,Bog
      Lane,east,Ford
      Ford,west,Lane
      Ford,east,Farm
      Ford,e,Farm
      Farm,west,Ford
      Farm,east,Mill
      Mill,west,Farm
      """
    expect brief_on(rows, "--to Mill")
      == one_line("From Gate, go east 2 times to Ford, east 2 times to Mill.")
  })
}

test "--brief names the zone to pick among stairs too" with scenarios {
  with_tool(() => {
    rows = """
      Gate,down,Cellar
      Cellar,up,Gate
      Gate,down,Well
      Well,up,Gate
      Cellar,down,Crypt
      Crypt,down,Pit
      Crypt,down,Abyss
      Abyss,north,Shore
      """
    expect brief_on(rows, "--to Shore") == one_line(
      "From Gate, go down to Cellar, down 2 times to Abyss, north to Shore."
        + " There is no way back to Gate from Crypt."
    )
  })
}

test "--brief writes a direction in full, and a count with no commas" with scenarios {
  with_tool(() => {
    road = List.filled_by(1000, zone => "Z{zone},NE,Z{zone + 1}\n").join("")
    expect brief_on("{road}Z1000,up,Z0", "--to Z1000")
      == one_line("From Z0, go northeast 1000 times to Z1000.")
  })
}

test "--brief goes round an avoided zone, whatever --report and --title say" with scenarios {
  with_tool(() => {
    expect brief_on(
      river(["Reeds"]),
      "{each("", "--report", "--title River")} --from Keep --avoid 'Old Bridge'",
    ) == one_line("From Keep, go south to Ford, west 2 times to Marsh, north to Gate.")
  })
}

test "--brief names the zone past a point of no return, even within a joined part" with scenarios {
  with_tool(() => {
    expect brief_on(abyss, "--to 'Blind Shore'") == one_line(
      "From Gate, go north to Harbor, down 2 times to Abyss, southwest to Blind Shore."
        + " There is no way back to Gate from Pit."
    )
  })
}

test "--brief's warning goes by the starting zone and the whole table" with scenarios {
  with_tool(() => {
    expect brief_on(abyss, "--from Harbor --to Pit")
      == one_line("From Harbor, go down to Pit. There is no way back to Gate from Pit.")
    expect brief_on(abyss, "--start Harbor --to Pit")
      == one_line("From Harbor, go down to Pit. There is no way back to Harbor from Pit.")
    expect brief_on(abyss, "--from Pit --to Abyss") == one_line("From Pit, go down to Abyss.")
    expect brief_on("{abyss}\nAbyss,east,Gate", "--from Harbor --to Pit --avoid Abyss")
      == one_line("From Harbor, go down to Pit.")
  })
}

test "--brief says when the player is there already, or has no route" with scenarios {
  with_tool(() => {
    expect brief_on(abyss, "--from Pit --to Pit") == one_line("You are already at Pit.")
    expect brief_on(abyss, "--from Abyss") == one_line("There is no route from Abyss to Gate.")
    expect brief_on(abyss, "--to Abyss --avoid Pit")
      == one_line("There is no route from Gate to Abyss.")
  })
}

test "--brief needs a route" with scenarios {
  with_tool(() => {
    expect brief_on(abyss, each("", "--report", "--start Pit", "--avoid Pit"))
      == refused(2, "--brief needs --from or --to")
  })
}

test "--brief finds a zone only by its own capitals" with scenarios {
  with_tool(() => {
    expect brief_on("Gate,north,Harbor\nHarbor,south,Gate\n", "--to harbor")
      == refused(2, "no zone is named \"harbor\"")
  })
}
