// Which tables the command reads, and which it refuses.
import server/scenarios { CommandResult, run_command, write_file }
import ./helpers { refused, report_on, town, with_tool }

const stray_quote = "a stray quote may have swallowed a row"

test "a table that's missing or wrong is refused" with scenarios {
  with_tool(() => {
    expect run_command("x") == refused(2, "\"x\": no such file or folder")
    expect run_command("-", input: "{town}Mines,out,Gate\n")
      == refused(1, "line 5: \"out\" isn't a compass direction, up or down")
    expect report_on("Gate,north,Harbor\nHarbor,teleport,Gate\n")
      == refused(1, "line 3: \"teleport\" isn't a compass direction, up or down")
    write_file("latin.csv", [u8(0xe9), 0x0a])
    expect run_command("latin.csv") == refused(1, "the table isn't UTF-8")
  })
}

test "columns may be in any order, and headings and directions in any case" with scenarios {
  with_tool(() => {
    bars = "To|note| FROM |Direction\r\nInn, upstairs|a; b|Inn|U\r\nInn||Inn, upstairs|Down\r\n"
      + "Yard||Inn|South-West\r\nInn||Yard|north east\r\n"
    expect run_command("- --report", input: bars) == CommandResult {
      stdout: """
        3 zones, 4 exits, 2 floors, 0 portals

        Stairs
          S1: Inn up to Inn, upstairs (line 2) and back (line 3). Ground floor to floor +1.

        """,
    }
  })
}

test "ditto marks that swallow a row are refused, with the line where they begin" with scenarios {
  with_tool(() => {
    commas = "from,direction,to,note\nGate,n,Harbor,ok\nHarbor,e,Mill,\"\nHarbor,s,Gate,\"\nMill,w,Harbor,\n"
    expect run_command("- --report", input: commas) == refused(1, "line 3: {stray_quote}")

    tabs = "from\tnote\tdirection\tto\nGate\tok\tn\tHarbor\nHarbor\tok\te\tMill\n"
      + "Mill\t\"\tw\tHarbor\nHarbor\t\"\ts\tGate\n"
    expect run_command("- --brief --to Mill", input: tabs) == refused(1, "line 4: {stray_quote}")
  })
}

test "a row's cells count together, even where that refuses a true note" with scenarios {
  with_tool(() => {
    dittos = "from,direction,to,a,b,c\nGate,n,Harbor,x,y,z\n"
      + "Harbor,e,Mill,\",\",\"\nHarbor,s,Gate,\",\",\"\n"
    expect run_command("- --report", input: dittos) == refused(1, "line 3: {stray_quote}")

    noted = "from,direction,to,note,more\n"
      + "Gate,n,Harbor,\"wet, dark\ncold,\",\"nets, rope, tar\"\nHarbor,s,Gate,,\n"
    expect run_command("- --report", input: noted) == refused(1, "line 2: {stray_quote}")
  })
}

test "a note may have several lines, or many separators" with scenarios {
  with_tool(() => {
    noted = "from,direction,to,note\nGate,n,Harbor,\"wet, dark\nand cold, too\"\n"
      + "Harbor,s,Gate,\"nets, rope, tar, fish\"\nHarbor,e,Mill,\nMill,w,Harbor,\n"
    expect run_command("- --report --to Mill", input: noted) == CommandResult {
      stdout: """
        Route from Gate to Mill, 2 steps
          1. Gate north to Harbor (line 2)
          2. Harbor east to Mill (line 5)

        """,
    }
  })
}
