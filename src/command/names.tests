// Which names are one zone, once they're tidied.
import unicode
import server/scenarios { CommandResult, run_command }
import ./helpers { refused, report_on, with_tool }

// By Unicode's own list, and not the program's.
fn direction_marks() -> List<Char> {
  ranges = unicode.property_ranges("Bidi_Control") else panic("that's a property")
  var marks = List<Char>()
  for range in ranges.chunks(2) {
    for code in range[0]..=range[1] { marks.push(Char.of(u32(code)) else panic("it's listed")) }
  }

  marks
}

// Puts the mark at both ends, and between every two characters.
fn riddled(text: Str, mark: Char) -> Text {
  "{mark}" + text.char_list().map(c => "{c}{mark}").join("")
}

test "a pasted mark doesn't turn a finding backward" with scenarios {
  with_tool(() => {
    pasted = "from,direction,to\nGate,north,Harbor\nHarbor,south,Gate\n\u{202e}Mill,east,Harbor\n"
    expect run_command("- --report", input: pasted) == CommandResult {
      stdout: """
        3 zones, 3 exits, 1 floor, 0 portals

        One-way passages
          Mill east to Harbor (line 4)

        No way in from Gate
          Mill

        """,
    }

    expect run_command("-", input: pasted).stdout.contains(">Mill east to Harbor (line 4)<")
  })
}

test "no mark that steers text changes what's written, wherever it's pasted" with scenarios {
  with_tool(() => {
    // These give every section of the findings.
    rows = "Gate,n,Old Mill\nGate,n,Pier\nOld Mill,n,Gate\nGate,down,Mines\nCave,,\n,,".lines()
    options = each("", "--report")
    plain =
      run_command("- {options} --start 'Old Mill'", input: "from,direction,to\n{rows.join("\n")}")
    expect plain.exit_code == 0

    for mark in direction_marks() {
      pasted = "from,direction,to\n{rows.map(row => riddled(row, mark)).join("\n")}"
      expect run_command("- {options} --start '{riddled("Old Mill", mark)}'", input: pasted)
        == plain
    }
  })
}

test "a difference that can't be seen makes no trap" with scenarios {
  with_tool(() => {
    (name, look_alike) = each(
      ("Fish Market", "Fish  Market"),
      ("Fish Market", "Fish\u{a0}Market"),
      ("Fish Market", "Fish \u{200b}Market"),
      ("Caf\u{e9}", "Cafe\u{301}"),
    )
    expect report_on("Gate,north,{name}\n{look_alike},south,Gate\n")
      == CommandResult { stdout: "2 zones, 2 exits, 1 floor, 0 portals\n" }
  })
}

test "invisible characters go before spaces are joined and accents composed" with scenarios {
  with_tool(() => {
    rows = """
      Gate,east,Cafe\u{301}
      Caf\u{e9},west\u{200b},Gate
      Cafe\u{ad}\u{301},down,Old\u{a0}Cellar
      Old \u{200b} Cellar,up,Caf\u{e9} \u{200e}
      """
    expect report_on(rows) == CommandResult {
      stdout: """
        3 zones, 4 exits, 2 floors, 0 portals

        Stairs
          S1: Caf\u{e9} down to Old Cellar (line 4) and back (line 5). Ground floor to floor -1.

        """,
    }
  })
}

test "the start is found by its tidied name" with scenarios {
  with_tool(() => {
    expect report_on("Gate,north,Caf\u{e9} Row\n", "--start ' Cafe\u{301}\u{a0} Row\u{200b}'")
      == CommandResult {
        stdout: """
          2 zones, 1 exit, 1 floor, 0 portals

          One-way passages
            Gate north to Caf\u{e9} Row (line 2)

          No way in from Caf\u{e9} Row
            Gate

          """,
      }
  })
}

test "cells are empty, and rows repeat, by their tidied text" with scenarios {
  with_tool(() => {
    rows = """
      \u{200b},,
      Gate,north,Old\u{3000}Mill
      Gate\u{2060},n,Old Mill
      Cave,\u{200b},\u{feff}
      """
    expect report_on(rows) == CommandResult {
      stdout: """
        3 zones, 1 exit, 1 floor, 0 portals

        One-way passages
          Gate north to Old Mill (line 3)

        No way back to Gate
          Old Mill
          Cave

        No way in from Gate
          Cave

        """,
    }

    expect report_on("Gate,north,\u{200b}\u{a0}\u{202c}\n")
      == refused(1, "line 2: a zone's name is missing")
  })
}

test "every other difference makes two zones" with scenarios {
  with_tool(() => {
    others = ["old mill", "OldMill", "Old\u{200c}Mill", "\u{d6}ld Mill", "\u{41e}ld Mill"]
    listed = others.map(name => "  {name}\n").join("")
    expect report_on("Old Mill,,\n" + others.map(name => "{name},,\n").join("")) == CommandResult {
      stdout: "6 zones, 0 exits, 1 floor, 0 portals\n"
        + "\nNo way back to Old Mill\n{listed}\nNo way in from Old Mill\n{listed}",
    }
  })
}

test "a tab inside a name isn't taken for a space" with scenarios {
  with_tool(() => {
    expect report_on("Gate,north,Old\tMill\n")
      == refused(1, "line 2: a zone's name has a line break or another control character")
    expect report_on("Gate,north,Old Mill\n", "--start 'Old\tMill'")
      == refused(2, "no zone is named \"Old\tMill\"")
  })
}

test "the title isn't tidied" with scenarios {
  with_tool(() => {
    title = " Cafe\u{301}  Row\u{200b}"
    expect run_command("town.csv --title '{title}'").stdout.contains("<title>{title}</title>")
  })
}
