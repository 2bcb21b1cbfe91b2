// The plainest runs of the command. The files in command/ have the rest, by subject.
import server/scenarios { CommandResult, run_command }
import ./command/helpers { refused, town, with_tool }

test "the table comes from a file or standard input" with scenarios {
  with_tool(() => {
    expect run_command("town.csv --report") == CommandResult {
      stdout: """
        3 zones, 3 exits, 2 floors, 0 portals

        One-way passages
          Gate down to Mines (line 4)

        No way back to Gate
          Mines

        Stairs
          S1: Gate down to Mines (line 4). Ground floor to floor -1.

        """,
    }

    expect run_command("-", input: town) == run_command("town.csv")
  })
}

test "the start can be chosen" with scenarios {
  with_tool(() => {
    expect run_command("town.csv --report --start Mines").stdout
      .contains("No way in from Mines\n  Gate\n  Harbor\n\nStairs\n")
    expect run_command("town.csv --start Moon") == refused(2, "no zone is named \"Moon\"")
  })
}
