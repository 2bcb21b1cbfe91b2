// What --out replaces, and what it keeps.
import server/scenarios { CommandResult, check_all_or_nothing, read_file, run_command, write_file }
import ./helpers { refused, town, with_tool }

test "the atlas is printed or saved, but never over the table" with scenarios {
  with_tool(() => {
    printed = run_command("town.csv --title Town").stdout
    expect printed.starts_with("<svg ") and printed.contains("<title>Town</title>")
    expect run_command("town.csv --title Town -o town.svg") == CommandResult {}
    expect read_file("town.svg") == printed

    expect run_command("town.csv -o ./town.csv") == refused(2, "--out would replace the table")
    expect read_file("town.csv") == town
    expect run_command("town.csv -o missing/town.svg").exit_code == 3
  })
}

test "a table that comes by standard input isn't replaced either" with scenarios {
  with_tool(() => {
    expect run_command("- -o town.csv", input: town) == refused(2, "--out would replace the table")
    expect read_file("town.csv") == town
  })
}

test "an old atlas is replaced whole or not at all" with scenarios {
  with_tool(() => {
    write_file("town.svg", "the old atlas")
    check_all_or_nothing("town.csv -o town.svg")
  })
}

test "--brief saves just its line, and never over the table" with scenarios {
  with_tool(() => {
    expect run_command("town.csv --brief --to Harbor -o chat.txt") == CommandResult {}
    expect read_file("chat.txt") == "From Gate, go north to Harbor.\n"
    expect run_command("town.csv --brief --to Harbor -o town.csv")
      == refused(2, "--out would replace the table")
  })
}
