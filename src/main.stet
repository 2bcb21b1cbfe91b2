// The command: reads a table of exits, and writes what's made of it.
import cli
import io
import system
import ./atlas
import ./report
import ./svg
import ./world

// Draws a game's zone map from a table of its exits.
data Options {
  table: cli.FileOrDash,  // CSV with the columns from, direction and to, or - for standard input
  start: Text?,  // the zone that players should be able to get back to (default: the first)
  out: cli.File?,  // save to this file instead of printing
  title: Text = "World map",  // the atlas's heading
  report: Bool,  // write the findings as text instead of drawing the atlas
}

Options is cli.Cli {
  table as "TABLE", start as "--start ZONE", out as "-o --out", title as "--title TEXT"
}

table Trouble | exit_code: u8 {
  bad_table   | 1
  bad_request | 2
  lost_output | 3
}

data Failure { trouble: Trouble, message: Text }

fn read_world(table: cli.FileOrDash) -> world.World {
  bytes = io.reader_or_stdin(table.path()).read_all() catch e {
    fail Failure { trouble: :bad_request, message: "{e}" }
  }

  text = bytes.utf8() else fail Failure { trouble: :bad_table, message: "the table isn't UTF-8" }
  world.read_table(text) catch e { fail Failure { trouble: :bad_table, message: e.message } }
}

fn find_start(game: world.World, start: Text?) -> world.Zone {
  name = start else return 0
  game.find(name)
    else fail Failure { trouble: :bad_request, message: "no zone is named \"{name}\"" }
}

fn refuse_to_replace_table(options: Options) {
  (some(table), some(out)) = (options.table.path(), options.out?.path()) else return
  is_same = io.is_same_file(table, out) catch e {
    fail Failure { trouble: :bad_request, message: "{e}" }
  }

  if is_same {
    fail Failure { trouble: :bad_request, message: "--out would replace the table" }
  }
}

fn run(options: Options) {
  game = read_world(options.table)
  refuse_to_replace_table(options)
  map = atlas.build(game, find_start(game, options.start))
  output = if options.report { report.as_text(map) } else { svg.draw(map, options.title) }
  io.save_or_print(options.out?.path(), add => add(output)) catch e {
    fail Failure { trouble: :lost_output, message: "the output wasn't written: {e}" }
  }
}

fn main() -> u8 {
  options = cli.read<Options>("atlas") catch e { return cli.report(e) }
  run(options) catch failure {
    return io.report(failure.trouble.exit_code, "atlas: {system.unquoted_line(failure.message)}")
  }

  0
}
