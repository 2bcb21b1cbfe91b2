// The command: reads a table of exits, and writes what's made of it.
import cli
import io
import system
import ./atlas
import ./brief
import ./directions
import ./journey { Journey, Request }
import ./reading
import ./report
import ./svg
import ./tidy
import ./world

// Draws a game's zone map from a table of its exits.
data Options {
  table: cli.FileOrDash,  // CSV with the columns from, direction and to, or - for standard input
  start: Text?,  // the zone that players should be able to get back to (default: the first)
  from: Text?,  // give a route from this zone (default with --to: the start)
  to: Text?,  // give a route to this zone (default with --from: the start)
  avoid: List<Text>,  // a closed zone that the route mustn't enter
  out: cli.File?,  // save to this file instead of printing
  title: Text = "World map",  // the atlas's heading
  report: Bool,  // write the findings, or just the route, as text instead of drawing the atlas
  brief: Bool,  // write just the route, as one line for the game's chat (needs --from or --to)
}

Options is cli.Cli {
  table as "TABLE",
  start as "--start ZONE",
  from as "--from ZONE",
  to as "--to ZONE",
  avoid as "--avoid ZONE",
  out as "-o --out",
  title as "--title TEXT"
}

table Trouble | exit_code: u8 {
  bad_table   | 1
  bad_request | 2
  lost_output | 3
}

data Failure { trouble: Trouble, message: Text }

fn read_bytes(table: cli.FileOrDash) -> List<u8> {
  io.reader_or_stdin(table.path()).read_all() catch e {
    fail Failure { trouble: :bad_request, message: "{e}" }
  }
}

fn read_world(bytes: [u8]) -> world.World {
  text = bytes.utf8() else fail Failure { trouble: :bad_table, message: "the table isn't UTF-8" }
  reading.read_table(text) catch e { fail Failure { trouble: :bad_table, message: e.message } }
}

fn find_zone(game: world.World, typed: Str) -> world.Zone {
  name = tidy.name(typed)
  game.find(name)
    else fail Failure { trouble: :bad_request, message: "no zone is named \"{name}\"" }
}

fn find_zone_or(game: world.World, typed: Text?, otherwise: world.Zone) -> world.Zone {
  if typed is some(name) { find_zone(game, name) } else { otherwise }
}

// Returns none if no route is asked for.
fn read_request(options: Options, game: world.World, start: world.Zone) -> Request? {
  if options.from is none and options.to is none {
    if options.brief {
      fail Failure { trouble: :bad_request, message: "--brief needs --from or --to" }
    }

    if options.avoid.is_empty() { return none }
    fail Failure { trouble: :bad_request, message: "--avoid needs --from or --to" }
  }

  from = find_zone_or(game, options.from, start)
  to = find_zone_or(game, options.to, start)
  avoided = Set.of(options.avoid.map(name => find_zone(game, name)))
  for end in [from, to] {
    if avoided.has(end) {
      message = "\"{game.names[end]}\" is an end of the route, so it can't be avoided"
      fail Failure { trouble: :bad_request, message }
    }
  }

  Request { from, to, avoided }
}

// A table that comes through a pipe has no name to compare, so it's known by its bytes too.
fn holds_table(file: Path, table: cli.FileOrDash, bytes: [u8]) -> Bool {
  if table.path() is some(path) and io.is_same_file(path, file) { return true }
  stat = io.stat(file) else return false
  stat.kind == :file and stat.size == bytes.size and io.read(file) == bytes
}

fn refuse_to_replace_table(options: Options, bytes: [u8]) {
  out = options.out?.path() else return
  is_table = holds_table(out, options.table, bytes) catch e {
    fail Failure { trouble: :bad_request, message: "{e}" }
  }

  if is_table {
    fail Failure { trouble: :bad_request, message: "--out would replace the table" }
  }
}

fn as_text(map: atlas.Atlas, trip: Journey?) -> Text {
  if trip is some(asked) { directions.section(map, asked).as_text() } else { report.as_text(map) }
}

fn run(options: Options) {
  bytes = read_bytes(options.table)
  game = read_world(bytes)
  refuse_to_replace_table(options, bytes)
  start = find_zone_or(game, options.start, 0)
  trip = read_request(options, game, start).map(request => journey.plan(game, request))
  output = if options.brief and trip is some(asked) {
    "{brief.line(game, start, asked)}\n"
  } else {
    map = atlas.build(game, start)
    if options.report { as_text(map, trip) } else { svg.draw(map, options.title, trip) }
  }

  io.save_or_print(options.out?.path(), add => add(output)) catch e {
    fail Failure { trouble: :lost_output, message: "the output wasn't written: {e}" }
  }
}

fn main() -> u8 {
  options = cli.read<Options>("atlas") catch e { return cli.report(e) }
  run(options) catch failure {
    return io.report(failure.trouble.exit_code, "atlas: {system.unquoted_line(failure.message)}")
  }

  0
}
