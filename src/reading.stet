// Reads the staff's table into a world, or refuses it.
import csv
import ./compass { Direction }
import ./tidy
import ./world { Exit, World, Zone }

pub data BadTable { message: Text }

const columns = ["from", "direction", "to"]
const separators: [csv.Separator; 4] = [',', ';', '\t', '|']

// Reads CSV that has the columns from, direction and to. A row with only `from` declares a zone.
pub fn read_table(text: Str) -> World {
  read_rows(with_blank_lines_emptied(text)) catch csv.ParseError(e) {
    fail bad_line(e.line, "{e.kind.message()}")
  }
}

// The reader skips an empty line, and still counts it. A line inside quotes is part of a cell.
fn with_blank_lines_emptied(text: Str) -> Text {
  var lines = List<Str>(), quotes = 0
  for line in text.split('\n') {
    lines.push(if quotes % 2 == 0 and tidy.is_blank(line) { "" } else { line })
    quotes += line.count("\"")
  }

  lines.join("\n")
}

fn read_rows(text: Str) -> World {
  separator = separator_of(text)
  var rows = csv.reader(text, separator)
  headings = read_headings(edit rows)
  refuse_swallowed_row(rows, headings.size, separator)
  places = columns.map(column => place_of(column, headings, rows.line))

  var zones = Map<Text, Zone>(), exits = Map<Exit, Int>()
  while rows.next() {
    invariant every exit, _ in exits { exit.from < zones.size and exit.to < zones.size }

    refuse_swallowed_row(rows, headings.size, separator)
    if rows.row.size != headings.size {
      fail csv.ParseError { line: rows.line, kind: :wrong_cell_count }
    }

    from_name = tidy.name(rows.row[places[0]])
    word = tidy.text(rows.row[places[1]])
    to_name = tidy.name(rows.row[places[2]])
    is_exit = not word.is_empty() or not to_name.is_empty()
    if from_name.is_empty() and not is_exit { continue }

    from = zone_named(edit zones, from_name, rows.line)
    if not is_exit { continue }

    direction = Direction.read(word)
      else fail bad_line(rows.line, "\"{word}\" isn't a compass direction, up or down")
    exit = Exit { from, direction, to: zone_named(edit zones, to_name, rows.line) }
    if not exits.has(exit) { exits[exit] = rows.line }
  }

  if zones.is_empty() { fail BadTable { message: "the table has no zones" } }
  World(zones.keys(), exits)
}

// CSV takes all that's between two stray quotes, such as ditto marks, as one cell. So a row that
// was swallowed leaves a line break inside a cell, and as many separators as it takes to write a
// row.
fn refuse_swallowed_row(rows: csv.Reader, column_count: Size, separator: csv.Separator) {
  if not rows.row.any(cell => has_line_break(cell)) { return }
  separators_per_row = column_count - 1
  if one_cell_may_hold_row(rows.row, separator, separators_per_row)
      or cells_may_share_row(rows.row, separator, separators_per_row) {
    fail bad_line(rows.line, "a stray quote may have swallowed a row")
  }
}

fn one_cell_may_hold_row(cells: [Text], separator: csv.Separator, separators_per_row: Int) -> Bool {
  cells.any(cell => has_line_break(cell) and count_of(separator, cell) >= separators_per_row)
}

// With ditto marks in three columns, the lost row's separators are shared among several cells. A
// true note that ends with a separator can look the same, and it's meant to be refused too.
fn cells_may_share_row(cells: [Text], separator: csv.Separator, separators_per_row: Int) -> Bool {
  cells.any(cell => ends_at_ditto(cell, separator))
    and cells.sum(cell => count_of(separator, cell)) >= separators_per_row
}

fn has_line_break(cell: Str) -> Bool { cell.has('\n') or cell.has('\r') }

// Whether one of the quotes around this cell was typed with a separator on each side.
fn ends_at_ditto(cell: Str, separator: csv.Separator) -> Bool {
  cell.bytes.first() == separator or cell.bytes.last() == separator
}

fn count_of(separator: csv.Separator, text: Str) -> Int {
  text.bytes.count(byte => byte == separator)
}

// The one that splits the first row into our columns. If none does, a guess gives the best message.
fn separator_of(text: Str) -> csv.Separator {
  for separator in separators {
    var rows = csv.reader(text, separator)
    headings = read_headings(edit rows) catch _ { continue }
    if columns.all(column => headings.has(column)) { return separator }
  }

  csv.guess_separator(text)
}

fn read_headings(edit rows: csv.Reader) -> List<Text> {
  if rows.next() { rows.row.map(name => name.trim().lower_ascii()) } else { [] }
}

fn place_of(column: Str, headings: [Text], line: Size) -> Size {
  if headings.count(heading => heading == column) > 1 {
    fail csv.ParseError { line, kind: :duplicate_column }
  }

  headings.find_where(heading => heading == column)
    else fail BadTable { message: "the first row has no column named \"{column}\"" }
}

fn zone_named(edit zones: Map<Text, Zone>, name: Str, line: Int) -> Zone {
  claim zones.size >= (old zones).size
  claim if (every _, zone in old zones { zone < (old zones).size }) and succeeds {
    result < zones.size and every _, zone in zones { zone < zones.size }
  }

  if name.is_empty() { fail bad_line(line, "a zone's name is missing") }
  if tidy.has_control(name) {
    fail bad_line(line, "a zone's name has a line break or another control character")
  }

  next = zones.size
  zones.get_or_insert(name, next)
}

fn bad_line(line: Int, problem: Str) -> BadTable { BadTable { message: "line {line}: {problem}" } }
