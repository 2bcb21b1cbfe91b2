import random
import unicode

fn refusal(text: Str) -> Text {
  _ = read_table(text) catch e { return e.message }
  "accepted"
}

test "zones are numbered as they're first mentioned" {
  world = read_table("from,direction,to\nGate,north,Harbor\nMines,,\nHarbor,d,Mines\n")
  expect world.names == ["Gate", "Harbor", "Mines"]
  expect world.exits == Map.of_pairs([
    (Exit { from: 0, direction: :north, to: 1 }, 2),
    (Exit { from: 1, direction: :down, to: 2 }, 4),
  ])
}

test "a spreadsheet's export is read" {
  world = read_table("\u{feff}Note;To; FROM ;Direction\r\nx;\"Inn; upstairs\"; Inn ;Up\r\n;;;\r\n")
  expect world.names == ["Inn", "Inn; upstairs"] and world.exits.size == 1
  expect read_table("from\tdirection\tto\nA, B\tn\tC, D\n").names == ["A, B", "C, D"]
}

test "other columns may share a name" {
  expect refusal("from,Note,direction,to,note\nA,x,n,B,y\n") == "accepted"
}

test "other columns may be full of another separator" {
  expect refusal("from;direction;to;at (x, y, z, map, shard)\nA;n;B;1, 2, 3, 4, 5\n") == "accepted"
}

table Separator | text: Str {
  comma         | ","
  semicolon     | ";"
  tab           | "\t"
  bar           | "|"
}

// A cell of another column, with this many words and this separator between them.
type WordCount = Int where 0 <= it <= 8
data Remark { words: WordCount, between: Separator }
data Extra { place: u8, cells: [Remark; 3] }

fn Remark.written(self, separator: Separator) -> Text {
  text = List<Text>.filled(@words, "note").join(@between.text)
  if @between == separator { "\"{text}\"" } else { text }
}

test "other columns never change the world" (separator: Separator, extras: List<Extra>) {
  plain = "from,direction,to\nGate,north,Harbor\nMines,,"
  var rows = plain.lines().map(line => line.split(',').map(word => "{word}"))
  for extra in extras {
    for index, remark in extra.cells {
      rows[index].insert(Int(extra.place) % (rows[index].size + 1), remark.written(separator))
    }
  }

  expect read_table(rows.map(row => row.join(separator.text)).join("\n")) == read_table(plain)
}

type NoteCount = Int where 0 <= it <= 5

// Some columns are full of stray quotes, as when each row's notes repeat those above.
test "no row is lost, wherever quotes are typed" (
  separator: Separator,
  notes: NoteCount,
  seed: u16,
) {
  var rng = random.new(seed)
  var headings = List<Text>.filled(notes, "note") + ["from", "direction", "to"]
  rng.shuffle(edit headings)
  for _ in 0..100 {
    // One table can't have both, since "same,5" is a cell that's properly quoted.
    half_quote: Text = if rng.below(2) == 0 { "\"same" } else { "5\"" }
    remarks: List<Text> = ["", "ok", half_quote, "\"wet\ncold\"", "\"a{separator.text}b\""]
    var lines: List<Text> = [headings.join(separator.text)]
    has_dittos = headings.map(heading => rng.below(if heading == "note" { 2 } else { 10 }) == 0)
    for row in 0..4 {
      is_ditto_row = rng.below(2) == 0
      cells = List.filled_by(headings.size, at => match headings[at] {
        _ if is_ditto_row and has_dittos[at] => "\""
        "note" => remarks[rng.below(remarks.size) * rng.below(2)]
        "direction" => "n"
        else => "{headings[at]} {row}"
      })

      lines.push(cells.join(separator.text))
    }

    text = lines.join(if seed % 2 == 0 { "\n" } else { "\r\n" })
    world = read_table(text) catch _ { continue }
    expect world.exits.size == 4
  }
}

const swallowed = "a stray quote may have swallowed a row"

test "a cell of several lines may hold one separator fewer than a row needs" {
  between = each(Separator.all).text
  line_break = each("\n", "\r\n", "\r")
  heading = "from,direction,to,note\nA,n,B,\n"
  expect refusal("{heading}B,s,A,\"a,b{line_break}c,d\"".replace(",", between)) == "accepted"
  expect refusal("{heading}B,s,A,\"a,b{line_break}c,d,e\"".replace(",", between))
    == "line 3: {swallowed}"
}

test "only the table's own separator counts, and only in the one cell" {
  heading = "from,direction,to,note,more\n"
  expect refusal("{heading}A,n,B,\"a;b;c\nd;e|f|g|h|i\",") == "accepted"
  expect refusal("{heading}A,n,B,\"a,b,c\nd,e\",{each("\"a,b,c\nd,e\"", "\"a,b,c,d,e\"")}")
    == "accepted"
}

test "the headings can swallow a row too" {
  expect refusal("\nfrom,direction,to,\"\nA,n,B,\"\nB,s,A,") == "line 2: {swallowed}"
}

test "ditto marks in three columns can't swallow a row" {
  expect refusal("from,direction,to,a,b,c\nA,e,B,\",\",\"\nB,s,C,\",\",\"") == "line 2: {swallowed}"
  expect refusal("from,direction,to,a,b\nA,e,B,\"same,\nB,s,\",\",\"") == "line 2: {swallowed}"
}

test "a repeated row is the same exit" {
  expect read_table("from,direction,to\nA,n,B\nA,north,B\n").exits.values() == [2]
}

test "a mistake is refused with its line" {
  header = "from,direction,to\n"
  expect refusal("") == "the first row has no column named \"from\""
  expect refusal("from,to\nA,B\n") == "the first row has no column named \"direction\""
  expect refusal("from,direction,to,To\nA,n,B,C\n") == "line 1: two columns have the same name"
  expect refusal(header + each("A", "A,n", "A,n,B,C", "A,n,B,"))
    == "line 2: a row has a different number of cells than the header"
  expect refusal(header) == "the table has no zones"
  expect refusal("{header}A,in,B") == "line 2: \"in\" isn't a compass direction, up or down"
  expect refusal("{header}A,,B") == "line 2: \"\" isn't a compass direction, up or down"
  expect refusal(header + each("A,n,", ",n,B")) == "line 2: a zone's name is missing"
  expect refusal("{header}A,n,B\nA,n,\"B") == "line 3: a quote isn't closed"
  expect refusal("{header}A,n,\"B\nC\"")
    == "line 2: a zone's name has a line break or another control character"
}

test "just the control characters are refused inside a name" {
  // The last control character is U+009F.
  c = Char.of(u32(each(0..0x100))) else panic("that's a character")
  name = "\"A {c} B\"".replace(" \" ", " \"\" ")
  expected = if unicode.category(c).label == "Cc" {
    "line 2: a zone's name has a line break or another control character"
  } else {
    "accepted"
  }

  expect refusal("from,direction,to\n" + each("{name},n,C", "C,n,{name}")) == expected
}

test "a tab or a line break is trimmed from a name, even behind an invisible character" {
  expect read_table("from,direction,to\n\u{200b}\tA,n,\"B\r\n\u{ad}\"").names == ["A", "B"]
}

test "any white space in a direction is a space" {
  world = read_table("from,direction,to\nA,north{each("\t", "\u{a0}", " \u{2003}")}east,B")
  expect world.exits.keys() == [Exit { from: 0, direction: :northeast, to: 1 }]
}

test "headings aren't tidied" {
  expect refusal("from,direction,to\u{200b}\nA,n,B") == "the first row has no column named \"to\""
}

test "a line that's empty once tidied is skipped, and still counts" {
  blank = each("", " ", "\u{200b}", "\t", "\t\t\t", " \r ", "\u{feff}\u{a0}\u{202e}\u{3000}")
  lines = [blank, "from,direction,to", blank, "A,n,\"B\"", blank, blank, "B,s,A", blank]
  text = lines.join(each("\n", "\r\n")).replace(",", each(Separator.all).text)
  expect read_table(text).names == ["A", "B"] and read_table(text).exits.values() == [4, 7]
}

test "a line with anything else in it isn't blank" {
  expect refusal("from,direction,to\n \n" + each("\"\"", "\" \"", " , ", "\u{200d}"))
    == "line 3: a row has a different number of cells than the header"
  expect refusal(",,\nfrom,direction,to\nA,n,B") == "the first row has no column named \"from\""
}

test "a blank line inside quotes stays in its cell" {
  expect refusal("from,direction,to,\"to\n\u{a0}\n\"\n \nA,n,B,C") == "accepted"
}

test "a damaged table is read or refused" (position: u16, new_char: Char?) {
  var chars = "from,direction,to\n\"Gate, old\",north,Harbor\nMines,,\n".char_list()
  index = Int(position) % chars.size
  if new_char is some(c) { chars[index] = c } else { chars.truncate(index) }
  world = read_table(chars.map(c => "{c}").join("")) catch _ { return }
  expect world.exits.all((exit, _) => max(exit.from, exit.to) < world.names.size)
}
