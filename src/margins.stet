// What's written around the panels: the legend above, and the findings below.
import markup
import ./highlights { Highlights, Tag }
import ./lettering
import ./report { Section }
import ./sheet { Point }

// A piece of the picture whose top left corner is at 0, 0.
pub data Block { markup: Html, height: Int }

const text_size = 12
const line_height = 16
const column_gap = 32
const least_column_width = 520
const symbol_width = 40

// The legend and a column of findings need this much room.
pub const least_width = least_column_width

pub fn legend(width: Int, shown: Highlights) -> Block {
  keys: List<(Html, Text)> = [
    (box_symbol("start"), "Start"),
    (line_symbol("two-way"), "Corridor"),
    ("{line_symbol("one-way")}<polyline class='arrowhead' points='0,8 32,8'/>", "One way"),
    (mark_symbol("stair", 1, "S ▲"), "Stair"),
    (mark_symbol("portal", 8, "P N"), "Portal and its direction"),
    (mark_symbol("portal arrival", 8, "P in"), "Arrival only"),
    (box_symbol("no-way-back"), "No way back"),
    (box_symbol("no-way-in"), "No way in"),
  ]

  var drawn = List<Html>(), left = 0, top = 0
  for (symbol, meaning) in keys + journey_keys(shown) {
    needed = symbol_width + lettering.width(meaning, text_size)
    if left + needed > width { (left, top) = (0, top + 24) }
    drawn.push("""
      <g transform="translate({left} {top})">{symbol}<text class="note" x="{symbol_width}" y="12">{meaning}</text></g>

      """)
    left += needed + 16
  }

  Block { markup: "{drawn}", height: top + 16 }
}

// These explain only what the map has.
fn journey_keys(shown: Highlights) -> List<(Html, Text)> {
  var keys = List<(Html, Text)>()
  if not shown.exits.is_empty() {
    keys.push((line_symbol(shown.role.class), "Corridor {shown.role.words}"))
    keys.push(
      (mark_symbol("stair {shown.role.class}", 1, "S ▲"), "Stair or portal {shown.role.words}")
    )
  }

  tag_keys: List<(Tag, Text)> = [
    (:step(1), "Step that leaves here"),
    (:from, "Where the player is"),
    (:to, "Where they want to go"),
    (:avoid, "Closed zone"),
  ]

  for (tag, meaning) in tag_keys {
    if shown.tags.any((_, tags) => tags.has(tag)) {
      keys.push((tag.draw(Point { x: 17, y: 8 }), meaning))
    }
  }

  keys
}

fn box_symbol(class: Str) -> Html {
  "<g class='{class}'><rect class='box' x='1' width='32' height='16' rx='3'/></g>"
}

fn line_symbol(class: Str) -> Html {
  "<g class='{class}'><polyline class='way' points='0,8 32,8'/></g>"
}

fn mark_symbol(class: Str, radius: Int, caption: Str) -> Html {
  """
    <g class="mark {class}"><rect class="chip" width="34" height="16" rx="{radius}"/><text x="17" y="12" font-size="10">{caption}</text></g>
    """
}

data Line { text: Text, class: Text, indent: Int = 0 }

// An entry's lines, which stay in one column.
data Paragraph { section: Size, lines: List<Line> }

// Sets the sections in columns of about the same height.
pub fn findings(sections: [Section], width: Int) -> Block {
  require width >= least_width

  columns = (width + column_gap) / (least_column_width + column_gap)
  pitch = (width + column_gap) / columns
  entries = paragraphs(sections, pitch - column_gap)
  lines_per_column = entries.sum(entry => entry.lines.size).ceil_div(columns)

  var drawn = List<Html>(), column = 0, filled = 0, baseline = 0, height = 0
  for index, entry in entries {
    if filled > 0 and filled >= lines_per_column { (column, filled, baseline) = (column + 1, 0, 0) }
    var lines = List<Line>()
    is_first = index == 0 or entries[index - 1].section != entry.section
    if is_first or filled == 0 {
      title = sections[entry.section].title + if is_first { "" } else { ", continued" }
      lines =
        lettering.wrap(title, 16, pitch - column_gap).map(text => Line { text, class: "heading" })
      baseline += line_height
    }

    for line in lines + entry.lines {
      baseline += line_height
      drawn.push("""
        <text class="{line.class}" x="{column * pitch + line.indent}" y="{baseline}">{line.text}</text>

        """)
    }

    filled += entry.lines.size
    height = max(height, baseline)
  }

  Block { markup: "<g class='findings'>{drawn}</g>", height }
}

fn paragraphs(sections: [Section], width: Int) -> List<Paragraph> {
  hanging = 14
  var found = List<Paragraph>()
  for section in 0..sections.size {
    // A section with no entries still has its heading.
    if sections[section].entries.is_empty() { found.push(Paragraph { section, lines: [] }) }
    for entry in sections[section].entries {
      var lines = List<Line>()
      for index, text in lettering.wrap(entry, text_size, width - hanging) {
        lines.push(Line { text, class: "note", indent: if index == 0 { 0 } else { hanging } })
      }

      found.push(Paragraph { section, lines })
    }
  }

  found
}
