// An atlas's findings, in words.
import ./atlas { Atlas }
import ./world { Exit }

pub data Section { title: Text, entries: List<Text> }

pub fn summary(atlas: Atlas) -> Text {
  counts = [
    atlas.world.names.size.with_noun("zone", "zones"),
    atlas.world.exits.size.with_noun("exit", "exits"),
  ]

  counts.join(", ")
}

// Leaves out the sections that would be empty.
pub fn sections(atlas: Atlas) -> List<Section> {
  start = atlas.world.names[atlas.start]
  one_way = atlas.passages.filter(passage => not passage.is_two_way)
  all: List<Section> = [
    Section { title: "One-way passages", entries: one_way.map(way => exit_words(atlas, way.exit)) },
    Section { title: "No way back to {start}", entries: lacking(atlas, atlas.reach.has_way_back) },
    Section { title: "No way in from {start}", entries: lacking(atlas, atlas.reach.has_way_in) },
  ]

  all.filter(section => not section.entries.is_empty())
}

pub fn as_text(atlas: Atlas) -> Text {
  var text = "{summary(atlas)}\n"
  for section in sections(atlas) {
    text.add("\n{section.title}\n")
    for entry in section.entries { text.add("  {entry}\n") }
  }

  text
}

pub fn exit_words(atlas: Atlas, exit: Exit) -> Text {
  names = atlas.world.names
  line = atlas.world.exits.get(exit) else panic("the exit is from the table")
  "{names[exit.from]} {exit.direction.name} to {names[exit.to]} (line {line})"
}

fn lacking(atlas: Atlas, has_way: [Bool]) -> List<Text> {
  var names = List<Text>()
  for zone, name in atlas.world.names {
    if not has_way[zone] { names.push(name) }
  }

  names
}
