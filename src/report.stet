// An atlas's findings, in words.
import ./atlas { Atlas }
import ./compass
import ./geometry { Reason }
import ./marks
import ./reach
import ./world { Exit, World, Zone }

pub data Section { title: Text, entries: List<Text> }

pub fn Section.as_text(self) -> Text {
  var text = "{@title}\n"
  for entry in @entries { text.add("  {entry}\n") }
  text
}

pub fn summary(atlas: Atlas) -> Text {
  counts = [
    atlas.world.names.size.with_noun("zone", "zones"),
    atlas.world.exits.size.with_noun("exit", "exits"),
    Set.of(atlas.cells.map(cell => cell.floor)).size.with_noun("floor", "floors"),
    atlas.reasons.count(reason => reason is not none).with_noun("portal", "portals"),
  ]

  counts.join(", ")
}

// Leaves out the sections that would be empty.
pub fn sections(atlas: Atlas) -> List<Section> {
  start = atlas.world.names[atlas.start]
  one_way = atlas.passages.filter(passage => not passage.is_two_way)
  all: List<Section> = [
    Section { title: "Portals", entries: pair_entries(atlas, :portal) },
    Section { title: "One-way passages", entries: one_way.map(way => exit_words(atlas, way.exit)) },
    Section { title: "No way back to {start}", entries: names_with_no_way_back(atlas) },
    Section { title: "No way in from {start}", entries: names_with_no_way_in(atlas) },
    Section { title: "Stairs", entries: pair_entries(atlas, :stair) },
  ]

  all.filter(section => not section.entries.is_empty())
}

pub fn as_text(atlas: Atlas) -> Text {
  var text = "{summary(atlas)}\n"
  for section in sections(atlas) { text.add("\n{section.as_text()}") }
  text
}

pub fn exit_words(atlas: Atlas, exit: Exit) -> Text {
  names = atlas.world.names
  line = atlas.world.line_of(exit)
  "{names[exit.from]} {exit.direction.name} to {names[exit.to]} (line {line})"
}

pub fn floor_name(floor: Int) -> Text {
  if floor == 0 { "Ground floor" } else if floor > 0 { "Floor +{floor}" } else { "Floor {floor}" }
}

fn pair_entries(atlas: Atlas, kind: marks.Kind) -> List<Text> {
  marks.pairs(atlas).filter(pair => pair.kind == kind).map(pair => pair_words(atlas, pair))
}

// Says where a stair or a portal leads, and why a portal is one.
pub fn pair_words(atlas: Atlas, pair: marks.Pair) -> Text {
  passage = atlas.passages[pair.passage]
  exit = passage.exit
  back = if passage.is_two_way {
    " and back (line {atlas.world.line_of(exit.reversed())})"
  } else {
    ""
  }

  detail = match atlas.reasons[pair.passage] {
    some(reason) => reason_words(atlas, reason)
    none => "{floor_name(atlas.cells[exit.from].floor)} to {floor_name(atlas.cells[exit.to].floor).lower_ascii()}."
  }

  "{pair.label}: {exit_words(atlas, exit)}{back}. {detail}"
}

fn reason_words(atlas: Atlas, reason: Reason) -> Text {
  names = atlas.world.names
  match reason {
    :collision(wanted, holder) => {
      listed = if atlas.world.exits.has(holder) { holder } else { holder.reversed() }
      "Collision: the {wanted.direction.name} side of {names[wanted.from]} is taken by {exit_words(atlas, listed)}."
    }
    :contradiction(axis, ring) => {
      is_forward = ring.any(step => step.direction.along(axis) > 0)
      heading = if is_forward { compass.forward(axis) } else { compass.forward(axis).opposite() }
      start = names[ring[0].from]
      walk = walk_words(atlas.world, straight_runs(atlas.world, ring))
      "Contradiction: from {start}, {walk} is a loop that goes {heading.name} but never {heading.opposite().name}."
    }
  }
}

// The steps of each run are told together, since a walk can be hundreds long. A ring may take a
// one-way passage backward, and then it says so, since staff won't find that step in the table.
pub fn walk_words(world: World, runs: [[Exit]]) -> Text {
  var legs = List<Text>()
  for run in runs {
    last = run[run.size - 1]
    times = if run.size > 1 { " {run.size} times" } else { "" }
    against = if run.size > 1 { " (against one-way exits)" } else { " (against a one-way exit)" }
    caveat = if world.exits.has(last) { "" } else { against }
    legs.push("{last.direction.name}{times} to {world.names[last.to]}{caveat}")
  }

  legs.join(", ")
}

fn straight_runs(world: World, steps: [Exit]) -> List<[Exit]> {
  claim result.flat_map(run => run) == steps
  claim every run in result {
    run.size > 0 and every step in run { step.direction == run[0].direction }
  }

  steps.chunks_by(step => (step.direction, world.exits.has(step)))
}

fn names_with_no_way_back(atlas: Atlas) -> List<Text> {
  claim lists(result, atlas.world, zone => not reach.leads(atlas.world, zone, atlas.start))

  lacking(atlas, atlas.reach.has_way_back)
}

fn names_with_no_way_in(atlas: Atlas) -> List<Text> {
  claim lists(result, atlas.world, zone => not reach.leads(atlas.world, atlas.start, zone))

  lacking(atlas, atlas.reach.has_way_in)
}

// Whether these are the names of the zones that belong, and of no others.
spec fn lists(names: [Text], world: World, belongs: fn(Zone) -> Bool) -> Bool {
  (every zone, name in world.names {
    if belongs(zone) { names.has(name) }
  })
    and every name in names {
      any zone in 0..world.names.size { belongs(zone) and world.names[zone] == name }
    }
}

fn lacking(atlas: Atlas, has_way: [Bool]) -> List<Text> {
  var names = List<Text>()
  for zone, name in atlas.world.names {
    if not has_way[zone] { names.push(name) }
  }

  names
}
