// Stairs and portals are drawn as pairs of marks that share a label, one in each of their zones.
import ./atlas { Atlas }
import ./world { Exit }

pub type Kind = stair | portal

pub data Pair { kind: Kind, label: Text, passage: Size }

// `is_far_end` is true in the zone that the passage's own exit leads to. `leaving` is none where a
// one-way passage only arrives.
pub data Mark { pair: Pair, is_far_end: Bool, leaving: Exit? }

// Labels the portals P1, P2 and so on, and the stairs S1, S2 and so on, in the table's order.
pub fn pairs(atlas: Atlas) -> List<Pair> {
  // A passage has one pair of marks unless it's a corridor, and they're a portal's only for a
  // reason.
  claim every index in 0..atlas.passages.size {
    result.count(pair => pair.passage == index) == if atlas.is_corridor(index) { 0 } else { 1 }
  }

  claim every pair in result {
    pair.passage < atlas.passages.size
      and (pair.kind == :portal) == (atlas.reasons[pair.passage] is not none)
  }

  var found = List<Pair>(), portals = 0, stairs = 0
  for index, passage in atlas.passages {
    if atlas.reasons[index] is not none {
      portals += 1
      found.push(Pair { kind: :portal, label: "P{portals}", passage: index })
    } else if passage.exit.direction.is_stair() {
      stairs += 1
      found.push(Pair { kind: :stair, label: "S{stairs}", passage: index })
    }
  }

  found
}

// The label of each exit that's a stair or a portal.
pub fn labels(atlas: Atlas) -> Map<Exit, Text> {
  var found = Map<Exit, Text>()
  for pair in pairs(atlas) {
    for exit in atlas.passages[pair.passage].exits() { found[exit] = pair.label }
  }

  found
}

pub fn by_zone(atlas: Atlas) -> List<List<Mark>> {
  var marks = List.filled_by(atlas.cells.size, _ => List<Mark>())
  for pair in pairs(atlas) {
    passage = atlas.passages[pair.passage]
    back: Exit? = if passage.is_two_way { passage.exit.reversed() } else { none }
    marks[passage.exit.from].push(Mark { pair, is_far_end: false, leaving: passage.exit })
    marks[passage.exit.to].push(Mark { pair, is_far_end: true, leaving: back })
  }

  marks
}

pub fn Mark.caption(self) -> Text {
  exit = @leaving else return "{@pair.label} in"
  match exit.direction {
    :up => "{@pair.label} ▲"
    :down => "{@pair.label} ▼"
    else => "{@pair.label} {exit.direction.short}"
  }
}
