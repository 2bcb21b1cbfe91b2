// What a journey adds to the map. It takes no room of its own there, so nothing has to move.
import markup
import ./journey { Journey }
import ./lettering
import ./passages { Passage }
import ./sheet { Point, Rect }
import ./world { Exit, Zone }

// Why some exits stand out.
pub table Role | class: Str | words: Str {
  on_route     | "on-route" | "on the route"
  to_blame     | "to-blame" | "to blame"
}

// A label on the top edge of a zone's box.
pub type Tag = step(Int) | from | to | avoid

// The default adds nothing.
pub data Highlights {
  style: Html = "",
  exits: Set<Exit> = Set(),
  role: Role = :on_route,
  tags: Map<Zone, List<Tag>> = Map(),
}

const style: Html = embed "highlights.html"

pub fn of(trip: Journey) -> Highlights {
  var tags = Map<Zone, List<Tag>>()
  if trip.answer is :route(steps) {
    for index, step in steps { tags[step.from] = [:step(index + 1)] }
  }

  tags.get_or_insert(trip.request.from, []).push(:from)
  tags.get_or_insert(trip.request.to, []).push(:to)
  for zone in trip.request.avoided { tags[zone] = [:avoid] }

  match trip.answer {
    :route(steps) => Highlights { style, tags, exits: Set.of(steps), role: :on_route }
    :blocked(exits) | :cut_off(exits) => Highlights {
      style,
      tags,
      exits: Set.of(exits),
      role: :to_blame,
    }
  }
}

// What to add to the classes of a passage's corridor, or of both of its marks.
pub fn Highlights.class_of(self, passage: Passage) -> Text {
  is_back = passage.is_two_way and @exits.has(passage.exit.reversed())
  if @exits.has(passage.exit) or is_back { " {@role.class}" } else { "" }
}

// A ring round each end and each avoided zone, which can be found from afar.
pub fn Highlights.draw_rings(self, boxes: [Rect]) -> List<Html> {
  var rings = List<Html>()
  for zone, box in boxes {
    tags = @tags.get(zone) else continue
    tag = tags.first_where(tag => tag is not :step(_)) else continue
    ring = box.grown(4)
    rings.push("""
      <rect class="ring {tag.class()}" x="{ring.left}" y="{ring.top}" width="{ring.width}" height="{ring.height}" rx="6"/>
      """)
  }

  rings
}

// A zone has two tags at most. Each is halfway from a corner to the middle of the edge, since
// corridors and arrowheads meet the box at those.
pub fn Highlights.draw_tags(self, zone: Zone, box: Rect) -> List<Html> {
  tags = @tags.get(zone) else return []
  middles = [box.left + box.width / 4, box.right() - box.width / 4]
  List.filled_by(tags.size, at => tags[at].draw(Point { x: middles[at], y: box.top - 2 }))
}

pub fn Tag.draw(self, center: Point) -> Html {
  caption = if self is :step(number) { "{number}" } else { @class() }
  width = lettering.width(caption, sheet.mark_size) + 8
  """
    <g class="tag {@class()}"><rect x="{center.x - width / 2}" y="{center.y - 7}" width="{width}" height="14" rx="4"/><text x="{center.x}" y="{center.y + 4}" font-size="{sheet.mark_size}">{caption}</text></g>
    """
}

fn Tag.class(self) -> Text {
  match self {
    :step(_) => "step"
    :from => "from"
    :to => "to"
    :avoid => "avoid"
  }
}
