// What a journey adds to the map. It takes no room of its own there, so nothing has to move.
import markup
import ./journey { Journey }
import ./passages { Passage }
import ./world { Exit }

// Why some exits stand out.
pub table Role | class: Str | words: Str {
  on_route     | "on-route" | "on the route"
  to_blame     | "to-blame" | "to blame"
}

// The default adds nothing.
pub data Highlights { style: Html = "", exits: Set<Exit> = Set(), role: Role = :on_route }

const style: Html = embed "highlights.html"

pub fn of(trip: Journey) -> Highlights {
  match trip.answer {
    :route(steps) => Highlights { style, exits: Set.of(steps), role: :on_route }
    :blocked(exits) | :cut_off(exits) => Highlights { style, exits: Set.of(exits), role: :to_blame }
  }
}

// What to add to the classes of a passage's corridor, or of both of its marks.
pub fn Highlights.class_of(self, passage: Passage) -> Text {
  is_back = passage.is_two_way and @exits.has(passage.exit.reversed())
  if @exits.has(passage.exit) or is_back { " {@role.class}" } else { "" }
}
