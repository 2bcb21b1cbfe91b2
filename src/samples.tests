// Worlds for the tests.
import random
import ./compass { Direction }
import ./reading
import ./world { World }

// Makes a world from rows such as "A n B; B e C". A = in place of the spaces adds the exit back, as
// in "A=n=B".
pub fn world_of(rows: Str) -> World {
  var text = "from,direction,to\n"
  for row in rows.split(';') {
    text.add("{row.trim().replace(" ", ",").replace("=", ",")}\n")
    if row.trim().split('=').list() is [from, word, to] {
      direction = Direction.read(word) else panic("that's a direction")
      text.add("{to},{direction.opposite().name},{from}\n")
    }
  }

  reading.read_table(text) catch e { panic("bad sample: {e.message}") }
}

// Rows for two streets, A and B, that run east for this many corridors. Each corridor has a rung at
// its west end.
pub fn ladder(length: Int) -> Text {
  List.filled_by(length, at => "A{at} e A{at + 1}; B{at} e B{at + 1}; A{at} s B{at}").join("; ")
}

// There are few zones, so that generated exits often meet.
pub type Few = Int where 0 <= it < 9
pub data Row { from: Few, direction: Direction, to: Few, is_two_way: Bool }

pub fn world_from(rows: [Row]) -> World {
  var written: List<Text> = ["Z0,,"]
  for row in rows {
    written.push(
      ["Z{row.from}", "{row.direction.name}", "Z{row.to}"].join(
        if row.is_two_way { "=" } else { " " }
      )
    )
  }

  world_of(written.join(";"))
}

// Each zone hangs off a recent one in any direction, so branches overlap. A few more exits go
// anywhere at all.
pub fn wandering_world(seed: Int, zone_count: Int) -> World {
  var rng = random.new(seed), rows = List<Text>()
  ways = ["n", "e", "s", "w", "n", "e", "s", "w", "n", "e", "s", "w", "ne", "sw", "se", "u"]
  for zone in 1..zone_count {
    from = zone - 1 - rng.below(min(zone, 4))
    rows.push("Z{from}={ways[rng.below(ways.size)]}=Z{zone}")
    if rng.below(4) == 0 {
      rows.push("Z{zone} {ways[rng.below(ways.size)]} Z{rng.below(zone)}")
    }
  }

  world_of(rows.join(";"))
}
