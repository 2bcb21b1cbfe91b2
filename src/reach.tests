import ./samples { Row, world_from, world_of }

fn slowly_leads(world: World, from: Zone, to: Zone) -> Bool {
  var seen = Set.of([from])
  for _ in world.names {
    for exit, _ in world.exits {
      if seen.has(exit.from) { seen.add(exit.to) }
    }
  }

  seen.has(to)
}

test "a one-way passage is no trap if there's a way round" {
  expect around(world_of("A n B; B e C; C sw A; C d Pit; Pit=e=Cave; Attic d A"), 0) == Reach {
    has_way_in: [true, true, true, true, true, false],
    has_way_back: [true, true, true, false, false, true],
  }
}

test "reach matches a slow search" (rows: List<Row>, choice: u8) {
  world = world_from(rows)
  start = Int(choice) % world.names.size
  found = around(world, start)
  for zone in 0..world.names.size {
    expect found.has_way_in[zone] == slowly_leads(world, start, zone)
    expect found.has_way_back[zone] == slowly_leads(world, zone, start)
  }
}
