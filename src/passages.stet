// An exit and the one that comes straight back are drawn together, as one passage.
import ./world { Exit }

pub data Passage { exit: Exit, is_two_way: Bool }

pub fn Passage.carries(self, exit: Exit) -> Bool {
  exit == @exit or (@is_two_way and exit == @exit.reversed())
}

pub fn Passage.exits(self) -> List<Exit> {
  claim every exit: Exit { result.has(exit) == @carries(exit) }

  if @is_two_way { [@exit, @exit.reversed()] } else { [@exit] }
}

// How many exits the passages at these indexes carry.
pub fn count_exits(passages: [Passage], indexes: [Size]) -> Int {
  indexes.sum(index => passages[index].exits().size)
}

pub fn pair_up(exits: Map<Exit, Int>) -> List<Passage> {
  // Each exit is in exactly one passage, and no passage adds an exit.
  claim every exit: Exit {
    result.count(passage => passage.carries(exit)) == if exits.has(exit) { 1 } else { 0 }
  }

  // A passage is one-way only if nothing comes straight back.
  claim every passage in result { passage.is_two_way == exits.has(passage.exit.reversed()) }

  var passages = List<Passage>(), carried = Set<Exit>()
  for exit, _ in exits {
    invariant every other: Exit {
      passages.count(passage => passage.carries(other)) == if carried.has(other) { 1 } else { 0 }
    }

    invariant every other in carried { exits.has(other) }
    invariant every other in carried {
      if exits.has(other.reversed()) { carried.has(other.reversed()) }
    }

    if carried.has(exit) { continue }
    is_two_way = exits.has(exit.reversed())
    passages.push(Passage { exit, is_two_way })
    carried.add(exit)
    if is_two_way { carried.add(exit.reversed()) }
  }

  passages
}

test "only an exit in the opposite direction makes a passage two-way" {
  north = Exit { from: 0, direction: :north, to: 1 }
  bent = Exit { from: 1, direction: :east, to: 0 }
  expect pair_up(Map.of_pairs([(north, 2), (bent, 3), (north.reversed(), 4)]))
    == [Passage { exit: north, is_two_way: true }, Passage { exit: bent, is_two_way: false }]
}
