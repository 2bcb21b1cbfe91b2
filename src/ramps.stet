// Finds ramps, which are compass passages between floors that stairs say aren't level.
import graph
import ./groups
import ./passages { Passage, count_exits }

// Takes the passages in `ranking`, which has the most trusted first. Where corridors join a stair's
// two ends, either the stair or some of them have to go. This returns the passages to give up, if
// they have fewer exits than `to_beat`.
//
// That's a minimum cut between the feet of those stairs and their heads, so it's never larger than
// the ramp, nor than all of the stairs.
pub fn cheapest_cut(
  zone_count: Size,
  passages: [Passage],
  ranking: [Size],
  to_beat: Size,
) -> Set<Size>? {
  if to_beat == 0 { return none }
  level = ranking.map(index => passages[index].exit).filter(exit => not exit.direction.is_stair())
  island_of = groups.linked(zone_count, level.map(exit => exit.ends())).of_item
  disputed = ranking.filter(index => {
    island_of[passages[index].exit.from] == island_of[passages[index].exit.to]
  })

  (source, sink) = (zone_count, zone_count + 1)
  var edges = List<(Int, Int)>(), costs = List<u32>()
  for rank, index in disputed {
    exit = passages[index].exit.facing_forward(:floor)
    if exit.direction.is_stair() {
      edges.extend([(source, exit.from), (exit.to, sink)])
    } else {
      edges.extend([exit.ends(), exit.reversed().ends()])
    }

    cost = u32(passages[index].exits().size * exit_cost(rank, disputed.size, to_beat))
    costs.extend([cost, cost])
  }

  network = graph.Network.from_edges(zone_count + 2, edges) else panic("exits join known zones")
  is_below = network.max_flow(source, sink, costs).is_source_side
  cut = disputed.filter(index => {
    exit = passages[index].exit.facing_forward(:floor)
    Int(is_below[exit.from]) - Int(is_below[exit.to]) != exit.direction.floors
  })

  if count_exits(passages, cut) < to_beat { Set.of(cut) } else { none }
}

// A more trusted exit costs a little more, but that never adds up to one exit in a cut that's small
// enough to use. There are as many grades of trust as a flow has room for.
fn exit_cost(rank: Size, count: Size, to_beat: Size) -> Int {
  grades = min(count, (1 << 30) / (to_beat + 1))
  to_beat * grades + (count - 1 - rank) * grades / count
}
