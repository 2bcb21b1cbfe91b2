// Sorts numbered items into groups.
import graph

// Groups are numbered in order of their first items, and list their members in order.
pub data Groups { of_item: List<Size>, members: List<List<Int>> }

// Two items are in one group if a chain of links joins them.
pub fn linked(count: Size, links: [(Int, Int)]) -> Groups {
  network = graph.Graph.from_edges(count, links) else panic("links join known items")
  found = network.connected_components()
  Groups { of_item: found.labels.map(label => Size(label)), members: found.to_lists() }
}
