// What a loop is, and what the sort promises.

part of paths

// With these edges added, each task would wait for the next, and the last for the first.
pub spec fn is_loop(links: Links, edges: [Edge], ids: [Id]) -> Bool {
  ids.size > 0 and every at, to in ids {
    from = ids.get(at + 1) else ids[0]
    edges.has(Edge { from, to }) or links.predecessors_of(to).has(from)
  }
}

// The same, by these edges alone.
spec fn goes_round(edges: [Edge], ids: [Id]) -> Bool {
  ids.size > 0 and every at, to in ids { edges.has(Edge { from: ids.get(at + 1) else ids[0], to }) }
}

spec fn position(order: [Id], id: Int) -> Int {
  order.find_where(other => other == id) else order.size
}

spec fn comes_before(order: [Id], from: Int, to: Int) -> Bool {
  position(order, from) < position(order, to) < order.size
}
