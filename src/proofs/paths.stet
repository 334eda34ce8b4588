// The levels that show there's no loop.

part of paths

// The starts, and the neighbors of all that's found, are either found or on the stack.
spec fn is_closed_but_for(
  stack: [Id],
  found: Set<Id>,
  neighbors: [List<Id>],
  starts: [Id],
) -> Bool {
  (every id in starts { found.has(id) or stack.has(id) }) and every id, others in neighbors {
    every other in others {
      if found.has(id) { found.has(other) or stack.has(other) }
    }
  }
}

spec fn Cut.is_downstream(self, id: Int) -> Bool {
  match self {
    :downstream(ids) => ids.has(id)
    :upstream(ids) => not ids.has(id)
  }
}

spec fn Cut.splits(self, links: Links) -> Bool {
  every to, ids in links.predecessors {
    every from in ids {
      if @is_downstream(from) { @is_downstream(to) }
    }
  }
}

spec fn position(order: [Id], id: Int) -> Int {
  order.find_where(other => other == id) else order.size
}

spec fn above(values: [Int]) -> Int { links.highest(values) + 1 }

// The tasks that have no edges yet go between the cut's two sides, in this order.
spec fn levels_across(links: Links, cut: Cut, order: [Id]) -> Levels {
  Levels { values: all_ids(links, order).map(id => level_across(links, cut, order, id)) }
}

spec fn level_across(links: Links, cut: Cut, order: [Id], id: Int) -> Int {
  top = above(links.levels.values)
  if not has_edges(links, id) { return top + position(order, id) }
  links.levels.at(id) + if cut.is_downstream(id) { top + order.size + 1 } else { 0 }
}

// The tasks that are downstream or have no edges yet go after all the others, in this order.
spec fn levels_below(links: Links, downstream: Set<Id>, order: [Id]) -> Levels {
  Levels { values: all_ids(links, order).map(id => level_below(links, downstream, order, id)) }
}

spec fn level_below(links: Links, downstream: Set<Id>, order: [Id], id: Int) -> Int {
  if has_edges(links, id) and not downstream.has(id) { return links.levels.at(id) }
  above(links.levels.values) + position(order, id)
}

proof fn levels_below_allow(links: Links, edges: [Edge], downstream: Set<Id>, order: [Id]) {
  require every edge in edges {
    comes_before(order, edge.from, edge.to)
      and (downstream.has(edge.to) or not has_edges(links, edge.to))
  }

  require is_in_order_from(links, downstream, order)
  claim levels_below(links, downstream, order).allow(links, edges)
}

spec fn is_in_order_from(links: Links, downstream: Set<Id>, order: [Id]) -> Bool {
  every to, ids in links.predecessors {
    every from in ids {
      if downstream.has(from) { downstream.has(to) and comes_before(order, from, to) }
    }
  }
}

spec fn comes_before(order: [Id], from: Int, to: Int) -> Bool {
  position(order, from) < position(order, to) < order.size
}

spec fn has_edges(links: Links, id: Int) -> Bool {
  0 <= id < links.successors.size and links.successors[id].size + links.predecessors[id].size > 0
}

spec fn all_ids(links: Links, order: [Id]) -> [Int] {
  range_list(0, max(links.successors.size, above(order)))
}
