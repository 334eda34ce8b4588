// The levels that show there's no loop, and what the searches promise.

part of paths

// With these edges added, each task would wait for the next, and the last for the first.
pub spec fn is_loop(links: Links, edges: [Edge], ids: [Id]) -> Bool {
  ids.size > 0 and every at, to in ids {
    from = ids.get(at + 1) else ids[0]
    edges.has(Edge { from, to }) or links.predecessors_of(to).has(from)
  }
}

// The same, by these edges alone.
spec fn goes_round(edges: [Edge], ids: [Id]) -> Bool {
  ids.size > 0 and every at, to in ids { edges.has(Edge { from: ids.get(at + 1) else ids[0], to }) }
}

// Within the band, the starts and the neighbors of all that's found are either found or on the
// stack. Nothing outside it is found.
spec fn is_closed_but_for(
  stack: [Id],
  found: Set<Id>,
  neighbors: [List<Id>],
  depths: [Depth],
  band: Band,
  starts: [Id],
) -> Bool {
  (every id in found { band.has(depths.get(id) else 0) })
    and (every id in starts {
      found.has(id) or stack.has(id) or not band.has(depths.get(id) else 0)
    })
    and every id, others in neighbors {
      every other in others {
        if found.has(id) and band.has(depths.get(other) else 0) {
          found.has(other) or stack.has(other)
        }
      }
    }
}

// The task is a start, or the neighbor of one that has been found.
spec fn is_next(id: Id, found: Set<Id>, neighbors: [List<Id>], starts: [Id]) -> Bool {
  starts.has(id) or any other in found { other < neighbors.size and neighbors[other].has(id) }
}

proof fn all_are_downstream(links: Links, found: Set<Id>, starts: [Id]) {
  require every id in found { is_next(id, found, links.successors, starts) }
  claim every id in found {
    any start in starts { links.leads_to(start, id) }
  } by {
    follows_a_start(links, found, starts, id)
  }
}

proof fn follows_a_start(links: Links, found: Set<Id>, starts: [Id], id: Id) {
  require found.has(id) and every other in found { is_next(other, found, links.successors, starts) }
  decreases links.levels.at(id)
  claim any start in starts { links.leads_to(start, id) }

  if links.predecessors_of(id).first_where(other => found.has(other)) is some(other) {
    follows_a_start(links, found, starts, other)
  }
}

proof fn all_are_upstream(links: Links, found: Set<Id>, ends: [Id]) {
  require every id in found { is_next(id, found, links.predecessors, ends) }
  claim every id in found {
    any end in ends { links.leads_to(id, end) }
  } by {
    leads_to_an_end(links, found, ends, id)
  }
}

proof fn leads_to_an_end(links: Links, found: Set<Id>, ends: [Id], id: Id) {
  require found.has(id) and every other in found { is_next(other, found, links.predecessors, ends) }
  decreases links.levels.headroom(id)
  claim any end in ends { links.leads_to(id, end) }

  if links.successors.get(id)?.first_where(other => found.has(other)) is some(next) {
    leads_to_an_end(links, found, ends, next)
    if ends.first_where(end => links.leads_to(next, end)) is some(end) {
      path_starts_earlier(links, id, next, end)
    }
  }
}

proof fn path_starts_earlier(links: Links, id: Id, next: Id, end: Id) {
  require links.predecessors_of(next).has(id) and links.leads_to(next, end)
  decreases links.levels.at(end)
  claim links.leads_to(id, end)

  if links.predecessors_of(end).first_where(other => links.leads_to(next, other)) is some(other) {
    path_starts_earlier(links, id, next, other)
  }
}

// No new edge enters the existing graph above the band, or leaves it below.
spec fn Band.spans(self, links: Links, edges: [Edge]) -> Bool {
  every edge in edges {
    (if has_edges(links, edge.to) { links.depth(edge.to) >= @shallowest })
      and if has_edges(links, edge.from) { links.depth(edge.from) <= @deepest }
  }
}

// The side that's listed also has all that's beyond the band.
spec fn Cut.is_downstream(self, links: Links, band: Band, id: Int) -> Bool {
  match self {
    :downstream(ids) => ids.has(id) or links.depth(id) > band.deepest
    :upstream(ids) => not (ids.has(id) or links.depth(id) < band.shallowest)
  }
}

spec fn Cut.splits(self, links: Links, band: Band) -> Bool {
  (:downstream(listed) | :upstream(listed)) = self
  (every id in listed { band.shallowest <= links.depth(id) <= band.deepest })
    and every to, ids in links.predecessors {
      every from in ids {
        if @is_downstream(links, band, from) { @is_downstream(links, band, to) }
      }
    }
}

// The new edges only leave the upstream side, and only enter the downstream one.
spec fn Cut.is_crossed_by(self, links: Links, band: Band, edges: [Edge]) -> Bool {
  every edge in edges {
    (if has_edges(links, edge.to) { @is_downstream(links, band, edge.to) })
      and if has_edges(links, edge.from) { not @is_downstream(links, band, edge.from) }
  }
}

spec fn are_depths_from(
  links: Links,
  moved: Set<Id>,
  order: [Id],
  low: Depth,
  high: Depth,
  depths: Map<Id, Depth>,
) -> Bool {
  (every id: Id {
    if has_edges(links, id) {
      links.depth_with(depths, id) == if moved.has(id) { low } else { links.depth(id) }
    } else {
      if position(order, id) < order.size { low <= links.depth_with(depths, id) <= high }
    }
  })
    and every from: Id, to: Id {
      if not has_edges(links, from) and not has_edges(links, to) and comes_before(order, from, to) {
        links.depth_with(depths, from) <= links.depth_with(depths, to)
      }
    }
}

spec fn position(order: [Id], id: Int) -> Int {
  order.find_where(other => other == id) else order.size
}

spec fn above(values: [Int]) -> Int { links.highest(values) + 1 }

// The tasks that have no edges yet go between the cut's two sides, in this order.
spec fn levels_across(links: Links, band: Band, cut: Cut, order: [Id]) -> Levels {
  Levels { values: all_ids(links, order).map(id => level_across(links, band, cut, order, id)) }
}

spec fn level_across(links: Links, band: Band, cut: Cut, order: [Id], id: Int) -> Int {
  top = above(links.levels.values)
  if not has_edges(links, id) { return top + position(order, id) }
  links.levels.at(id) + if cut.is_downstream(links, band, id) { top + order.size + 1 } else { 0 }
}

// The cut's downstream side goes after all of the other.
spec fn levels_apart(links: Links, band: Band, cut: Cut) -> Levels {
  top = above(links.levels.values)
  Levels {
    values: range_list(0, links.successors.size)
      .map(id => links.levels.at(id) + if cut.is_downstream(links, band, id) { top } else { 0 }),
  }
}

// The tasks that are downstream or have no edges yet go after the rest of the band, in this order.
spec fn levels_below(links: Links, band: Band, downstream: Set<Id>, order: [Id]) -> Levels {
  Levels {
    values: all_ids(links, order).map(id => level_below(links, band, downstream, order, id)),
  }
}

spec fn level_below(links: Links, band: Band, downstream: Set<Id>, order: [Id], id: Int) -> Int {
  top = above(links.levels.values)
  if downstream.has(id) or not has_edges(links, id) { return top + position(order, id) }
  links.levels.at(id) + if links.depth(id) > band.deepest { top + order.size + 1 } else { 0 }
}

proof fn levels_below_allow(
  links: Links,
  band: Band,
  edges: [Edge],
  downstream: Set<Id>,
  order: [Id],
) {
  require band.spans(links, edges) and every id in downstream { links.depth(id) <= band.deepest }
  require every edge in edges {
    comes_before(order, edge.from, edge.to)
      and (downstream.has(edge.to)
        or links.depth(edge.to) > band.deepest
        or not has_edges(links, edge.to))
  }

  require is_in_order_from(links, band, downstream, order)
  claim levels_below(links, band, downstream, order).allow(links, edges)
}

spec fn is_in_order_from(links: Links, band: Band, downstream: Set<Id>, order: [Id]) -> Bool {
  every to, ids in links.predecessors {
    every from in ids {
      if downstream.has(from) {
        (downstream.has(to) or links.depth(to) > band.deepest) and comes_before(order, from, to)
      }
    }
  }
}

spec fn comes_before(order: [Id], from: Int, to: Int) -> Bool {
  position(order, from) < position(order, to) < order.size
}

spec fn has_edges(links: Links, id: Int) -> Bool {
  0 <= id < links.successors.size and links.successors[id].size + links.predecessors[id].size > 0
}

spec fn all_ids(links: Links, order: [Id]) -> [Int] {
  range_list(0, max(links.successors.size, above(order)))
}
