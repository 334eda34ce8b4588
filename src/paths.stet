// Checks whether new edges would make a loop.

part proofs/paths

import graph { Graph }
import ./links { Depth, Edge, Id, Levels, Links, Placement, greatest_depth }

// Each of these tasks would wait for the next, and the last for the first.
pub data Loop { ids: List<Id> }

// The depths that a search keeps to. There are none if `shallowest` is the greater.
type Band { shallowest: Depth, deepest: Depth }

fn Band.has(self, depth: Depth) -> Bool { @shallowest <= depth <= @deepest }

// Splits a band's tasks in two, with no edge from the downstream side to the upstream one. It lists
// whichever side was found first.
type Cut = downstream(Set<Id>) | upstream(Set<Id>)

// Returns a placement that shows there's no loop with these edges added. Otherwise it fails with
// the first loop that it finds, searching from `new_ids` in order.
pub fn check_for_loop(links: Links, new_ids: [Id], edges: [Edge]) -> Placement fails Loop {
  claim if succeeds { result.allows(links, edges) }
  claim if fails found { is_loop(links, edges, found.ids) }

  // A loop can only use existing edges to get from a task that a new edge enters to one that a new
  // edge leaves. Tasks that have ended count too, since a retry can reopen them.
  entered = edges.map(edge => edge.to).filter(id => is_linked(links, id))
  left = edges.map(edge => edge.from).filter(id => is_linked(links, id))
  band = band_between(links, entered, left)
  match find_cut(links, band, entered, left) {
    some(cut) => place_across(links, band, cut, new_ids, edges)
    none => place_below(links, band, entered, new_ids, edges)
  }
}

// Makes room for one more edge between existing tasks, or returns none if it would make a loop.
pub fn place_edge(links: Links, edge: Edge) -> Placement? {
  claim if result is some(placement) {
    placement.allows(links, [edge])
  } else {
    links.leads_to(edge.to, edge.from)
  }

  band = band_between(links, [edge.to], [edge.from])
  cut = try find_cut(links, band, [edge.to], [edge.from])

  // The side that's listed moves right out of the band, so that the next edge to or from the same
  // task doesn't search it again.
  (:downstream(moved) | :upstream(moved)) = cut
  depth: Depth = match cut {
    :downstream(_) => min(band.deepest + 1, greatest_depth)
    :upstream(_) => max(band.shallowest - 1, 0)
  }

  Placement {
    depths: Map.of(moved.keys(), id => (id, depth)),
    levels: proof_only(levels_apart(links, band, cut)),
  }
}

// Returns those of `ids` that lead to `end`.
pub fn leading_to(links: Links, ids: [Id], end: Id) -> List<Id> {
  claim every id in result { links.leads_to(id, end) }

  band = band_between(links, ids, [end])
  upstream = reach(links.predecessors, links.depths, band, [end], Int.max_value())
    else panic("that budget has no limit")
  proof all_are_upstream(links, upstream, [end])
  ids.filter(id => upstream.has(id))
}

// Any path from one of `starts` to one of `ends` stays in this band.
fn band_between(links: Links, starts: [Id], ends: [Id]) -> Band {
  claim every id in starts { links.depth(id) >= result.shallowest }
  claim every id in ends { links.depth(id) <= result.deepest }

  Band {
    shallowest: starts.map(id => links.depths[id]).min() else greatest_depth,
    deepest: ends.map(id => links.depths[id]).max() else 0,
  }
}

// Puts the new tasks between a cut's two sides, and moves the side that's listed out of their way.
fn place_across(links: Links, band: Band, cut: Cut, new_ids: [Id], edges: [Edge]) -> Placement
    fails Loop {
  proved require band.spans(links, edges)
    and cut.splits(links, band)
    and cut.is_crossed_by(links, band, edges)
  claim if succeeds { result.allows(links, edges) }
  claim if fails found { is_loop(links, edges, found.ids) }

  order = sort(new_ids, edges)
  (:downstream(moved) | :upstream(moved)) = cut
  low = if cut is :downstream(_) { band.deepest } else { band.shallowest }
  Placement {
    depths: depths_from(links, moved, order, low, max(low, band.shallowest)),
    levels: proof_only(levels_across(links, band, cut, order)),
  }
}

// Sorts the new tasks together with all that they lead to in the band, and puts them at its bottom.
fn place_below(links: Links, band: Band, entered: [Id], new_ids: [Id], edges: [Edge]) -> Placement
    fails Loop {
  proved require band.spans(links, edges)
  proved require every edge in edges { entered.has(edge.to) or not has_edges(links, edge.to) }
  claim if succeeds { result.allows(links, edges) }
  claim if fails found { is_loop(links, edges, found.ids) }

  downstream = reach(links.successors, links.depths, band, entered, Int.max_value())
    else panic("that budget has no limit")
  order = sort(new_ids, with_edges_from(links, downstream, edges))
  proof levels_below_allow(links, band, edges, downstream, order)
  Placement {
    depths: depths_from(links, downstream, order, band.deepest, band.deepest),
    levels: proof_only(levels_below(links, band, downstream, order)),
  }
}

// Gives the moved tasks the depth `low`. Those that have no edges yet follow in order, up to
// `high`.
fn depths_from(
  links: Links,
  moved: Set<Id>,
  order: [Id],
  low: Depth,
  high: Depth,
) -> Map<Id, Depth> {
  proved require low <= high
  claim are_depths_from(links, moved, order, low, high, result)

  // Each task takes little of the room, and so leaves plenty both after it and before it. If the
  // room runs out, depths tie, which only makes later searches longer.
  step = max((high - low) >> 24, 1)
  var depths = Map<Id, Depth>(), depth = low
  for at, id in order {
    invariant low <= depth <= high
    invariant every other: Id {
      depths.has(other) == (not has_edges(links, other) and position(order, other) < at)
    }

    invariant every _, given in depths { low <= given <= depth }
    invariant every first, shallower in depths {
      every second, deeper in depths {
        if position(order, first) < position(order, second) { shallower <= deeper }
      }
    }

    if is_linked(links, id) { continue }
    depth = min(depth + step, high)
    _ = depths.get_or_insert(id, depth)
  }

  for id in moved {
    if is_linked(links, id) { depths[id] = low }
  }

  depths
}

fn is_linked(links: Links, id: Id) -> Bool {
  id < links.successors.size and links.successors[id].size + links.predecessors[id].size > 0
}

// Returns these edges, and the existing ones that leave these tasks.
fn with_edges_from(links: Links, ids: Set<Id>, take edges: List<Edge>) -> List<Edge> {
  claim every edge in edges { result.has(edge) }
  claim every edge in result {
    edges.has(edge) or links.predecessors_of(edge.to).has(edge.from)
  }

  claim every to, predecessors in links.predecessors {
    every from in predecessors {
      if ids.has(from) { result.has(Edge { from, to }) }
    }
  }

  for from in ids {
    invariant every edge in edges {
      (old edges).has(edge) or links.predecessors_of(edge.to).has(edge.from)
    }

    invariant every done, successors in links.successors {
      every to in successors {
        if ids.has(done) and not _rest.has(done) { edges.has(Edge { from: done, to }) }
      }
    }

    edges.append(links.successors[from].map(to => Edge { from, to }))
  }

  edges
}

// Lists these tasks and the others that the edges name, each after those that it waits for. Unlike
// `graph.dependency_order`, the calls here have proved claims.
fn sort(ids: [Id], edges: [Edge]) -> List<Id> fails Loop {
  claim if succeeds {
    every edge in edges { comes_before(result, edge.from, edge.to) }
  }

  claim if fails found { goes_round(edges, found.ids) }

  var nodes = Nodes {}, waits = List<(Int, Int)>()
  for id in ids { _ = nodes.number(id) }
  for at, edge in edges {
    invariant waits.size == at
    invariant every done, wait in waits {
      nodes.ids.get(wait.0) == edges[done].to and nodes.ids.get(wait.1) == edges[done].from
    }

    waits.push((nodes.number(edge.to), nodes.number(edge.from)))
  }

  numbered =
    Graph.from_edges(nodes.ids.size, waits) else panic("there are over 2^30 tasks or edges")
  order = numbered.reverse_toposort() catch cycle {
    fail checked_loop(edges, cycle.nodes.map(node => nodes.ids[node]))
  }

  sorted = order.map(node => nodes.ids[node])
  prove every at, edge in edges { comes_before(sorted, edge.from, edge.to) } by {
    prove numbered.has_edge(waits[at].0, u32(waits[at].1))
    prove order.has(u32(waits[at].0))
    prove order[position(sorted, edge.to)] == waits[at].0
  }

  sorted
}

// The package `graph` claims nothing of the cycle that it fails with, so that's checked here.
fn checked_loop(edges: [Edge], take ids: List<Id>) -> Loop {
  claim goes_round(edges, result.ids)

  known = Set.of(edges)
  is_real = ids.size > 0
    and every at, to in ids { known.has(Edge { from: ids[(at + 1) % ids.size], to }) }
  if is_real { Loop { ids } } else { panic("a sort only fails with a real cycle") }
}

// Numbers tasks from 0, in the order that they're met.
type Nodes { ids: List<Id> = [], numbers: Map<Id, Size> = Map() }
  claim every number, id in @ids { @numbers.get(id) == number }
  claim every id, number in @numbers { @ids.get(number) == id }

fn Nodes.number(edit self, id: Id) -> Size {
  claim @ids.get(result) == id and (old @ids).is_prefix_of(@ids)

  number = @numbers.get_or_insert(id, @ids.size)
  if number == @ids.size { @ids.push(id) }
  number
}

// Finds a cut that has `starts` downstream and `ends` upstream. Returns none if one of `ends` is
// among `starts`, or can be reached from them.
//
// One side of the band is often far smaller than the other, as when a task near the top adds a
// child. So this searches forward and backward by turns, with a growing budget, until one search is
// complete.
fn find_cut(links: Links, band: Band, starts: [Id], ends: [Id]) -> Cut? {
  proved require every id in starts { links.depth(id) >= band.shallowest }
  proved require every id in ends { links.depth(id) <= band.deepest }
  claim if result is some(cut) {
    cut.splits(links, band)
      and (every id in starts { cut.is_downstream(links, band, id) })
      and every id in ends { not cut.is_downstream(links, band, id) }
  } else {
    any start in starts {
      any end in ends { links.leads_to(start, end) }
    }
  }

  var budget = 16
  loop {
    if reach(links.successors, links.depths, band, starts, budget) is some(found) {
      proof all_are_downstream(links, found, starts)
      return if ends.any(id => found.has(id)) { none } else { :downstream(found) }
    }

    if reach(links.predecessors, links.depths, band, ends, budget) is some(found) {
      proof all_are_upstream(links, found, ends)
      return if starts.any(id => found.has(id)) { none } else { :upstream(found) }
    }

    budget *= 4
  }
}

// Returns the starts and all that they lead to within the band, or none if those have more edges
// than the budget.
fn reach(
  neighbors: [List<Id>],
  depths: [Depth],
  band: Band,
  starts: [Id],
  budget: Int,
) -> Set<Id>? {
  claim if result is some(found) {
    is_closed_but_for([], found, neighbors, depths, band, starts)
      and every id in found { is_next(id, found, neighbors, starts) }
  }

  var found = Set<Id>(), stack = copy starts, spent = 0
  while stack.pop() is some(id) {
    invariant is_closed_but_for(stack, found, neighbors, depths, band, starts)
    invariant every other: Id {
      if found.has(other) or stack.has(other) { is_next(other, found, neighbors, starts) }
    }

    if not band.has(depths[id]) or not found.add(id) { continue }
    spent += neighbors[id].size
    if spent > budget { return none }
    stack.extend(neighbors[id])
  }

  found
}
