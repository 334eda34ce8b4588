// Checks whether new edges would make a loop.

part proofs/paths

import graph { Graph }
import ./drafts { Draft }
import ./links { Depth, Edge, Id, Links, Placement }

// Each of these tasks would wait for the next, and the last for the first.
pub data Loop { ids: List<Id> }

// Sorting a task or an edge takes about as long as searching this many.
const cost_of_sorting = 4

// Returns a placement that shows there's no loop with these edges added. Otherwise it fails with a
// loop. Tasks that have ended count too, since a retry can reopen them.
pub fn check_for_loop(links: Links, new_ids: [Id], edges: [Edge]) -> Placement fails Loop {
  claim if succeeds { result.allows(links, edges) }
  claim if fails found { is_loop(links, edges, found.ids) }

  // The edges are placed one at a time, until it would have been quicker to sort the whole graph.
  allowance = cost_of_sorting * (links.successors.size + links.edge_count) - edges.size
  var draft = Draft.new()
  for at, edge in edges {
    invariant draft.edges == edges[..at] and draft.placement.allows(links, edges[..at])

    if draft.work > allowance { return place_all(links, new_ids, edges) }
    draft.add(links, edge) catch blocked { fail loop_among(links, new_ids, blocked.ids, edges) }
  }

  draft.placement
}

// A search that's blocked knows which tasks it went through, but not by which edges. So this finds
// the loop by trying to sort those tasks, which has to fail.
fn loop_among(links: Links, new_ids: [Id], blocking: [Id], edges: [Edge]) -> Loop {
  claim is_loop(links, edges, result.ids)

  _ = sort(new_ids, with_edges_from(links, blocking, edges)) catch found { return found }
  panic("tasks that block an edge make a loop with it")
}

// Makes room for one more edge between existing tasks, or returns none if it would make a loop.
pub fn place_edge(links: Links, edge: Edge) -> Placement? {
  claim if result is some(placement) {
    placement.allows(links, [edge])
  } else {
    links.leads_to(edge.to, edge.from)
  }

  var draft = Draft.new()
  draft.make_room(links, edge) catch _ { return none }
  draft.placement
}

// Gives every task a new depth, by sorting the whole graph.
fn place_all(links: Links, new_ids: [Id], edges: [Edge]) -> Placement fails Loop {
  claim if succeeds { result.allows(links, edges) }
  claim if fails found { is_loop(links, edges, found.ids) }

  existing = List.filled_by(links.successors.size, id => Id(id))
  order = sort(new_ids, with_edges_from(links, existing, edges))
  prove every to, ids in links.predecessors {
    every from in ids { existing[from] == from and comes_before(order, from, to) }
  }

  Placement { depths: depths_in(order) }
}

fn depths_in(order: [Id]) -> Map<Id, Depth> {
  claim every id in order { result.get(id) == drafts.spacing * position(order, id) }

  var depths = Map<Id, Depth>()
  for at, id in order {
    invariant every other: Id {
      first = position(order, other)
      if first < at { depths.get(other) == drafts.spacing * first } else { not depths.has(other) }
    }

    _ = depths.get_or_insert(id, drafts.spacing * at)
  }

  depths
}

// Returns these edges, and the existing ones that leave these tasks.
fn with_edges_from(links: Links, ids: [Id], take edges: List<Edge>) -> List<Edge> {
  claim every edge in edges { result.has(edge) }
  claim every edge in result {
    edges.has(edge) or links.predecessors_of(edge.to).has(edge.from)
  }

  claim every to, predecessors in links.predecessors {
    every from in predecessors {
      if ids.has(from) { result.has(Edge { from, to }) }
    }
  }

  for at, from in ids {
    invariant every done, successors in links.successors {
      every to in successors {
        if ids[..at].has(done) { edges.has(Edge { from: done, to }) }
      }
    }

    successors = links.successors.get(from) else continue
    edges.append(successors.map(to => Edge { from, to }))
  }

  edges
}

// Lists these tasks and the others that the edges name, each after those that it waits for. Unlike
// `graph.dependency_order`, the calls here have proved claims.
fn sort(ids: [Id], edges: [Edge]) -> List<Id> fails Loop {
  claim if succeeds {
    every edge in edges { comes_before(result, edge.from, edge.to) }
  }

  claim if fails found { goes_round(edges, found.ids) }

  var nodes = Nodes {}, waits = List<(Int, Int)>()
  for id in ids { _ = nodes.number(id) }
  for at, edge in edges {
    invariant waits.size == at
    invariant every done, wait in waits {
      nodes.ids.get(wait.0) == edges[done].to and nodes.ids.get(wait.1) == edges[done].from
    }

    waits.push((nodes.number(edge.to), nodes.number(edge.from)))
  }

  numbered =
    Graph.from_edges(nodes.ids.size, waits) else panic("there are over 2^30 tasks or edges")
  order = numbered.reverse_toposort() catch cycle {
    fail checked_loop(edges, cycle.nodes.map(node => nodes.ids[node]))
  }

  sorted = order.map(node => nodes.ids[node])
  prove every at, edge in edges { comes_before(sorted, edge.from, edge.to) } by {
    prove numbered.has_edge(waits[at].0, u32(waits[at].1))
    prove order.has(u32(waits[at].0))
    prove order[position(sorted, edge.to)] == waits[at].0
  }

  sorted
}

// The package `graph` claims nothing of the cycle that it fails with, so that's checked here.
fn checked_loop(edges: [Edge], take ids: List<Id>) -> Loop {
  claim goes_round(edges, result.ids)

  known = Set.of(edges)
  is_real = ids.size > 0
    and every at, to in ids { known.has(Edge { from: ids[(at + 1) % ids.size], to }) }
  if is_real { Loop { ids } } else { panic("a sort only fails with a real cycle") }
}

// Numbers tasks from 0, in the order that they're met.
type Nodes { ids: List<Id> = [], numbers: Map<Id, Size> = Map() }
  claim every number, id in @ids { @numbers.get(id) == number }
  claim every id, number in @numbers { @ids.get(number) == id }

fn Nodes.number(edit self, id: Id) -> Size {
  claim @ids.get(result) == id and (old @ids).is_prefix_of(@ids)

  number = @numbers.get_or_insert(id, @ids.size)
  if number == @ids.size { @ids.push(id) }
  number
}
