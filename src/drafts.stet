// Makes room for new edges one at a time, by changing depths, and leaves the graph itself alone.

part proofs/drafts

import ./links { Depth, Edge, Id, Links, Placement }

// Tasks are put this far apart where there's room, so that many more can go between them.
pub const spacing: Depth = 1 << 64

// A task that moves alone, as a new one does, takes only this much of a gap.
const lone_spacing: Depth = 1 << 32

type Way = downstream | upstream

// The new edges so far, and the depths that have changed for them.
pub type Draft {
  pub readonly placement: Placement = Placement {},
  pub readonly edges: ProofOnly<List<Edge>> = proof_only([]),
  successors: Map<Id, List<Id>> = Map(),
  predecessors: Map<Id, List<Id>> = Map(),
  // About how many tasks and edges the searches have looked at.
  pub readonly work: Int = 0,
}
  claim every from: Id, to: Id {
    lists(@successors, from, to) == @edges.has(Edge { from, to })
  }
  claim every from: Id, to: Id {
    lists(@predecessors, to, from) == @edges.has(Edge { from, to })
  }

// There's no room for an edge, since these tasks include a path from its end back to its start.
pub data Blocked { ids: List<Id> }

// A task, and how far along it is.
type Place { along: Depth, id: Id }

// The tasks that a search has gone through, and the one that it would have taken next.
type Found { ids: List<Id>, next: Place? }

pub fn Draft.new() -> Draft {
  claim result.edges.is_empty() and result.placement.depths.is_empty()

  Draft {}
}

pub fn Draft.add(edit self, links: Links, edge: Edge) fails Blocked {
  proved require @placement.allows(links, @edges)
  claim if succeeds {
    @edges == old @edges + [edge] and @placement.allows(links, @edges)
  }

  @make_room(links, edge)
  @successors.get_or_insert(edge.from, []).push(edge.to)
  @predecessors.get_or_insert(edge.to, []).push(edge.from)
  @edges = proof_only(@edges + [edge])
}

// Either the edge's end moves down with what follows it, or its start moves up with what leads to
// it. One of those is often far less work than the other, so this searches both ways by turns, with
// a growing budget, until one search gets far enough.
pub fn Draft.make_room(edit self, links: Links, edge: Edge) fails Blocked {
  proved require @placement.allows(links, @edges)
  claim if succeeds {
    @placement.allows(links, @edges) and @placement.allows(links, [edge])
  }

  claim if fails and @edges.is_empty() { links.leads_to(edge.to, edge.from) }

  var budget = 8
  while @depth(links, edge.from) >= @depth(links, edge.to) {
    if not @move_past(links, :downstream, edge.to, edge.from, budget) {
      _ = @move_past(links, :upstream, edge.from, edge.to, budget)
    }

    @work += budget
    budget *= 4
  }
}

// Moves `start`, and what it leads to this way, past `end`. Returns false if that's over the
// budget.
fn Draft.move_past(edit self, links: Links, way: Way, start: Id, end: Id, budget: Int) -> Bool
    fails Blocked {
  proved require @placement.allows(links, @edges)
  claim @placement.allows(links, @edges)
  claim if fails and @edges.is_empty() { way.leads_to(links, start, end) }

  // The search goes on past `end` while its budget lasts, which finds more room.
  found = @search(links, way, start, budget, place => place.id == end)
  if found.next?.id == end { fail Blocked { ids: found.ids + [end] } }

  // The more tasks move, the further apart they have to be, and they leave the nearer half of the
  // room empty. Otherwise the next few edges would have the same tasks searched again.
  (base, count) = (@along(links, way, end), found.ids.size)
  var step = if count == 1 { lone_spacing } else { spacing }
  if found.next is some(next) { step = min(step, (next.along - base) / (2 * count + 1)) }
  if count == 0 or step < count { return false }

  order = Set.of(found.ids).keys().sorted_by(id => @along(links, way, id))
  prove if found.next is some(next) { base + step * count + step * order.size < next.along }
  @spread(links, way, order, base + step * count, step)
  proof moving_is_safe(
    old self,
    self,
    links,
    way,
    found,
    order,
    base + step * count + step * order.size,
  )
  true
}

// Puts these tasks a step apart, after `base`. One that's already further along stays where it is,
// since another task may be just behind it.
fn Draft.spread(edit self, links: Links, way: Way, order: [Id], base: Depth, step: Depth) {
  proved require step > 0 and order.all_distinct(id => id)
  claim has_spread(old self, self, links, way, order, base + step * order.size)

  var place = base
  for at, id in order {
    invariant place == base + step * at
    invariant has_spread(old self, self, links, way, order[..at], place)

    place += step
    along = max(place, @along(links, way, id))
    @placement.depths[id] = if way is :downstream { along } else { -along }
  }
}

// Returns those of `ids` that lead to `end`.
pub fn leading_to(links: Links, ids: [Id], end: Id) -> List<Id> {
  claim every id in result { links.leads_to(id, end) }

  shallowest = ids.map(id => links.depths[id]).min() else return []
  found =
    Draft.new().search(links, :upstream, end, Int.max_value(), place => place.along > -shallowest)
  wanted = Set.of(ids)
  found.ids.filter(id => wanted.has(id))
}

// Goes through `start` and what it leads to this way, nearest first. It stops before a task that
// `is_too_far` picks, or that would take the count of tasks and edges over the budget.
fn Draft.search(
  self,
  links: Links,
  way: Way,
  start: Id,
  budget: Int,
  is_too_far: pure fn(Place) -> Bool,
) -> Found {
  claim @is_closed(result, links, way)
  claim every id: Id {
    if @edges.is_empty() and (result.ids.has(id) or result.next?.id == id) {
      way.leads_to(links, start, id)
    }
  }

  var ids = List<Id>(), frontier = Heap<Place>(), left = budget
  @push_all(edit frontier, links, way, [start])
  while frontier.pop(is_nearer) is some(place) {
    invariant is_heap(frontier.items(), is_nearer)
      and @is_bounded_by(ids, frontier.items(), links, way, [])
    invariant if @edges.is_empty() {
      (every id in ids { way.leads_to(links, start, id) })
        and every other in frontier.items() { way.leads_to(links, start, other.id) }
    }

    prove @is_bounded_by(ids, frontier.items(), links, way, [place.id])

    // A task that's reached in several ways comes up that many times in a row.
    id = place.id
    if ids.last() == id { continue }
    (existing, added) = (neighbors(links, way, id), @new_neighbors(way, id))
    left -= 1 + existing.size + added.size
    if left < 0 or is_too_far(place) { return Found { ids, next: place } }
    ids.push(id)
    prove every other: Id {
      @is_step(links, way, id, other) == (existing.has(other) or added.has(other))
    }

    proof path_goes_on(self, links, way, start, id)
    prove @is_bounded_by(ids, frontier.items(), links, way, existing + added)
    @push_all(edit frontier, links, way, existing)
    prove @is_bounded_by(ids, frontier.items(), links, way, added)
    @push_all(edit frontier, links, way, added)
  }

  Found { ids, next: none }
}

fn Draft.push_all(self, edit frontier: Heap<Place>, links: Links, way: Way, ids: [Id]) {
  proved require is_heap(frontier.items(), is_nearer)
  claim is_heap(frontier.items(), is_nearer)
  claim @has_pushed((old frontier).items(), frontier.items(), links, way, ids)

  for at, id in ids {
    invariant is_heap(frontier.items(), is_nearer)
    invariant @has_pushed((old frontier).items(), frontier.items(), links, way, ids[..at])

    frontier.push(Place { along: @along(links, way, id), id }, is_nearer)
  }
}

fn is_nearer(a: Place, b: Place) -> Bool {
  a.along < b.along or (a.along == b.along and a.id < b.id)
}

fn Draft.depth(self, links: Links, id: Id) -> Depth {
  @placement.depths.get(id) else links.depths.get(id) else 0
}

// This rises with every step that's taken this way.
fn Draft.along(self, links: Links, way: Way, id: Id) -> Depth {
  if way is :downstream { @depth(links, id) } else { -@depth(links, id) }
}

fn neighbors(links: Links, way: Way, id: Id) -> [Id] {
  if id >= links.successors.size { return [] }
  if way is :downstream { links.successors[id] } else { links.predecessors[id] }
}

fn Draft.new_neighbors(self, way: Way, id: Id) -> [Id] {
  by_task = if way is :downstream { @successors } else { @predecessors }
  if by_task.get(id) is some(ids) { ids } else { [] }
}
