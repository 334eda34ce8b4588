// Makes room for new edges one at a time, by changing depths, and leaves the graph itself alone.

part proofs/drafts

import ./links { Depth, Edge, Id, Links, Placement, path_starts_earlier }

// Tasks are put this far apart where there's room, so that many more can go between them.
pub const spacing: Depth = 1 << 64

// A task that moves alone, as a new one does, takes only this much of a gap.
const lone_spacing: Depth = 1 << 32

type Way = downstream | upstream

// The new edges so far, and the depths that have changed for them.
pub type Draft {
  pub readonly placement: Placement = Placement {},
  pub readonly edges: ProofOnly<List<Edge>> = proof_only([]),
  successors: Map<Id, List<Id>> = Map(),
  predecessors: Map<Id, List<Id>> = Map(),
  // About how many tasks and edges the searches have looked at.
  pub readonly work: Int = 0,
}
  claim every from: Id, to: Id {
    lists(@successors, from, to) == @edges.has(Edge { from, to })
  }
  claim every from: Id, to: Id {
    lists(@predecessors, to, from) == @edges.has(Edge { from, to })
  }

// There's no room for an edge, since these tasks include a path from its end back to its start.
pub data Blocked { ids: List<Id> }

// A task that a search has reached, and how far along it is.
type Visit { along: Depth, id: Id }

// The tasks that a search has gone through, and the one that it would have taken next.
type Found { ids: List<Id>, next: Visit? }

// Where to put some tasks: a step apart, starting one step after the base.
type Layout { base: Depth, step: Depth }

pub fn Draft.new() -> Draft {
  claim result.edges.is_empty() and result.placement.depths.is_empty()

  Draft {}
}

pub fn Draft.add(edit self, links: Links, edge: Edge) fails Blocked {
  proved require @placement.allows(links, @edges)
  claim if succeeds {
    @edges == old @edges + [edge] and @placement.allows(links, @edges)
  }

  @make_room(links, edge)
  @successors.get_or_insert(edge.from, []).push(edge.to)
  @predecessors.get_or_insert(edge.to, []).push(edge.from)
  @edges = proof_only(@edges + [edge])
}

// Either the edge's end moves down with what follows it, or its start moves up with what leads to
// it. One of those is often far less work than the other, so this searches both ways by turns, with
// a growing budget, until one search gets far enough.
pub fn Draft.make_room(edit self, links: Links, edge: Edge) fails Blocked {
  proved require @placement.allows(links, @edges)
  claim if succeeds {
    @placement.allows(links, @edges) and @placement.allows(links, [edge])
  }

  claim if fails and @edges.is_empty() { links.leads_to(edge.to, edge.from) }

  var budget = 8
  while @depth(links, edge.from) >= @depth(links, edge.to) {
    if not @move_past(links, :downstream, edge.to, edge.from, budget) {
      _ = @move_past(links, :upstream, edge.from, edge.to, budget)
    }

    @work += budget
    budget *= 4
  }
}

// Moves `start`, and what it leads to this way, past `end`. Returns false if the search didn't find
// enough room within the budget.
fn Draft.move_past(edit self, links: Links, way: Way, start: Id, end: Id, budget: Int) -> Bool
    fails Blocked {
  proved require @placement.allows(links, @edges)
  claim @placement.allows(links, @edges)
  claim if fails and @edges.is_empty() { way.leads_to(links, start, end) }

  found = @search(links, way, start, end, budget)
  if found.next?.id == end { fail Blocked { ids: found.ids + [end] } }
  layout = layout_for(found, @along(links, way, end)) else return false
  @move_all(links, way, found, layout)
  true
}

// Fits the tasks that were found between `behind` and the task that the search stopped at, or
// returns none if that would crowd them.
fn layout_for(found: Found, behind: Depth) -> Layout? {
  claim if result is some(layout) { layout.has_room_for(found) }

  // The tasks take the far half of the room, and leave the near half for later edges.
  count = found.ids.size
  var step = if count == 1 { lone_spacing } else { spacing }
  if found.next is some(next) { step = min(step, (next.along - behind) / (2 * count + 1)) }

  // A step of 1 would be correct, but the next few edges would have the same tasks searched again.
  // So the more tasks move, the further apart they have to be, and a costly move buys room for many
  // more edges. A search with a larger budget will get further, and so find more room.
  if count == 0 or step < count { return none }
  Layout { base: behind + step * count, step }
}

// Moves the tasks that were found, and keeps them in their order.
fn Draft.move_all(edit self, links: Links, way: Way, found: Found, layout: Layout) {
  proved require @placement.allows(links, @edges)
  proved require @is_closed(found, links, way) and layout.has_room_for(found)
  claim @placement.allows(links, @edges)

  order = Set.of(found.ids).keys().sorted_by(id => @along(links, way, id))
  spec last = layout.base + layout.step * order.size
  prove if found.next is some(next) { last < next.along }
  @spread(links, way, order, layout.base, layout.step)
  proof moving_is_safe(old self, self, links, way, found, order, last)
}

// Puts these tasks a step apart, after `base`. One that's already further along stays where it is,
// since another task may be just behind it.
fn Draft.spread(edit self, links: Links, way: Way, order: [Id], base: Depth, step: Depth) {
  proved require step > 0 and order.all_distinct(id => id)
  claim has_spread(old self, self, links, way, order, base + step * order.size)

  var target = base
  for at, id in order {
    invariant target == base + step * at
    invariant has_spread(old self, self, links, way, order[..at], target)

    target += step
    along = max(target, @along(links, way, id))
    @placement.depths[id] = if way is :downstream { along } else { -along }
  }
}

// Goes through `start` and what it leads to this way, nearest first. It stops before `end`, or
// before a task that would take the count of tasks and edges over the budget. It doesn't stop at
// `end`'s depth, since the further it gets, the more room there is for the tasks that it has found.
fn Draft.search(self, links: Links, way: Way, start: Id, end: Id, budget: Int) -> Found {
  claim @is_closed(result, links, way)
  claim every id: Id {
    if @edges.is_empty() and (result.ids.has(id) or result.next?.id == id) {
      way.leads_to(links, start, id)
    }
  }

  var ids = List<Id>(), frontier = Heap<Visit>(), left = budget
  @push_all(edit frontier, links, way, [start])
  while frontier.pop(is_nearer) is some(visit) {
    invariant is_heap(frontier.items(), is_nearer)
      and @is_bounded_by(ids, frontier.items(), links, way, [])
    invariant if @edges.is_empty() {
      (every id in ids { way.leads_to(links, start, id) })
        and every other in frontier.items() { way.leads_to(links, start, other.id) }
    }

    prove @is_bounded_by(ids, frontier.items(), links, way, [visit.id])

    // A task that's reached in several ways comes up that many times in a row.
    id = visit.id
    if ids.last() == id { continue }
    (existing, added) = (neighbors(links, way, id), @new_neighbors(way, id))
    left -= 1 + existing.size + added.size
    if left < 0 or id == end { return Found { ids, next: visit } }
    ids.push(id)
    prove every other: Id {
      @is_step(links, way, id, other) == (existing.has(other) or added.has(other))
    }

    proof path_goes_on(self, links, way, start, id)
    prove @is_bounded_by(ids, frontier.items(), links, way, existing + added)
    @push_all(edit frontier, links, way, existing)
    prove @is_bounded_by(ids, frontier.items(), links, way, added)
    @push_all(edit frontier, links, way, added)
  }

  Found { ids, next: none }
}

fn Draft.push_all(self, edit frontier: Heap<Visit>, links: Links, way: Way, ids: [Id]) {
  proved require is_heap(frontier.items(), is_nearer)
  claim is_heap(frontier.items(), is_nearer)
  claim @has_pushed((old frontier).items(), frontier.items(), links, way, ids)

  for at, id in ids {
    invariant is_heap(frontier.items(), is_nearer)
    invariant @has_pushed((old frontier).items(), frontier.items(), links, way, ids[..at])

    frontier.push(Visit { along: @along(links, way, id), id }, is_nearer)
  }
}

fn is_nearer(a: Visit, b: Visit) -> Bool {
  a.along < b.along or (a.along == b.along and a.id < b.id)
}

fn Draft.depth(self, links: Links, id: Id) -> Depth {
  @placement.depths.get(id) else links.depths.get(id) else 0
}

// This rises with every step that's taken this way.
fn Draft.along(self, links: Links, way: Way, id: Id) -> Depth {
  if way is :downstream { @depth(links, id) } else { -@depth(links, id) }
}

fn neighbors(links: Links, way: Way, id: Id) -> [Id] {
  if id >= links.successors.size { return [] }
  if way is :downstream { links.successors[id] } else { links.predecessors[id] }
}

fn Draft.new_neighbors(self, way: Way, id: Id) -> [Id] {
  by_task = if way is :downstream { @successors } else { @predecessors }
  if by_task.get(id) is some(ids) { ids } else { [] }
}
