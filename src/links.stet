// The edges between tasks, which can be followed in both directions.

// Tasks are numbered from 0, in the order that they were first added.
pub type Id = Size

// `to` waits for `from`.
pub data Edge { from: Id, to: Id }

// Every edge leads to a deeper task. So there's no loop, and a search for a path needn't go deeper
// than the path's end.
pub type Depth = i128

// Makes room for new edges. It only lists the depths that change.
pub data Placement { depths: Map<Id, Depth> = Map() }

pub type Links {
  pub readonly predecessors: List<List<Id>> = [],
  pub readonly successors: List<List<Id>> = [],
  pub readonly depths: List<Depth> = [],
  pub readonly edge_count: Size = 0,
}
  claim @predecessors.size == @successors.size and @depths.size == @successors.size
  claim every ids in @predecessors {
    every id in ids { id < @successors.size }
  }
  claim every ids in @successors {
    every id in ids { id < @successors.size }
  }
  // Both directions have the same edges.
  claim every from in 0..@successors.size {
    every to in 0..@successors.size {
      @successors[from].count_of(to) == @predecessors[to].count_of(from)
    }
  }
  claim every from, ids in @successors {
    every to in ids { @predecessors[to].has(from) }
  }
  claim every to, ids in @predecessors {
    every from in ids { @successors[from].has(to) }
  }
  // There's never a loop.
  claim every to, ids in @predecessors {
    every from in ids { @depths[from] < @depths[to] }
  }

pub fn Links.new() -> Links {
  claim result.successors.is_empty()

  Links {}
}

pub fn Links.add_task(edit self) {
  claim keeps_successors(old self, self) and keeps_depths(old self, self)
  claim @predecessors.size == old @predecessors.size + 1
    and @predecessors[old @predecessors.size].is_empty()
  claim every id in 0..old @predecessors.size { @predecessors[id] == (old @predecessors)[id] }

  @predecessors.push([])
  @successors.push([])
  @depths.push(0)
}

pub fn Links.place(edit self, placement: Placement) {
  proved require placement.allows(self, [])
  claim every id, depth in @depths { depth == (old self).depth_with(placement.depths, id) }

  for id, depth in placement.depths { @depths[id] = depth }
}

pub fn Links.link(edit self, from: Id, to: Id) {
  require from < @successors.size and to < @predecessors.size
  proved require @depth(from) < @depth(to)
  claim @predecessors.size == old @predecessors.size
  claim keeps_successors(old self, self)
  claim @predecessors[to] == (old @predecessors)[to] + [from]
  claim every id in 0..@predecessors.size {
    id == to or @predecessors[id] == (old @predecessors)[id]
  }

  @successors[from].push(to)
  @predecessors[to].push(from)
  @edge_count += 1
}

// Removes every edge of these tasks, and returns them with their former neighbors.
pub fn Links.isolate(edit self, ids: Set<Id>) -> Set<Id> {
  claim @predecessors.size == old @predecessors.size
  claim every id in 0..@predecessors.size {
    result.has(id) or @predecessors[id] == (old @predecessors)[id]
  }

  claim every id, others in @predecessors { others == spared((old @predecessors)[id], id, ids) }
  claim every id, others in @successors { others == spared((old @successors)[id], id, ids) }

  touched = @with_neighbors(ids)
  for id in touched {
    invariant @predecessors.size == old @predecessors.size
      and @successors.size == old @successors.size
    invariant every task in 0..@successors.size {
      if touched.has(task) and not _rest.has(task) {
        @predecessors[task] == spared((old @predecessors)[task], task, ids)
          and @successors[task] == spared((old @successors)[task], task, ids)
      } else {
        @predecessors[task] == (old @predecessors)[task]
          and @successors[task] == (old @successors)[task]
      }
    }

    had = @successors[id].size
    if ids.has(id) {
      @predecessors[id].clear()
      @successors[id].clear()
    } else {
      @predecessors[id].retain(other => not ids.has(other))
      @successors[id].retain(other => not ids.has(other))
    }

    @edge_count -= had - @successors[id].size
  }

  prove every from in 0..@successors.size {
    every to in 0..@successors.size {
      @successors[from].count_of(to)
        == if ids.has(from) or ids.has(to) { 0 } else { (old @successors)[from].count_of(to) }
    }
  }

  prove every from in 0..@successors.size {
    every to in 0..@successors.size {
      @predecessors[to].count_of(from)
        == if ids.has(from) or ids.has(to) { 0 } else { (old @predecessors)[to].count_of(from) }
    }
  }

  touched
}

pub fn Links.has(self, edge: Edge) -> Bool {
  claim result == @predecessors_of(edge.to).has(edge.from)

  // Either task may have a great many edges, so this searches the shorter list.
  if @successors[edge.from].size < @predecessors[edge.to].size {
    @successors[edge.from].has(edge.to)
  } else {
    @predecessors[edge.to].has(edge.from)
  }
}

// Returns those of `ids` that lead to `end`.
pub fn Links.leading_to(self, ids: [Id], end: Id) -> List<Id> {
  claim every id in result { @leads_to(id, end) }

  // The deepest task goes first, so one that's reached in several ways comes up that many times in
  // a row. A path only gets deeper, so the search can stop at the shallowest of those that it
  // wants.
  shallowest = ids.map(id => @depths[id]).min() else return []
  wanted = Set.of(ids)
  var found = List<Id>(), frontier = Heap<Id>(), last: Id? = none
  @push_by_depth(edit frontier, [end])
  while @pop_deepest(edit frontier) is some(id) and @depths[id] >= shallowest {
    invariant every other in found { @leads_to(other, end) }
    invariant every other in frontier.items() { @leads_to(other, end) }

    if last == id { continue }
    last = id
    if wanted.has(id) { found.push(id) }
    prove every other in @predecessors[id] { @leads_to(other, end) } by {
      path_starts_earlier(self, other, id, end)
    }

    @push_by_depth(edit frontier, @predecessors[id])
  }

  found
}

pub inline fn Links.push_by_depth(self, edit heap: Heap<Id>, ids: [Id]) {
  claim never panics
  claim every id: Id {
    heap.items().has(id) == ((old heap).items().has(id) or ids.has(id))
  }

  for id in ids { heap.push(id, (a, b) => @is_deeper(a, b)) }
}

pub fn Links.pop_deepest(self, edit heap: Heap<Id>) -> Id? { heap.pop((a, b) => @is_deeper(a, b)) }

fn Links.is_deeper(self, a: Id, b: Id) -> Bool {
  (@depths.get(a) else 0, a) > (@depths.get(b) else 0, b)
}

pub fn Links.edges_of(self, id: Id) -> List<Edge> {
  claim every edge: Edge {
    result.has(edge)
      == (@predecessors_of(edge.to).has(edge.from) and (edge.from == id or edge.to == id))
  }

  @predecessors[id].map(from => Edge { from, to: id })
    + @successors[id].map(to => Edge { from: id, to })
}

pub fn Links.with_successors(self, ids: [Id]) -> List<Id> {
  claim every id, others in @successors {
    if ids.has(id) {
      result.has(id) and every other in others { result.has(other) }
    }
  }

  var found = copy ids
  for id in ids { found.extend(@successors[id]) }
  found
}

fn Links.with_neighbors(self, ids: Set<Id>) -> Set<Id> {
  claim every id in ids {
    result.has(id)
      and id < @successors.size
      and (every other in @predecessors[id] { result.has(other) })
      and every other in @successors[id] { result.has(other) }
  }

  var found = copy ids
  for id in ids {
    found.extend(@predecessors[id])
    found.extend(@successors[id])
  }

  found
}

// The claims are written in terms of these definitions.

// This is never negative, and falls toward a task's predecessors, so a recursion over them ends.
pub spec fn Links.room_upstream(self, id: Int) -> Int { @depth(id) - Depth.min_value() }

// The same, for successors.
pub spec fn Links.room_downstream(self, id: Int) -> Int { Depth.max_value() - @depth(id) }

// With these depths changed, the existing edges and these new ones all lead to deeper tasks.
pub spec fn Placement.allows(self, links: Links, edges: [Edge]) -> Bool {
  (every to, ids in links.predecessors {
    every from in ids {
      links.depth_with(@depths, from) < links.depth_with(@depths, to)
    }
  })
    and every edge in edges {
      links.depth_with(@depths, edge.from) < links.depth_with(@depths, edge.to)
    }
}

pub spec fn Links.depth(self, id: Int) -> Int { @depths.get(id) else 0 }

pub spec fn Links.depth_with(self, changes: Map<Id, Depth>, id: Id) -> Int {
  changes.get(id) else @depth(id)
}

pub spec fn keeps_depths(before: Links, after: Links) -> Bool {
  every id: Id { after.depth(id) == before.depth(id) }
}

pub spec fn Links.predecessors_of(self, id: Int) -> [Id] {
  if 0 <= id < @predecessors.size { @predecessors[id] } else { [] }
}

// Whether `to` is `from`, or waits for it, directly or through other tasks.
pub spec fn Links.leads_to(self, from: Id, to: Id) -> Bool {
  decreases @room_upstream(to)

  from == to or any other in @predecessors_of(to) { @leads_to(from, other) }
}

// The edge is there, or would make a loop.
pub spec fn Links.has_if_possible(self, edge: Edge) -> Bool {
  @predecessors_of(edge.to).has(edge.from) or @leads_to(edge.to, edge.from)
}

// More edges don't break a path.
pub proof fn path_remains(before: Links, after: Links, from: Id, to: Id) {
  require every id, ids in before.predecessors {
    every other in ids { after.predecessors_of(id).has(other) }
  }

  decreases before.room_upstream(to)
  claim if before.leads_to(from, to) { after.leads_to(from, to) }

  if before.predecessors_of(to).first_where(other => before.leads_to(from, other)) is some(other) {
    path_remains(before, after, from, other)
  }
}

// A path can be extended at its start.
pub proof fn path_starts_earlier(links: Links, id: Id, next: Id, end: Id) {
  require links.predecessors_of(next).has(id) and links.leads_to(next, end)
  decreases links.room_upstream(end)
  claim links.leads_to(id, end)

  if links.predecessors_of(end).first_where(other => links.leads_to(next, other)) is some(other) {
    path_starts_earlier(links, id, next, other)
  }
}

// The tasks that these edges make a task wait for.
pub spec fn sources(edges: [Edge], to: Int) -> [Id] {
  claim every from: Id {
    result.has(from) == any edge in edges { edge.from == from and edge.to == to }
  }

  edges.filter(edge => edge.to == to).map(edge => edge.from)
}

pub proof fn count_sources(edges: [Edge], from: Id, to: Id) {
  require edges.all_distinct(edge => edge)
  claim sources(edges, to).count_of(from) == Int(edges.has(Edge { from, to }))

  if edges.size > 0 { count_sources(edges[..edges.size - 1], from, to) }
}

// The neighbors that a task keeps when `ids` are isolated.
pub spec fn spared(neighbors: [Id], id: Id, ids: Set<Id>) -> [Id] {
  claim every other: Id {
    result.count_of(other)
      == if ids.has(id) or ids.has(other) { 0 } else { neighbors.count_of(other) }
  }

  claim every other: Id {
    result.has(other) == (neighbors.has(other) and not ids.has(id) and not ids.has(other))
  }

  claim if every other in neighbors { not ids.has(id) and not ids.has(other) } {
    result == neighbors
  }

  neighbors.filter(other => not ids.has(id) and not ids.has(other))
}

pub spec fn keeps_successors(before: Links, after: Links) -> Bool {
  after.successors.size >= before.successors.size
    and every id, ids in before.successors { ids.is_prefix_of(after.successors[id]) }
}
