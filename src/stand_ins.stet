// When a retry withdraws a child, its parent stands in for it, so that the tasks that it held up
// wait for the parent's new attempt.

part of readytasks

// Returns the edges that would replace those that leave these tasks, in the order to try them.
fn State.stand_in_edges(self, withdrawn: [Id]) -> List<Edge> {
  proved require @are_all_withdrawn_children(withdrawn)
  claim every edge: Edge { result.has(edge) == @would_replace(edge, withdrawn) }

  var edges = Set<Edge>()
  stand_ins = @stand_ins(withdrawn)
  for at, child in withdrawn {
    invariant every edge: Edge { edges.has(edge) == @would_replace(edge, withdrawn[..at]) }

    parent = stand_ins[child]
    successors = @board.links.successors[child].filter(id => @accepts_stand_ins(id))
    edges.extend(successors.map(id => Edge { from: parent, to: id }))
  }

  edges.keys().sorted_by(edge => (edge.to, edge.from))
}

// A task that counts successes doesn't, since a parent's success is no substitute for a child's.
fn State.accepts_stand_ins(self, id: Id) -> Bool {
  @exists(id) and @board.conditions[id] is :all_succeeded | :all_ended
}

// For each task that a retry has withdrawn, finds the nearest one above it that stays.
fn State.stand_ins(self, withdrawn: [Id]) -> Map<Id, Id> {
  proved require @are_all_withdrawn_children(withdrawn)
  claim every id in withdrawn {
    result.has(id) and result.get(id) == @stand_in(id, @board.stages)
  }

  // Parents come first in this order, so a long line of descendants is only climbed once.
  var found = Map<Id, Id>()
  oldest_first = withdrawn.sorted_by(id => @records[id].added_at)
  for at, id in oldest_first {
    invariant every other: Id { found.has(other) == oldest_first[..at].has(other) }
    invariant every child, parent in found { @stand_in(child, @board.stages) == parent }

    parent = @records[id].parent else panic("only children are withdrawn")
    found[id] = found.get(parent) else parent
  }

  found
}

// Adds those of the edges that are new and make no loop.
fn State.inherit(edit self, edges: [Edge], affected: ProofOnly<List<Id>>) {
  proved require @is_consistent() and @is_settled_but_for(affected)
  proved require every edge in edges { @can_inherit(edge) and affected.has(edge.to) }
  claim @is_consistent() and @is_settled_but_for(affected) and keeps_history(old self, self)
  claim has_inherited(old self, self, edges) and board.starts_nothing(old @board, @board)

  added = @board.link_unless_looping(edges)
  @inherited.extend(added)
  proof inheriting_is_safe(old self, self, added)
  proof inheriting_only_affects(old self, self, added, affected)
  proof each_is_inherited_once(old self, self, added, edges)
}

// These tasks may be added again, with the same edges declared.
fn State.forget_inherited(edit self, withdrawn: [Id]) {
  claim every edge: Edge {
    @inherited.has(edge) == ((old @inherited).has(edge) and not @is_edge_of_any(edge, withdrawn))
  }

  edges = withdrawn.flat_map(id => @board.links.edges_of(id))
  for at, edge in edges {
    invariant every other: Edge {
      @inherited.has(other) == ((old @inherited).has(other) and not edges[..at].has(other))
    }

    _ = @inherited.swap_remove(edge)
  }
}
