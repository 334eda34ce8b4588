// When a retry withdraws a child, its parent stands in for it, so that the tasks that it held up
// wait for the parent's new attempt.

part of readytasks

// Returns the edges that would replace those that leave these tasks, in the order to try them.
fn State.stand_in_edges(self, withdrawn: [Id]) -> List<Edge> {
  var edges = Set<Edge>()
  for child, parent in @stand_ins(withdrawn) {
    held = @board.links.successors[child].filter(id => @accepts_stand_ins(id))
    edges.extend(held.map(id => Edge { from: parent, to: id }))
  }

  edges.keys().sorted_by(edge => (edge.to, edge.from))
}

// A task that counts successes doesn't, since a parent's success is no substitute for a child's.
fn State.accepts_stand_ins(self, id: Id) -> Bool {
  @exists(id) and @board.conditions[id] is :all_succeeded | :all_ended
}

// For each task that a retry has withdrawn, finds the nearest one above it that stays.
fn State.stand_ins(self, withdrawn: [Id]) -> Map<Id, Id> {
  // Parents come first in this order, so a long line of descendants is only climbed once.
  var found = Map<Id, Id>()
  for id in withdrawn.sorted_by(id => @records[id].added_at) {
    parent = @records[id].parent else panic("only children are withdrawn")
    found[id] = found.get(parent) else parent
  }

  found
}

// These tasks may be added again, with the same edges declared.
fn State.forget_inherited(edit self, withdrawn: [Id]) {
  for id in withdrawn {
    for from in @board.links.predecessors[id] { _ = @inherited.swap_remove(Edge { from, to: id }) }
    for to in @board.links.successors[id] { _ = @inherited.swap_remove(Edge { from: id, to }) }
  }
}
