// Searches along edges.

import ./links { Id, Links }

// Whether one of `ends` is among `starts`, or can be reached from them.
//
// One side of the graph is often far smaller than the other, as when a task near the top adds a
// child. So this searches forward and backward by turns, with a growing budget, until one search is
// complete.
pub fn has_path(links: Links, starts: [Id], ends: [Id]) -> Bool {
  var budget = 16
  loop {
    if reach(links.successors, starts, budget) is some(found) {
      return ends.any(id => found.has(id))
    }

    if reach(links.predecessors, ends, budget) is some(found) {
      return starts.any(id => found.has(id))
    }

    budget *= 4
  }
}

// Returns the starts and all that they lead to, or none if that has more edges than the budget.
fn reach(neighbors: [List<Id>], starts: [Id], budget: Int) -> Set<Id>? {
  var found = Set<Id>(), stack = copy starts, spent = 0
  while stack.pop() is some(id) {
    if not found.add(id) { continue }
    spent += neighbors[id].size
    if spent > budget { return none }
    stack.extend(neighbors[id])
  }

  found
}
