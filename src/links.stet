// The edges between tasks, which can be followed in both directions.

// Tasks are numbered from 0, in the order that they were first added.
pub type Id = Size

pub type Links {
  pub readonly predecessors: List<List<Id>> = [],
  pub readonly successors: List<List<Id>> = [],
}

pub fn Links.new() -> Links { Links {} }

pub fn Links.add_task(edit self) {
  @predecessors.push([])
  @successors.push([])
}

pub fn Links.link(edit self, from: Id, to: Id) {
  @successors[from].push(to)
  @predecessors[to].push(from)
}

// Removes every edge of these tasks, and returns them with their former neighbors.
pub fn Links.isolate(edit self, ids: Set<Id>) -> Set<Id> {
  var touched = copy ids
  for id in ids {
    touched.extend(@predecessors[id])
    touched.extend(@successors[id])
  }

  for id in touched {
    @predecessors[id].retain(other => not ids.has(id) and not ids.has(other))
    @successors[id].retain(other => not ids.has(id) and not ids.has(other))
  }

  touched
}
