// The edges between tasks, which can be followed in both directions.

// Tasks are numbered from 0, in the order that they were first added.
pub type Id = Size

pub type Links {
  pub readonly predecessors: List<List<Id>> = [],
  pub readonly successors: List<List<Id>> = [],
}

pub fn Links.new() -> Links { Links {} }

pub fn Links.add_task(edit self) {
  @predecessors.push([])
  @successors.push([])
}

pub fn Links.link(edit self, from: Id, to: Id) {
  @successors[from].push(to)
  @predecessors[to].push(from)
}
