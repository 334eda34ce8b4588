// Adds tasks to the graph. All the checks come first and edit nothing, so a refusal changes
// nothing.

part of readytasks

// `to` waits for `from`.
type Edge { from: Id, to: Id }

// Returns the edges that these tasks would add, each once.
fn Tracker.check_addition(self, tasks: [Task]) -> List<Edge> fails Refusal {
  new_ids = @assign_ids(tasks)
  var edges = Set<Edge>()
  for task in tasks {
    id = @resolve(task.name, new_ids)
    for name in task.after { edges.add(Edge { from: @resolve(name, new_ids), to: id }) }
  }

  new_edges = edges.keys()
  @check_for_cycle(new_ids, new_edges)
  @check_conditions(tasks, new_ids, new_edges)
  new_edges
}

// Returns the ids that `add` will give these tasks.
fn Tracker.assign_ids(self, tasks: [Task]) -> Map<Text, Id> fails Refusal {
  var new_ids = Map<Text, Id>()
  for task in tasks {
    if new_ids.has(task.name) { fail :duplicate_task(task.name) }
    id = @records.size + new_ids.size
    new_ids[task.name] = id
  }

  new_ids
}

fn Tracker.resolve(self, name: Str, new_ids: Map<Text, Id>) -> Id fails Refusal {
  new_ids.get(name) else @ids.get(name) else fail :unknown_task(name)
}

fn Tracker.check_for_cycle(self, new_ids: Map<Text, Id>, edges: [Edge]) fails Refusal {
  waits = edges.map(edge => (edge.to, edge.from))
  :cycle(ids) = graph.dependency_order(new_ids.values(), waits) else return
  new_names = Map.of(new_ids.entry_list(), entry => (entry.value, entry.key))
  fail :cycle(ids.map(id => new_names.get(id) else @records[id].name))
}

fn Tracker.check_conditions(self, tasks: [Task], new_ids: Map<Text, Id>, edges: [Edge])
    fails Refusal {
  var new_predecessors = Map<Id, Int>()
  for edge in edges { new_predecessors.increment(edge.to) }

  // Such a task could only be skipped, with no failure to name.
  for task in tasks {
    pending = new_predecessors.get(@resolve(task.name, new_ids)) else 0
    if conditions.verdict(task.condition, Tally { pending }) is :impossible {
      fail :too_few_predecessors(task.name)
    }
  }
}

// Adds tasks that `check_addition` has accepted, with the edges that it returned.
fn Tracker.add(edit self, tasks: [Task], edges: [Edge]) {
  ids = tasks.map(task => @add_task(task))
  for edge in edges { @board.link(edge.from, edge.to) }
  for id in ids { @queue.notice(@board, id) }
}

fn Tracker.add_task(edit self, task: Task) -> Id {
  id = @board.add_task(task.condition)
  @queue.add_task(task.cost)
  @records.push(Record { name: task.name })
  @ids[task.name] = id
  id
}
