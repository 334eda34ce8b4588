// Adds tasks to the graph. All the checks come first and edit nothing, so a refusal changes
// nothing.

part of readytasks

// `to` waits for `from`.
type Edge { from: Id, to: Id }

// Returns the edges that these tasks would add, each once.
fn State.check_addition(self, tasks: [Task]) -> List<Edge> fails Refusal {
  new_ids = @assign_ids(tasks)
  var edges = Set<Edge>()
  for task in tasks {
    id = @resolve(task.name, new_ids)
    for name in task.after { edges.add(Edge { from: @resolve(name, new_ids), to: id }) }
    for name in task.before { edges.add(Edge { from: id, to: @resolve(name, new_ids) }) }
  }

  new_edges = edges.keys()
  @check_for_cycle(new_ids, new_edges)
  @check_conditions(tasks, new_ids, new_edges)
  new_edges
}

// Returns the ids that `add` will give these tasks.
fn State.assign_ids(self, tasks: [Task]) -> Map<Text, Id> fails Refusal {
  var new_ids = Map<Text, Id>(), next_id = @records.size
  for task in tasks {
    if new_ids.has(task.name) or @find(task.name) is not none { fail :duplicate_task(task.name) }
    id = @ids.get(task.name) else next_id
    if id == next_id { next_id += 1 }
    new_ids[task.name] = id
  }

  new_ids
}

fn State.resolve(self, name: Str, new_ids: Map<Text, Id>) -> Id fails Refusal {
  new_ids.get(name) else @find(name) else fail :unknown_task(name)
}

fn State.check_for_cycle(self, new_ids: Map<Text, Id>, edges: [Edge]) fails Refusal {
  waits = (edges + @existing_edges_at_risk(edges)).map(edge => (edge.to, edge.from))
  :cycle(ids) = graph.dependency_order(new_ids.values(), waits) else return
  new_names = Map.of(new_ids.entry_list(), entry => (entry.value, entry.key))
  fail :cycle(ids.map(id => new_names.get(id) else @records[id].name))
}

// A loop can only use existing edges to get from a task that a new edge enters to one that a new
// edge leaves. Tasks that have ended count too, since a retry can reopen them.
fn State.existing_edges_at_risk(self, edges: [Edge]) -> List<Edge> {
  entered = edges.map(edge => edge.to).filter(id => @exists(id))
  left = edges.map(edge => edge.from).filter(id => @exists(id))
  if not paths.has_path(@board.links, entered, left) { return [] }
  downstream = graph.reachable(entered, id => @board.links.successors[id])
  downstream.keys().flat_map(from => @board.links.successors[from].map(to => Edge { from, to }))
}

fn State.check_conditions(self, tasks: [Task], new_ids: Map<Text, Id>, edges: [Edge])
    fails Refusal {
  var new_predecessors = Map<Id, Int>()
  for edge in edges { new_predecessors.increment(edge.to) }

  // Such a task could only be skipped, with no failure to name.
  for task in tasks {
    pending = new_predecessors.get(@resolve(task.name, new_ids)) else 0
    if conditions.verdict(task.condition, Tally { pending }) is :impossible {
      fail :too_few_predecessors(task.name)
    }
  }

  for id, count in new_predecessors {
    if @exists(id) and @is_too_late_for(id, count) { fail :too_late_for(@records[id].name) }
  }
}

// Whether more predecessors would take away the reason that a task was released or skipped.
fn State.is_too_late_for(self, id: Id, more: Int) -> Bool {
  if @board.stages[id] is :open { return false }
  tally = Tally { ..@board.tallies[id], pending: @board.tallies[id].pending + more }
  conditions.verdict(@board.conditions[id], tally) != @board.verdict(id)
}

// Adds tasks that `check_addition` has accepted, with the edges that it returned.
fn State.add(edit self, tasks: [Task], edges: [Edge], parent: Id?) -> List<Skip> {
  claim board.starts_nothing(old @board, @board)
    and board.skips_only_the_hopeless(old @board, @board)
  claim @are_true(result) and @are_the_new_skips(result, old @board.stages)
  claim every name, id in old @ids { @ids.get(name) == id }

  var ids = List<Id>()
  for task in tasks {
    invariant board.starts_nothing(old @board, @board) and board.skips_nothing(old @board, @board)
    invariant every id, stage in old @board.stages {
      stage is :withdrawn or @board.stages[id] == stage
    }

    invariant every name, id in old @ids { @ids.get(name) == id }

    ids.push(@add_task(task, parent))
  }

  if parent is some(parent_id) { @records[parent_id].children.extend(ids) }
  for edge in edges {
    invariant board.starts_nothing(old @board, @board) and board.skips_nothing(old @board, @board)

    @board.link(edge.from, edge.to)
  }

  @settle(ids + edges.map(edge => edge.to))
}

fn State.add_task(edit self, task: Task, parent: Id?) -> Id {
  record = Record { name: task.name, parent, added_at: @count_event() }
  if @ids.get(task.name) is some(id) {
    @board.add_again(id, task.condition)
    @queue.add_again(id, task.cost)
    @records[id] = record
    return id
  }

  id = @board.add_task(task.condition)
  @queue.add_task(task.cost)
  @records.push(record)
  @ids[task.name] = id
  id
}
