// Adds tasks to the graph. All the checks come first and edit nothing, so a refusal changes
// nothing.

part of readytasks

// The ids that some new tasks will get, and the edges that they'll add, each once.
type Addition { new_ids: Map<Text, Id>, edges: List<Edge>, placement: Placement }

fn State.check_addition(self, tasks: [Task]) -> Addition fails Refusal {
  proved require @is_consistent()
  claim if succeeds { @is_plan_for(tasks, result) }
  claim if fails refusal { @has_fault(tasks, refusal) }

  new_ids = @assign_ids(tasks)
  edges = @declared_edges(tasks, new_ids)
  placement = @check_for_cycle(tasks, new_ids, edges)
  @check_conditions(tasks, new_ids, edges)
  @check_needs(tasks)
  Addition { new_ids, edges, placement }
}

fn State.declared_edges(self, tasks: [Task], new_ids: Map<Text, Id>) -> List<Edge> fails Refusal {
  proved require @are_next_ids(tasks, new_ids)
  claim if succeeds { @are_declared_edges(tasks, new_ids, result) }
  claim if fails refusal { @has_fault(tasks, refusal) }

  var edges = Set<Edge>()
  for at, task in tasks {
    invariant every done in tasks[..at] { @knows_neighbors(done, new_ids) }
    invariant every edge: Edge {
      edges.has(edge) == any done in tasks[..at] { @is_edge_of(done, new_ids, edge) }
    }

    @collect_edges(task, new_ids, edit edges)
  }

  edges.keys()
}

fn State.collect_edges(self, task: Task, new_ids: Map<Text, Id>, edit edges: Set<Edge>)
    fails Refusal {
  claim if succeeds { @knows_neighbors(task, new_ids) }
  claim succeeds
    or (fails :unknown_task(name)
      and @planned_id(name, new_ids) is none
      and (name == task.name or task.mentions(name)))
  claim if succeeds {
    every edge: Edge {
      edges.has(edge) == ((old edges).has(edge) or @is_edge_of(task, new_ids, edge))
    }
  }

  id = @resolve(task.name, new_ids)
  for at, name in task.after {
    invariant every edge: Edge {
      edges.has(edge)
        == ((old edges).has(edge)
          or (edge.to == id and @is_named(edge.from, task.after[..at], new_ids)))
    }

    edges.add(Edge { from: @resolve(name, new_ids), to: id })
  }

  spec halfway = edges
  for at, name in task.before {
    invariant every edge: Edge {
      edges.has(edge)
        == (halfway.has(edge)
          or (edge.from == id and @is_named(edge.to, task.before[..at], new_ids)))
    }

    edges.add(Edge { from: id, to: @resolve(name, new_ids) })
  }
}

// Returns the ids that `add` will give these tasks.
fn State.assign_ids(self, tasks: [Task]) -> Map<Text, Id> fails Refusal {
  claim if succeeds { @are_next_ids(tasks, result) and has_distinct_ids(result) }
  claim if fails refusal { @has_fault(tasks, refusal) }

  var new_ids = Map<Text, Id>(), next_id = @records.size
  for at, task in tasks {
    invariant next_id == @records.size + @count_new_names(tasks[..at])
    invariant @are_next_ids(tasks[..at], new_ids)
    invariant has_distinct_ids(new_ids) and every _, id in new_ids { id < next_id }

    if new_ids.has(task.name) or @find(task.name) is not none { fail :duplicate_task(task.name) }
    id = @ids.get(task.name) else next_id
    if id == next_id { next_id += 1 }
    new_ids[task.name] = id
  }

  new_ids
}

fn State.resolve(self, name: Str, new_ids: Map<Text, Id>) -> Id fails Refusal {
  new_ids.get(name) else @find(name) else fail :unknown_task(name)
}

fn State.check_for_cycle(self, tasks: [Task], new_ids: Map<Text, Id>, edges: [Edge]) -> Placement
    fails Refusal {
  proved require @is_numbering_of(tasks, new_ids, edges)
  claim if succeeds { result.allows(@board.links, edges) }
  claim if fails refusal { @has_fault(tasks, refusal) }

  paths.check_for_loop(@board.links, new_ids.values(), edges) catch found {
    new_names = Map.of(tasks, task => (new_ids[task.name], task.name))
    proof new_names_are_planned(self, tasks, new_ids, new_names)
    names = found.ids.map(id => new_names.get(id) else @records[id].name)
    proof loop_has_these_names(self, tasks, new_ids, edges, found.ids, names)
    fail :cycle(names)
  }
}

fn State.check_conditions(self, tasks: [Task], new_ids: Map<Text, Id>, edges: [Edge])
    fails Refusal {
  proved require @is_consistent() and @is_numbering_of(tasks, new_ids, edges)
  claim if fails refusal { @has_fault(tasks, refusal) }
  claim if succeeds { @keeps_verdicts(edges) }
  claim if succeeds {
    every task in tasks { gets_enough_edges(task, new_ids, edges) }
  }

  new_predecessors = count_predecessors(edges)

  // Such a task could only be skipped, with no failure to name.
  for task in tasks {
    pending = new_predecessors.get(@resolve(task.name, new_ids)) else 0
    if conditions.verdict(task.condition, Tally { pending }) is :impossible {
      proof edges_count_predecessors(self, tasks, new_ids, edges, task.name)
      fail :too_few_predecessors(task.name)
    }
  }

  for id, count in new_predecessors {
    if @exists(id) and @is_too_late_for(id, count) {
      proof it_is_too_late(self, tasks, new_ids, edges, id)
      fail :too_late_for(@records[id].name)
    }
  }
}

fn State.check_needs(self, tasks: [Task]) fails Refusal {
  claim if fails refusal { @has_fault(tasks, refusal) }
  claim if succeeds {
    every task in tasks { @pools.can_meet(task.needs) }
  }

  for task in tasks {
    if task.needs.is_empty() { continue }
    for pool, units in pools.units_by_pool(task.needs) {
      size = @pools.sizes.get(pool) else fail :unknown_pool(task.name, pool)
      if units > size { fail :needs_too_much(task.name, pool) }
    }
  }
}

fn count_predecessors(edges: [Edge]) -> Map<Id, Int> {
  claim every id: Id { (result.get(id) else 0) == links.sources(edges, id).size }

  var counts = Map<Id, Int>()
  for edge in edges { counts.increment(edge.to) }

  counts
}

// Whether more predecessors would take away the reason that a task was released or skipped.
fn State.is_too_late_for(self, id: Id, more: Int) -> Bool {
  if @board.stages[id] is :open { return false }
  tally = Tally { ..@board.tallies[id], pending: @board.tallies[id].pending + more }
  conditions.verdict(@board.conditions[id], tally) != @board.verdict(id)
}

// Adds tasks that `check_addition` has accepted.
fn State.add(edit self, tasks: [Task], addition: Addition, parent: Id?) -> List<Skip> {
  proved require @is_plan_for(tasks, addition) and @can_add_for(parent)
  proved require @is_settled_but_for([])
  claim @is_settled_but_for([])
  claim @is_consistent() and keeps_history(old self, self) and keeps_costs(old self, self)
  claim adds_just(old self, self, tasks) and are_newest_children(old self, self, tasks, parent)
  claim board.starts_nothing(old @board, @board)
    and board.skips_only_the_hopeless(old @board, @board)
  claim @has_needs_of(tasks) and keeps_needs(old self, self)
  claim @are_true(result) and @are_the_new_skips(result, old @board.stages)
  claim every name, id in old @ids { @ids.get(name) == id }

  ids = @grow(tasks, addition, parent)
  proof skips_outlast_growth(old self, self, addition.edges)
  proof releases_outlast_growth(old self, self, addition.edges)
  proof founders_outlast_growth(old self, self, addition.edges, parent)
  spec new_ids = ids
  affected = ids + addition.edges.map(edge => edge.to)
  proof growth_only_affects(old self, self, new_ids, addition.edges, affected)
  @settle(affected)
}

// Adds the tasks and their edges, and returns their ids.
fn State.grow(edit self, tasks: [Task], addition: Addition, parent: Id?) -> List<Id> {
  proved require @is_plan_for(tasks, addition) and @can_add_for(parent)
  claim has_grown(old self, self, addition.edges)
  claim queue_keeps_up(old self, self) and keeps_costs(old self, self)
  claim @has_needs_of(tasks) and keeps_needs(old self, self)
  claim every id in 0..@records.size {
    result.has(id)
      or ((old @board.stages).get(id) == @board.stages[id]
        and (old @board.conditions).get(id) == @board.conditions[id])
  }

  claim can_new_tasks_run(old self, self, addition.edges, parent)
  claim @knows_its_children() and @board.has_no_loose_edges()
  claim adds_just(old self, self, tasks) and are_newest_children(old self, self, tasks, parent)
  claim board.starts_nothing(old @board, @board)
  claim every name, id in old @ids { @ids.get(name) == id }

  ids = @add_tasks(tasks, proof_only(addition.new_ids), parent)
  if parent is some(parent_id) { @records[parent_id].children.extend(ids) }
  proof edges_join_new_tasks(old self, self, tasks, addition, ids)
  prove @knows_its_children()
  @board.link_all(addition.edges, addition.placement)
  proof neighbors_exist(old self, self, tasks, addition.new_ids)
  proof edges_are_as_declared(old self, self, tasks, addition)
  ids
}

fn State.add_tasks(
  edit self,
  tasks: [Task],
  new_ids: ProofOnly<Map<Text, Id>>,
  parent: Id?,
) -> List<Id> {
  proved require @are_next_ids(tasks, new_ids)
  proved require every task in tasks { @pools.can_meet(task.needs) }
  claim has_added(old self, self, tasks, result, parent) and queue_keeps_up(old self, self)
  claim @has_needs_of(tasks) and keeps_needs(old self, self)
  claim every at, task in tasks { new_ids.get(task.name) == result[at] }

  var ids = List<Id>()
  for at, task in tasks {
    invariant has_added(old self, self, tasks[..at], ids, parent) and queue_keeps_up(old self, self)
    invariant @has_needs_of(tasks[..at]) and keeps_needs(old self, self)
    invariant @records.size == old @records.size + (old self).count_new_names(tasks[..at])
    invariant every done in 0..at { new_ids.get(tasks[done].name) == ids[done] }
    invariant every later in at..tasks.size {
      @ids.get(tasks[later].name) == (old @ids).get(tasks[later].name)
    }

    ids.push(@add_task(task, parent))
  }

  ids
}

fn State.add_task(edit self, task: Task, parent: Id?) -> Id {
  proved require @pools.can_meet(task.needs)
  claim result == ((old @ids).get(task.name) else old @records.size)
  claim @records.size == max(old @records.size, result + 1)
  claim every name: Text {
    @ids.get(name) == if name == task.name { result } else { (old @ids).get(name) }
  }

  claim not (old self).exists(result) and queue_keeps_up(old self, self)
  claim @records[result].is_new(parent, old @event_count) and @event_count > old @event_count
  claim @board.stages[result] is :open
    and @board.conditions[result] == task.condition
    and @queue.cost(result) == task.cost
  claim @pools.has_needs(result, task.needs)
  claim every id: Id { id == result or pools.keeps_needs(old @pools, @pools, id) }
  claim every id in 0..old @records.size { id == result or is_unchanged(old self, self, id) }
  claim every id, ids in @board.links.predecessors { ids == (old @board.links).predecessors_of(id) }
  claim links.keeps_depths(old @board.links, @board.links)
  claim board.starts_nothing(old @board, @board)

  record = Record { name: task.name, parent, added_at: @count_event() }
  if @ids.get(task.name) is some(id) {
    @board.add_again(id, task.condition)
    @pools.set_needs(id, task.needs)
    @queue.add_again(id, task.cost, @pools.needed_by(id))
    @records[id] = record
    return id
  }

  id = @board.add_task(task.condition)
  @pools.set_needs(id, task.needs)
  @queue.add_task(task.cost, @pools.needed_by(id))
  @records.push(record)
  @ids[task.name] = id
  id
}
