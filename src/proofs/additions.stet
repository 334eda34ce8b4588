// What the steps of an addition promise each other, and the lemmas that join them.

part of readytasks

spec fn State.is_plan_for(self, tasks: [Task], addition: Addition) -> Bool {
  @are_next_ids(tasks, addition.new_ids)
    and (every task in tasks { gets_enough_edges(task, addition.new_ids, addition.edges) })
    and (every task in tasks { @pools.can_meet(task.needs) })
    and @keeps_verdicts(addition.edges)
    and addition.placement.allows(@board.links, addition.edges)
    and @are_declared_edges(tasks, addition.new_ids, addition.edges)
}

spec fn State.count_new_names(self, tasks: [Task]) -> Int {
  tasks.count(task => not @ids.has(task.name))
}

// The names are free and distinct. Each has the id that it had before, or else the next unused one.
spec fn State.are_next_ids(self, tasks: [Task], new_ids: Map<Text, Id>) -> Bool {
  tasks.all_distinct(task => task.name)
    and (every name, _ in new_ids {
      any task in tasks { task.name == name }
    })
    and every at, task in tasks {
      new_ids.get(task.name) is some(id)
        and not @exists(id)
        and if @ids.get(task.name) is some(former) {
          id == former
        } else {
          id == @records.size + @count_new_names(tasks[..at])
        }
    }
}

spec fn State.are_declared_edges(
  self,
  tasks: [Task],
  new_ids: Map<Text, Id>,
  edges: [Edge],
) -> Bool {
  edges.all_distinct(edge => edge)
    and (every task in tasks { @knows_neighbors(task, new_ids) })
    and every edge: Edge {
      edges.has(edge) == any task in tasks { @is_edge_of(task, new_ids, edge) }
    }
}

spec fn State.planned_id(self, name: Text, new_ids: Map<Text, Id>) -> Id? {
  new_ids.get(name) else @find(name)
}

spec fn State.is_named(self, id: Id, names: [Text], new_ids: Map<Text, Id>) -> Bool {
  any name in names { @planned_id(name, new_ids) == id }
}

spec fn State.knows_neighbors(self, task: Task, new_ids: Map<Text, Id>) -> Bool {
  (every name in task.after { @planned_id(name, new_ids) is not none })
    and every name in task.before { @planned_id(name, new_ids) is not none }
}

spec fn State.is_edge_of(self, task: Task, new_ids: Map<Text, Id>, edge: Edge) -> Bool {
  id = @planned_id(task.name, new_ids)
  (id == edge.to and @is_named(edge.from, task.after, new_ids))
    or (id == edge.from and @is_named(edge.to, task.before, new_ids))
}

spec fn Record.is_new(self, parent: Id?, since: Int) -> Bool {
  @parent == parent and @children.is_empty() and @added_at > since
}

spec fn is_unchanged(before: State, after: State, id: Int) -> Bool {
  after.board.stages.get(id) == before.board.stages.get(id)
    and after.board.conditions.get(id) == before.board.conditions.get(id)
    and after.queue.cost(id) == before.queue.cost(id)
    and after.records.get(id) == before.records.get(id)
}

// These tasks have been given these ids, and have no edges yet.
spec fn has_added(before: State, after: State, tasks: [Task], ids: [Id], parent: Id?) -> Bool {
  ids.size == tasks.size
    and after.event_count >= before.event_count
    and after.records.size >= before.records.size
    and board.starts_nothing(before.board, after.board)
    and links.keeps_depths(before.board.links, after.board.links)
    and (every name, id in before.ids { after.ids.get(name) == id })
    and (every at, id in ids {
      after.ids.get(tasks[at].name) == id
        and not before.exists(id)
        and after.records[id].is_new(parent, before.event_count)
        and after.board.stages[id] is :open
        and after.board.conditions[id] == tasks[at].condition
        and after.queue.cost(id) == tasks[at].cost
    })
    and (every id in 0..after.records.size { ids.has(id) or is_unchanged(before, after, id) })
    and every id, others in after.board.links.predecessors {
      others == before.board.links.predecessors_of(id)
    }
}

proof fn edges_are_as_declared(before: State, after: State, tasks: [Task], addition: Addition) {
  require before.is_plan_for(tasks, addition)
  require every name, id in before.ids { after.ids.get(name) == id }
  require every name, id in addition.new_ids { after.ids.get(name) == id }
  claim every to, later in after.records {
    every from, earlier in after.records {
      links.sources(addition.edges, to).count_of(from)
        == Int(declares(tasks, earlier.name, later.name))
    }
  } by {
    links.count_sources(addition.edges, from, to)
    prove every task in tasks {
      before.is_edge_of(task, addition.new_ids, Edge { from, to })
        == task.declares(earlier.name, later.name)
    }
  }
}

proof fn depths_fall(state: State, names: [Text], last: Int) {
  require state.is_loop([], names) and 0 <= last < names.size
  claim state.board.links.depth(state.ids[names[last]])
    <= state.board.links.depth(state.ids[names[0]])

  if last > 0 { depths_fall(state, names, last - 1) }
}

proof fn no_loop_was_added(before: State, after: State, tasks: [Task], names: [Text]) {
  require adds_just(before, after, tasks)
  require every name, id in before.ids { after.ids.get(name) == id }
  claim not before.is_loop(tasks, names)

  if before.is_loop(tasks, names) {
    prove every at, name in names { after.waits_for(name, names.get(at + 1) else names[0]) } by {
      edge_is_in_graph(before, after, tasks, names.get(at + 1) else names[0], name)
    }

    depths_fall(after, names, names.size - 1)
  }
}

proof fn edge_is_in_graph(before: State, after: State, tasks: [Task], earlier: Text, later: Text) {
  require adds_just(before, after, tasks)
  require every name, id in before.ids { after.ids.get(name) == id }
  require before.waits_for(later, earlier) or declares(tasks, earlier, later)
  claim after.waits_for(later, earlier)
}

proof fn neighbors_exist(before: State, after: State, tasks: [Task], new_ids: Map<Text, Id>) {
  require every task in tasks { before.knows_neighbors(task, new_ids) }
  require every name, id in before.ids {
    after.ids.get(name) == id and (after.exists(id) or not before.exists(id))
  }

  require every name, id in new_ids { after.ids.get(name) == id and after.exists(id) }
  claim every task in tasks { after.has_neighbors_of(task) }
}

// A task that has been released or skipped would have the same verdict with these edges pending.
spec fn State.keeps_verdicts(self, edges: [Edge]) -> Bool {
  every id, stage in @board.stages {
    stage is :open | :withdrawn or @keeps_verdict(id, links.sources(edges, id).size)
  }
}

spec fn State.keeps_verdict(self, id: Id, more: Int) -> Bool {
  if id >= @records.size { return true }
  condition = @board.conditions[id]
  Tally { succeeded, unsuccessful, pending } = @board.tallies[id]
  conditions.is_met(condition, succeeded, unsuccessful, pending + more)
      == conditions.is_met(condition, succeeded, unsuccessful, pending)
    and conditions.is_met(condition, succeeded + pending + more, unsuccessful, 0)
      == conditions.is_met(condition, succeeded + pending, unsuccessful, 0)
}

// Each new edge joins two tasks that exist, and one of them is new.
proof fn edges_join_new_tasks(
  before: State,
  after: State,
  tasks: [Task],
  addition: Addition,
  ids: [Id],
) {
  require before.is_plan_for(tasks, addition)
  require ids.size == tasks.size
    and every at, task in tasks { addition.new_ids.get(task.name) == ids[at] }
  require every id: Id { after.exists(id) == (before.exists(id) or ids.has(id)) }
  claim every edge in addition.edges {
    after.exists(edge.from) and after.exists(edge.to) and (ids.has(edge.from) or ids.has(edge.to))
  }
}

// Only the first tasks have no parent.
spec fn State.can_add_for(self, parent: Id?) -> Bool {
  @is_consistent() and if parent is some(id) { @has_started(id) } else { @records.is_empty() }
}

// The existing tasks are as they were, except that they may wait for new ones.
spec fn has_grown(before: State, after: State, edges: [Edge]) -> Bool {
  after.records.size >= before.records.size and every id, stage in after.board.stages {
    after.board.links.predecessors[id]
        == before.board.links.predecessors_of(id) + links.sources(edges, id)
      and if before.exists(id) {
        stage == before.board.stages[id]
          and after.board.conditions[id] == before.board.conditions[id]
          and after.records[id]
            == Record { ..before.records[id], children: after.records[id].children }
          and every other in links.sources(edges, id) { not before.exists(other) }
      } else {
        stage is :open | :withdrawn
      }
  }
}

proof fn skips_outlast_growth(before: State, after: State, edges: [Edge]) {
  require has_grown(before, after, edges) and before.keeps_verdicts(edges)
  require before.board.has_only_hopeless_skips()
  claim every id, stage in after.board.stages {
    if stage is :skipped { not after.board.can_be_met(id) }
  } by {
    board.fewer_setbacks(
      before.board.links.predecessors[id],
      after.board.stages,
      before.board.stages,
    )
  }
}

spec fn State.can_queue_grow(self) -> Bool {
  @queue.has_every_ready_task()
    and @queue.size() == @records.size
    and every id: Id { @exists(id) or @queue.phase(id) is :closed }
}

// The queue has a place for each new task, but hasn't noticed it yet.
spec fn queue_keeps_up(before: State, after: State) -> Bool {
  links.keeps_successors(before.board.links, after.board.links)
    and if before.can_queue_grow() {
      after.can_queue_grow() and ready_queue.keeps_open_ranks(before.queue, after.queue)
    }
}

proof fn growth_only_affects(
  before: State,
  after: State,
  ids: [Id],
  edges: [Edge],
  affected: [Id],
) {
  require has_grown(before, after, edges) and before.board.has_no_loose_edges()
  require every id in 0..after.records.size {
    ids.has(id)
      or (before.board.stages.get(id) == after.board.stages[id]
        and before.board.conditions.get(id) == after.board.conditions[id])
  }

  require affected == ids + edges.map(edge => edge.to)
  require before.is_settled_but_for([]) and queue_keeps_up(before, after)
  claim after.is_settled_but_for(affected)

  prove every at, edge in edges { affected[ids.size + at] == edge.to }
  prove every id in 0..after.records.size {
    affected.has(id) or links.sources(edges, id).is_empty()
  }

  ready_queue.linking_is_safe(before.queue, after.queue, before.board.links, after.board.links)
  board.others_look_the_same(before.board, after.board, affected)
}
