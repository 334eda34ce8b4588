// The terms that the tracker's claims are written in.

part of readytasks

// ## Between calls

// What's true between calls.
spec fn State.is_consistent(self) -> Bool {
  @board.has_only_hopeless_skips()
    and @board.has_no_loose_edges()
    and @knows_its_children()
    and @all_have_enough_founders()
    and @has_only_justified_releases()
    and @knows_what_is_inherited()
}

// Apart from these tasks, the queue is up to date, and every hopeless task has been skipped.
spec fn State.is_settled_but_for(self, ids: [Id]) -> Bool {
  @queue.is_sound(@board.links)
    and @queue.is_current_but_for(@board, ids)
    and @board.has_hope_but_for(ids)
}

// Each child is listed by its parent alone, which was added before it and has been released.
spec fn State.knows_its_children(self) -> Bool {
  every id, record in @records {
    (every child in record.children { @is_child(child, id) })
      and if @exists(id) and record.parent is some(parent) {
        @has_started(parent)
          and @records[parent].children.has(id)
          and @records[parent].added_at < record.added_at
      }
  }
}

// Each inherited edge is in the graph, and enters a task that waits for all its predecessors.
spec fn State.knows_what_is_inherited(self) -> Bool {
  every edge in @inherited {
    @waits_for_all(edge.to) and @board.links.predecessors[edge.to].has(edge.from)
  }
}

spec fn State.is_child(self, id: Id, parent: Id) -> Bool {
  @exists(id) and @records[id].parent == parent
}

// A task keeps its parent and its place in the order of additions, and an attempt keeps its inputs.
spec fn keeps_history(before: State, after: State) -> Bool {
  after.records.size >= before.records.size and every id, record in before.records {
    (if before.exists(id) {
      after.records[id].parent == record.parent and after.records[id].added_at == record.added_at
    })
      and if before.has_started(id) and after.has_started(id) { has_same_inputs(before, after, id) }
  }
}

spec fn keeps_costs(before: State, after: State) -> Bool {
  every id: Id {
    if before.exists(id) { after.queue.cost(id) == before.queue.cost(id) }
  }
}

spec fn keeps_needs(before: State, after: State) -> Bool {
  every id: Id {
    if before.exists(id) { pools.keeps_needs(before.pools, after.pools, id) }
  }
}

// ## Statuses and outcomes

spec fn State.is_at(self, name: Str, stage: Stage) -> Bool {
  @ids.get(name) is some(id) and @board.stages[id] == stage
}

spec fn State.is_running(self, attempt: Attempt) -> Bool {
  @ids.get(attempt.name) is some(id)
    and @board.stages[id] is :running
    and @board.attempts[id] == attempt.number
}

spec fn State.has_started(self, id: Id) -> Bool {
  @board.stages.get(id) is some(:running | :succeeded | :failed)
}

spec fn State.status_by_rule(self, name: Str) -> Status? {
  id = try @ids.get(name)
  match @board.stages[id] {
    :open => if @board.may_start(id) { :ready } else { :waiting }
    :running => :running
    :succeeded => :succeeded
    :failed => :failed
    :skipped => :skipped
    :withdrawn => none
  }
}

// This task has ended with this outcome. The graph is the same, and so are the other tasks, apart
// from new skips.
spec fn records_outcome(before: State, after: State, name: Text, outcome: Outcome) -> Bool {
  board.has_same_graph(before.board, after.board)
    and after.is_at(name, if outcome is :succeeded { :succeeded } else { :failed })
    and every id, stage in before.board.stages {
      before.records[id].name == name or board.stays_or_is_skipped(stage, after.board.stages[id])
    }
}

// ## Releases and their inputs

spec fn State.goes_first(self, name: Text) -> Bool {
  @ids.get(name) is some(id) and @queue.line(@board).goes_first(@pools, id)
}

spec fn State.is_every_ready_task_held(self) -> Bool { @queue.line(@board).holds_all(@pools) }

// Whether a task has been released, and was given this predecessor's outcome.
spec fn State.was_given(self, id: Id, predecessor: Id) -> Bool {
  @has_started(id)
    and @board.links.predecessors[id].has(predecessor)
    and (@board.conditions[id] is :all_ended
      or (@board.stages[predecessor] is :succeeded
        and @records[predecessor].ended_at < @records[id].released_at))
}

spec fn State.are_inputs_of(self, names: [Text], name: Text) -> Bool {
  @ids.get(name) is some(id) and every other: Text {
    names.has(other) == (@ids.get(other) is some(input) and @was_given(id, input))
  }
}

// The task's inputs are its predecessors that have succeeded by now, or for :all_ended, all of
// them.
spec fn State.has_fresh_inputs(self, name: Text) -> Bool {
  @ids.get(name) is some(id) and every other in @board.links.predecessors[id] {
    @was_given(id, other)
      == (@board.conditions[id] is :all_ended or @board.stages[other] is :succeeded)
  }
}

spec fn has_same_inputs(before: State, after: State, id: Id) -> Bool {
  every other: Id { after.was_given(id, other) == before.was_given(id, other) }
}

spec fn State.has_only_justified_releases(self) -> Bool {
  every id in 0..@records.size {
    if @has_started(id) { @is_justified(id) }
  }
}

// Whether the outcomes that a task was given are enough to meet its condition.
spec fn State.is_justified(self, id: Id) -> Bool {
  ids = @board.links.predecessors_of(id)
  match @board.conditions.get(id) {
    some(:all_succeeded) => every other in ids { @was_given(id, other) }
    some(:any_succeeded) => any other in ids { @was_given(id, other) }
    some(:at_least(count)) => @count_inputs(id, ids) >= count
    some(:all_ended) => every other in ids {
      @board.stages[other] is :succeeded | :failed | :skipped
    }
    none => false
  }
}

spec fn State.count_inputs(self, id: Id, among: [Id]) -> Int {
  among.count(other => @was_given(id, other))
}

// ## Pools

// The tasks are in the graph with their needs, which the pools are large enough for.
spec fn State.has_needs_of(self, tasks: [Task]) -> Bool {
  every task in tasks {
    @ids.get(task.name) is some(id)
      and @pools.has_needs(id, task.needs)
      and @pools.can_meet(task.needs)
  }
}

// The pool exists, and this size covers both its running attempts and each task in the graph.
spec fn State.can_resize(self, name: Str, size: u32) -> Bool {
  @pools.sizes.position(name) is some(pool)
    and @pools.units_in_use(pool, @board.stages) <= size
    and every id: Id {
      if @exists(id) { @pools.need(id, pool) <= size }
    }
}

// Whether giving the pool this size has the fault that a refusal names.
spec fn State.rules_out_size(self, name: Str, size: u32, refusal: Refusal) -> Bool {
  pool = @pools.sizes.position(name) else return refusal is :no_such_pool(named) and named == name
  match refusal {
    :units_in_use(named, units) =>
      named == name and units == @pools.units_in_use(pool, @board.stages) and units > size
    :needs_too_much(task, named) =>
      named == name and @find(task) is some(id) and @pools.need(id, pool) > size
    else => false
  }
}

spec fn State.is_described_by(self, pool: Int, report: Pool) -> Bool {
  0 <= pool < @pools.sizes.size
    and report.name == @pools.sizes.key_at(pool)
    and report.size == @pools.sizes.value_at(pool)
    and report.free == @pools.stocks[pool].free
    and every attempt: Attempt {
      report.holders.has(attempt)
        == (@is_running(attempt) and @pools.need(@ids[attempt.name], pool) > 0)
    }
}

spec fn State.is_held_by_just(self, name: Str, names: [Text]) -> Bool {
  @ids.get(name) is some(id) and every pool_name: Text {
    names.has(pool_name)
      == (@pools.sizes.position(pool_name) is some(pool)
        and @queue.line(@board).is_held_by(@pools, id, pool))
  }
}

// ## Skips

spec fn State.are_true(self, skips: [Skip]) -> Bool {
  every skip in skips { @is_skipped_for(skip.name, skip.causes.value) }
}

// The task is skipped, each task that's blamed has itself failed, and they're exactly the failures
// behind it.
spec fn State.is_skipped_for(self, name: Str, blamed: [Text]) -> Bool {
  @is_at(name, :skipped)
    and (every cause in blamed { @is_at(cause, :failed) })
    and every id, record in @records {
      blamed.has(record.name) == causes.is_behind(@board, id, @ids[name])
    }
}

spec fn has_skip(skips: [Skip], name: Text) -> Bool {
  any skip in skips { skip.name == name }
}

// Every task that has been skipped since these stages is in the list.
spec fn State.has_the_new_skips(self, skips: [Skip], earlier: [Stage]) -> Bool {
  every id, stage in @board.stages {
    if stage is :skipped and earlier.get(id) != :skipped { has_skip(skips, @records[id].name) }
  }
}

// It has those, and none that was skipped already.
spec fn State.are_the_new_skips(self, skips: [Skip], earlier: [Stage]) -> Bool {
  every id, stage in @board.stages {
    has_skip(skips, @records[id].name) == (stage is :skipped and earlier.get(id) != :skipped)
  }
}

// ## Additions and loops

// Whether this task says that `later` waits for `earlier`.
spec fn Task.declares(self, earlier: Text, later: Text) -> Bool {
  (@name == later and @after.has(earlier)) or (@name == earlier and @before.has(later))
}

spec fn declares(tasks: [Task], earlier: Text, later: Text) -> Bool {
  any task in tasks { task.declares(earlier, later) }
}

// The task is in the graph with its condition and cost, and hasn't been released. The tasks that it
// names are there too.
spec fn State.has_new_task(self, task: Task) -> Bool {
  @ids.get(task.name) is some(id)
    and @board.conditions[id] == task.condition
    and @queue.cost(id) == task.cost
    and @board.stages[id] is :open | :skipped
    and @has_neighbors_of(task)
}

spec fn State.has_neighbors_of(self, task: Task) -> Bool {
  (every name in task.after { @find(name) is not none })
    and every name in task.before { @find(name) is not none }
}

// The graph has these tasks, and each edge that they declare once, and nothing else.
spec fn State.has_just(self, tasks: [Task]) -> Bool {
  (every task in tasks { @has_new_task(task) })
    and (every record in @records {
      any task in tasks { task.name == record.name }
    })
    and every to, later in @records {
      every from, earlier in @records {
        @board.links.predecessors[to].count_of(from)
          == Int(declares(tasks, earlier.name, later.name))
      }
    }
}

// The graph has gained these tasks, and each edge that they declare once. The other tasks are as
// they were, apart from new skips.
spec fn adds_just(before: State, after: State, tasks: [Task]) -> Bool {
  (every task in tasks { before.find(task.name) is none and after.has_new_task(task) })
    and (every id, record in after.records {
      (any task in tasks { task.name == record.name })
        or (id < before.records.size
          and after.board.conditions[id] == before.board.conditions[id]
          and board.stays_or_is_skipped(before.board.stages[id], after.board.stages[id]))
    })
    and every to, later in after.records {
      every from, earlier in after.records {
        after.board.links.predecessors[to].count_of(from)
          == before.board.links.predecessors_of(to).count_of(from)
            + Int(declares(tasks, earlier.name, later.name))
      }
    }
}

// These tasks have this parent, and count as added after all the others.
spec fn are_newest_children(before: State, after: State, tasks: [Task], parent: Id?) -> Bool {
  every task in tasks {
    after.ids.get(task.name) is some(id)
      and after.records[id].parent == parent
      and after.records[id].added_at > before.event_count
  }
}

spec fn State.waits_for(self, later: Text, earlier: Text) -> Bool {
  @ids.get(later) is some(to)
    and @ids.get(earlier) is some(from)
    and @board.links.predecessors[to].has(from)
}

// With these tasks added, each name would wait for the next, and the last for the first.
spec fn State.is_loop(self, tasks: [Task], names: [Text]) -> Bool {
  names.size > 0 and every at, name in names {
    next = names.get(at + 1) else names[0]
    @waits_for(name, next) or declares(tasks, next, name)
  }
}

spec fn is_declared_loop(tasks: [Task], names: [Text]) -> Bool {
  names.size > 0
    and every at, name in names { declares(tasks, names.get(at + 1) else names[0], name) }
}

// Whether adding these tasks has the fault that a refusal names.
spec fn State.has_fault(self, tasks: [Task], refusal: Refusal) -> Bool {
  match refusal {
    :duplicate_task(name) => any at, task in tasks {
      task.name == name and (@find(name) is not none or has_task(tasks[..at], name))
    }
    :unknown_task(name) => @find(name) is none
      and not has_task(tasks, name)
      and any task in tasks { task.mentions(name) }
    :cycle(names) => @is_loop(tasks, names)
    :too_few_predecessors(name) => any names: List<Text> {
      are_new_predecessors(tasks, name, names) and any task in tasks {
        task.name == name and not conditions.is_met(task.condition, names.size, 0, 0)
      }
    }
    :too_late_for(name) => any names: List<Text> {
      are_new_predecessors(tasks, name, names) and @would_regret(name, names.size)
    }
    :unknown_pool(name, pool) => not @pools.sizes.has(pool)
      and any task in tasks { task.name == name and pools.names(task.needs, pool) }
    :needs_too_much(name, pool) => @pools.sizes.get(pool) is some(size) and any task in tasks {
      task.name == name and pools.units_of(task.needs, pool) > size
    }
    :not_running(_) | :not_released(_) | :no_such_pool(_) | :units_in_use(_, _) => false
  }
}

spec fn has_task(tasks: [Task], name: Text) -> Bool {
  any task in tasks { task.name == name }
}

spec fn Task.mentions(self, name: Text) -> Bool { @after.has(name) or @before.has(name) }

spec fn are_new_predecessors(tasks: [Task], later: Text, names: [Text]) -> Bool {
  names.all_distinct(name => name)
    and every name: Text { names.has(name) == declares(tasks, name, later) }
}

// The task has been released or skipped, and wouldn't have been with more unfinished predecessors.
spec fn State.would_regret(self, name: Text, more: Int) -> Bool {
  id = @ids.get(name) else return false
  condition = @board.conditions[id]
  Tally { succeeded, unsuccessful, pending } = @board.tallies[id]
  match @board.stages[id] {
    :running | :succeeded | :failed =>
      not conditions.is_met(condition, succeeded, unsuccessful, pending + more)
    :skipped => conditions.is_met(condition, succeeded + pending + more, unsuccessful, 0)
    :open | :withdrawn => false
  }
}

// ## Retries

spec fn State.can_retry(self, name: Str) -> Bool { @ids.get(name) is some(id) and @has_started(id) }

spec fn is_exact_retry(before: State, name: Str, retry: Retry) -> Bool {
  before.ids.get(name) is some(id) and before.undoes_just_enough(id, before.stages_after(retry))
}

// They undo enough, and any others that do also undo all that these do.
spec fn State.undoes_just_enough(self, start: Id, stages: [Stage]) -> Bool {
  @undoes_enough(start, stages) and every others: List<Stage> {
    if @undoes_enough(start, others) { @undoes_no_more(stages, others) }
  }
}

// Moving to these stages would leave nothing standing that depended on the outcome of `start`.
spec fn State.undoes_enough(self, start: Id, stages: [Stage]) -> Bool {
  stages.size == @records.size
    and is_taken_back(stages, start)
    and (every id, stage in stages {
      stage == @board.stages[id] or (is_taken_back(stages, id) and @undoes_dependents(id, stages))
    })
    and every id, stage in stages { stage is not :skipped or not @board.could_be_met(id, stages) }
}

spec fn State.undoes_dependents(self, id: Id, stages: [Stage]) -> Bool {
  every other, stage in stages {
    (if @was_given(other, id) { is_taken_back(stages, other) })
      and (if @is_child(other, id) { stage is :withdrawn })
      and if stages.get(id) == :withdrawn and @has_child_that_named(other, id) {
        is_taken_back(stages, other)
      }
  }
}

// Whether one of this parent's children has a declared edge to or from a task that was there before
// it.
spec fn State.has_child_that_named(self, parent: Id, id: Id) -> Bool {
  id < @records.size and any child, record in @records {
    record.parent == parent
      and record.added_at > @records[id].added_at
      and (@has_declared_edge(child, id) or @has_declared_edge(id, child))
  }
}

spec fn State.has_declared_edge(self, from: Id, to: Id) -> Bool {
  @board.links.predecessors_of(to).has(from) and not @inherited.has(Edge { from, to })
}

spec fn State.undoes_no_more(self, stages: [Stage], others: [Stage]) -> Bool {
  every id, stage in stages {
    @board.stages.get(id) == stage or others.get(id) == stage or others.get(id) == :withdrawn
  }
}

spec fn is_taken_back(stages: [Stage], id: Id) -> Bool {
  stages.get(id) is some(:open | :withdrawn)
}

// The stages that a retry says that it leaves, before any new skips.
spec fn State.stages_after(self, retry: Retry) -> [Stage] {
  range_list(0, @records.size).map(id => @stage_after(retry.reopened, retry.withdrawn, id))
}

spec fn State.stage_after(self, reopened: [Text], withdrawn: [Text], id: Int) -> Stage {
  record = @records.get(id) else return :withdrawn
  if withdrawn.has(record.name) {
    :withdrawn
  } else if reopened.has(record.name) {
    :open
  } else {
    @board.stages[id]
  }
}

// The tracker has changed just as the retry says.
spec fn carries_out(before: State, after: State, retry: Retry) -> Bool {
  stages = before.stages_after(retry)
  before.is_accurate(retry)
    and after.board.conditions == before.board.conditions
    and (every id, stage in stages { board.stays_or_is_skipped(stage, after.board.stages[id]) })
    and after.are_the_new_skips(retry.skipped, stages)
    and only_adds_stand_ins(before, after)
}

// The withdrawn tasks' edges have gone. The others stay, declared or inherited as they were. Each
// new edge is there once, takes the place of a withdrawn child's, and counts as inherited.
spec fn only_adds_stand_ins(before: State, after: State) -> Bool {
  every to, ids in after.board.links.predecessors {
    every from in 0..after.records.size {
      edge = Edge { from, to }
      earlier = before.board.links.predecessors_of(to)
      stays = after.exists(from) and after.exists(to)
      if stays and earlier.has(from) {
        ids.count_of(from) == earlier.count_of(from)
          and after.inherited.has(edge) == before.inherited.has(edge)
      } else {
        ids.count_of(from) == Int(after.inherited.has(edge))
          and if ids.has(from) { stays and stands_in(before, after, edge) }
      }
    }
  }
}

// Whether the edge would take the place of a withdrawn child's.
spec fn stands_in(before: State, after: State, edge: Edge) -> Bool {
  after.waits_for_all(edge.to) and any child in before.board.links.predecessors_of(edge.to) {
    not after.exists(child) and before.stand_in(child, after.board.stages) == edge.from
  }
}

// Each task that has lost a predecessor, and waits for all of them, now waits for that one's
// stand-in, unless that would make a loop. Neither of the two has started.
spec fn keeps_holding_up(before: State, after: State) -> Bool {
  stages = after.board.stages
  every id, ids in before.board.links.predecessors {
    every child in ids {
      if stages.get(child) == :withdrawn and after.waits_for_all(id) {
        before.stand_in(child, stages) is some(parent)
          and not after.has_started(parent)
          and not after.has_started(id)
          and after.board.links.has_if_possible(Edge { from: parent, to: id })
      }
    }
  }
}

// The task is in the graph, and waits for every one of its predecessors.
spec fn State.waits_for_all(self, id: Id) -> Bool {
  @exists(id) and @board.conditions[id] is :all_succeeded | :all_ended
}

// The nearest task above this child that isn't withdrawn at these stages.
spec fn State.stand_in(self, child: Id, stages: [Stage]) -> Id? {
  decreases max(@records.get(child)?.added_at else 0, 0)

  record = try @records.get(child)
  parent = try record.parent
  if stages.get(parent) != :withdrawn { return parent }

  // A parent is always added before its children. Testing that shows that the recursion ends.
  if 0 <= (try @records.get(parent)).added_at < record.added_at {
    @stand_in(parent, stages)
  } else {
    none
  }
}

// The retry only lists tasks that it changes, and cancels exactly the running attempts among them.
spec fn State.is_accurate(self, retry: Retry) -> Bool {
  (every name in retry.withdrawn { @find(name) is not none })
    and (every name in retry.reopened {
      @find(name) is not none and not @is_at(name, :open) and not retry.withdrawn.has(name)
    })
    and every attempt: Attempt {
      retry.canceled.has(attempt)
        == (@is_running(attempt)
          and (retry.reopened.has(attempt.name) or retry.withdrawn.has(attempt.name)))
    }
}
