// Works out what a retry undoes.

part of readytasks

type Undo = reopen(Id) | withdraw(Id)

// The tasks that a retry has touched. One that's withdrawn may have been reopened first.
type Undone { reopened: List<Id> = [], canceled: List<Id> = [], withdrawn: List<Id> = [] }

// Reopens a task and all that depended on its outcome.
fn State.redo(edit self, start: Id) -> Retry {
  proved require @is_consistent() and @has_started(start)
  proved require @is_settled_but_for([]) and @pools.are_taken_by(@board.stages)
  claim @is_settled_but_for([]) and @pools.are_taken_by(@board.stages)
  claim @is_consistent() and keeps_history(old self, self) and keeps_costs(old self, self)
  claim (old self).undoes_just_enough(start, (old self).stages_after(result))
  claim carries_out(old self, self, result) and keeps_holding_up(old self, self)
  claim board.starts_nothing(old @board, @board)
    and board.skips_only_the_hopeless(old @board, @board)
  claim @are_true(result.skipped) and @has_the_new_skips(result.skipped, old @board.stages)

  undone = @undo_from(start)
  @pools.give_back_all(undone.canceled)
  @pools.lower_peaks(undone.withdrawn, @board.stages)
  prove @pools.are_taken_by(@board.stages)
  var report = @report(undone)
  prove (old self).stages_after(report) == @board.stages and (old self).is_accurate(report) by {
    report_is_accurate(old self, self, undone, report)
  }

  edges = @stand_in_edges(undone.withdrawn)
  proof stand_ins_are_reopened(old self, self, start, undone, edges)

  // Stating this keeps the proof quick.
  prove every edge in edges {
    any child in undone.withdrawn { @board.links.successors[child].has(edge.to) }
  }

  affected = @board.links.with_successors(undone.reopened + undone.withdrawn)
  prove every edge in edges { affected.has(edge.to) }
  @forget_inherited(undone.withdrawn)

  // The queue has to see these while it can still follow their edges.
  @queue.notice_all(@board, undone.withdrawn)
  withdrawn = Set.of(undone.withdrawn)
  @board.isolate(withdrawn)
  proof releases_outlast_retry(old self, self, start, withdrawn)
  proof founders_outlast_retry(old self, self, start, withdrawn)
  proof retry_only_affects(old self, self, start, withdrawn, affected)
  proof ready_queue.isolating_is_safe(@queue, old @board.links, @board.links, withdrawn)
  prove @knows_what_is_inherited()
  prove @is_consistent()
  prove keeps_history(old self, self)
  spec isolated = self
  @inherit(edges, proof_only(affected))
  spec linked = self
  report.skipped = @settle(affected)
  proof parents_stand_in(old self, isolated, linked, self, edges)
  report
}

fn State.report(self, undone: Undone) -> Retry {
  claim @is_report_of(undone, result)

  Retry {
    reopened: @names(undone.reopened.filter(id => @exists(id)).sorted()),
    canceled: undone.canceled.sorted().map(id => @latest_attempt(id)),
    withdrawn: @names(undone.withdrawn.sorted()),
  }
}

// This only takes outcomes back, and leaves edges and new skips for later, so the order of its
// steps doesn't matter.
fn State.undo_from(edit self, start: Id) -> Undone {
  proved require @is_consistent() and @has_started(start)
  claim has_undone(old self, self, result)
  claim @knows_its_children() and (old self).only_withdraws_children(@board.stages, [])
  claim (old self).undoes_just_enough(start, @board.stages)
  claim @board.has_only_hopeless_skips()

  var undone = Undone {}, steps: List<Undo> = [:reopen(start)]
  while steps.pop() is some(step) {
    invariant has_undone(old self, self, undone)
    invariant every id, stage in @board.stages {
      if stage is :skipped and @board.can_be_met(id) { steps.has(:reopen(id)) }
    }

    invariant (old self).will_undo_enough(start, @board.stages, steps)
    invariant (old self).only_withdraws_children(@board.stages, steps)
    invariant (old self).is_all_needed(start, @board.stages, steps)

    if step.is_done(@board.stages) { continue }
    spec earlier = self
    spec earlier_undone = undone
    next = @undo(step, edit undone)
    proof step_leaves_nothing_out(old self, earlier, self, earlier_undone, start, steps, step, next)
    proof step_is_needed(old self, earlier, self, earlier_undone, start, steps, step, next)
    steps.append(next)
  }

  prove (old self).undoes_enough(start, @board.stages)
  proof children_are_still_known(old self, self, undone, start)

  undone
}

// Takes one step, and returns the steps that it calls for.
fn State.undo(edit self, step: Undo, edit undone: Undone) -> List<Undo> {
  proved require not step.is_done(@board.stages)
  claim takes_step(old self, self, step)
  claim notes_step(old undone, undone, step, (old @board.stages)[step.id()])
  claim every next: Undo { result.has(next) == calls_for(old self, self, step, next) }

  id = step.id()
  if @board.stages[id] is :running { undone.canceled.push(id) }

  var dependents = @users_of(id)
  if step is :reopen(_) {
    @board.reopen(id)
    undone.reopened.push(id)
  } else {
    @board.withdraw(id)
    undone.withdrawn.push(id)
    prove every parent: Id {
      @has_child_that_named(parent, id) == (old self).has_child_that_named(parent, id)
    }

    dependents.append(@parents_that_named(id))
  }

  dependents.append(@needless_skips_after(id))
  steps_for(dependents, replace(edit @records[id].children, []))
}

fn steps_for(dependents: [Id], children: [Id]) -> List<Undo> {
  claim every step: Undo {
    result.has(step)
      == if step is :reopen(id) { dependents.has(id) } else { children.has(step.id()) }
  }

  dependents.map(id => Undo.reopen(id)) + children.map(id => Undo.withdraw(id))
}

fn Undo.id(self) -> Id {
  match self {
    :reopen(id) | :withdraw(id) => id
  }
}

fn Undo.is_done(self, stages: [Stage]) -> Bool {
  match self {
    :reopen(id) => stages.get(id) is some(:open | :withdrawn)
    :withdraw(id) => stages.get(id) == :withdrawn
  }
}

// Returns the tasks whose children list this one in `after` or `before`. If it's withdrawn, those
// children can't stay as they were declared, so their parents have to add them again. Of the two
// tasks on a declared edge, it's the later one that named the other, unless they were added
// together.
fn State.parents_that_named(self, id: Id) -> List<Id> {
  claim every parent: Id { result.has(parent) == @has_child_that_named(parent, id) }

  @declared_neighbors(id)
    .filter(neighbor => @records[neighbor].added_at > @records[id].added_at)
    .filter_map(neighbor => @records[neighbor].parent)
}

fn State.declared_neighbors(self, id: Id) -> List<Id> {
  claim every other: Id {
    result.has(other) == (@has_declared_edge(other, id) or @has_declared_edge(id, other))
  }

  @board.links.edges_of(id)
    .filter(edge => not @inherited.has(edge))
    .map(edge => if edge.to == id { edge.from } else { edge.to })
}

// Returns the tasks that have this one as an input.
fn State.users_of(self, id: Id) -> List<Id> {
  claim every user: Id { result.has(user) == @was_given(user, id) }

  @board.links.successors[id].filter(successor => @is_input(id, successor))
}

// Whether a task was released on the strength of this predecessor's outcome. A success that came
// after the release doesn't count, since the task had started without it.
fn State.is_input(self, predecessor: Id, id: Id) -> Bool {
  if not @is_released(id) { return false }
  if @board.conditions[id] is :all_ended { return true }
  @board.stages[predecessor] is :succeeded
    and @records[predecessor].ended_at < @records[id].released_at
}

fn State.needless_skips_after(self, id: Id) -> List<Id> {
  claim every other: Id { result.has(other) == @is_needless_skip_after(id, other) }

  @board.links.successors[id].filter(successor => {
    @board.stages[successor] is :skipped and @board.verdict(successor) is not :impossible
  })
}

fn State.is_released(self, id: Id) -> Bool { @board.stages[id] is :running | :succeeded | :failed }
