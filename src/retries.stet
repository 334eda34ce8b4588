// Works out what a retry undoes.

part of readytasks

type Undo = reopen(Id) | withdraw(Id)

// The tasks that a retry has touched. One that's withdrawn may have been reopened first.
type Undone { reopened: List<Id> = [], canceled: List<Id> = [], withdrawn: List<Id> = [] }

// Reopens a task and all that depended on its outcome.
fn State.redo(edit self, start: Id) -> Retry {
  claim board.starts_nothing(old @board, @board)
    and board.skips_only_the_hopeless(old @board, @board)
  claim @are_true(result.skipped) and @has_the_new_skips(result.skipped, old @board.stages)

  undone = @undo_from(start)
  changed = undone.reopened + undone.withdrawn
  affected = changed + changed.flat_map(id => @board.links.successors[id])

  // The queue has to see these while it can still follow their edges.
  for id in undone.withdrawn { @queue.notice(@board, id) }
  @board.isolate(Set.of(undone.withdrawn))
  Retry {
    reopened: @names(undone.reopened.filter(id => @exists(id)).sorted()),
    canceled: undone.canceled.sorted().map(id => @latest_attempt(id)),
    withdrawn: @names(undone.withdrawn.sorted()),
    skipped: @settle(affected),
  }
}

// This only takes outcomes back, and leaves edges and new skips for later, so the order of its
// steps doesn't matter.
fn State.undo_from(edit self, start: Id) -> Undone {
  claim board.starts_nothing(old @board, @board) and board.skips_nothing(old @board, @board)

  var undone = Undone {}, steps: List<Undo> = [:reopen(start)]
  while steps.pop() is some(step) {
    invariant board.starts_nothing(old @board, @board) and board.skips_nothing(old @board, @board)

    id = match step {
      :reopen(task) | :withdraw(task) => task
    }

    stage = @board.stages[id]
    if stage is :withdrawn or (stage is :open and step is :reopen(_)) { continue }
    if stage is :running { undone.canceled.push(id) }

    var dependents = @board.links.successors[id].filter(successor => @is_input(id, successor))
    if step is :reopen(_) {
      @board.reopen(id)
      undone.reopened.push(id)
    } else {
      @board.withdraw(id)
      undone.withdrawn.push(id)
      dependents.append(@parents_that_named(id))
    }

    dependents.append(
      @board.links.successors[id].filter(successor => @has_needless_skip(successor))
    )
    for dependent in dependents { steps.push(:reopen(dependent)) }
    for child in replace(edit @records[id].children, []) { steps.push(:withdraw(child)) }
  }

  undone
}

// Returns the tasks whose children list this one in `after` or `before`. If it's withdrawn, those
// children can't stay as they were declared, so their parents have to add them again. Of the two
// tasks on an edge, it's the later one that named the other, unless they were added together.
fn State.parents_that_named(self, id: Id) -> List<Id> {
  neighbors = @board.links.predecessors[id] + @board.links.successors[id]
  neighbors
    .filter(neighbor => @records[neighbor].added_at > @records[id].added_at)
    .filter_map(neighbor => @records[neighbor].parent)
}

// Whether a task was released on the strength of this predecessor's outcome. A success that came
// after the release doesn't count, since the task had started without it.
fn State.is_input(self, predecessor: Id, id: Id) -> Bool {
  if not @is_released(id) { return false }
  if @board.conditions[id] is :all_ended { return true }
  @board.stages[predecessor] is :succeeded
    and @records[predecessor].ended_at < @records[id].released_at
}

fn State.has_needless_skip(self, id: Id) -> Bool {
  @board.stages[id] is :skipped and @board.verdict(id) is not :impossible
}

fn State.is_released(self, id: Id) -> Bool { @board.stages[id] is :running | :succeeded | :failed }
