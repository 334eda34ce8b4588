// The terms that the tracker's claims are written in.

part of readytasks

spec fn State.is_running(self, attempt: Attempt) -> Bool {
  @ids.get(attempt.name) is some(id)
    and @board.stages[id] is :running
    and @board.attempts[id] == attempt.number
}

spec fn State.are_true(self, skips: [Skip]) -> Bool {
  every skip in skips { @is_skipped_for(skip.name, skip.causes) }
}

// The task is skipped, each task that's blamed has itself failed, and they're exactly the failures
// behind it.
spec fn State.is_skipped_for(self, name: Str, blamed: [Text]) -> Bool {
  @is_at(name, :skipped)
    and (every cause in blamed { @is_at(cause, :failed) })
    and every id, record in @records {
      blamed.has(record.name) == causes.is_behind(@board, id, @ids[name])
    }
}

spec fn State.is_at(self, name: Str, stage: board.Stage) -> Bool {
  @ids.get(name) is some(id) and @board.stages[id] == stage
}

spec fn has_skip(skips: [Skip], name: Text) -> Bool {
  any skip in skips { skip.name == name }
}

// Every task that has been skipped since these stages is in the list.
spec fn State.has_the_new_skips(self, skips: [Skip], earlier: [board.Stage]) -> Bool {
  every id, stage in @board.stages {
    if stage is :skipped and earlier.get(id) != :skipped { has_skip(skips, @records[id].name) }
  }
}

// It has those, and none that was skipped already.
spec fn State.are_the_new_skips(self, skips: [Skip], earlier: [board.Stage]) -> Bool {
  every id, stage in @board.stages {
    has_skip(skips, @records[id].name) == (stage is :skipped and earlier.get(id) != :skipped)
  }
}

spec fn State.status_by_rule(self, name: Str) -> Status? {
  id = try @ids.get(name)
  match @board.stages[id] {
    :open => if @board.may_start(id) { :ready } else { :waiting }
    :running => :running
    :succeeded => :succeeded
    :failed => :failed
    :skipped => :skipped
    :withdrawn => none
  }
}

// This task has ended with this outcome. The graph is the same, and so are the other tasks, apart
// from new skips.
spec fn records_outcome(before: State, after: State, name: Text, outcome: Outcome) -> Bool {
  board.has_same_graph(before.board, after.board)
    and after.is_at(name, if outcome is :succeeded { :succeeded } else { :failed })
    and every id, stage in before.board.stages {
      before.records[id].name == name or board.stays_or_is_skipped(stage, after.board.stages[id])
    }
}

// Whether this task says that `later` waits for `earlier`.
spec fn Task.declares(self, earlier: Text, later: Text) -> Bool {
  (@name == later and @after.has(earlier)) or (@name == earlier and @before.has(later))
}

spec fn declares(tasks: [Task], earlier: Text, later: Text) -> Bool {
  any task in tasks { task.declares(earlier, later) }
}

// The task is in the graph with its condition, and hasn't been released. The tasks that it names
// are there too.
spec fn State.holds(self, task: Task) -> Bool {
  @ids.get(task.name) is some(id)
    and @board.conditions[id] == task.condition
    and @board.stages[id] is :open | :skipped
    and @has_neighbors_of(task)
}

spec fn State.has_neighbors_of(self, task: Task) -> Bool {
  (every name in task.after { @find(name) is not none })
    and every name in task.before { @find(name) is not none }
}

// The graph has these tasks, and each edge that they declare once, and nothing else.
spec fn State.holds_just(self, tasks: [Task]) -> Bool {
  (every task in tasks { @holds(task) })
    and (every record in @records {
      any task in tasks { task.name == record.name }
    })
    and every to, later in @records {
      every from, earlier in @records {
        @board.links.predecessors[to].count_of(from)
          == Int(declares(tasks, earlier.name, later.name))
      }
    }
}

// The graph has gained these tasks, and each edge that they declare once. The other tasks are as
// they were, apart from new skips.
spec fn adds_just(before: State, after: State, tasks: [Task]) -> Bool {
  (every task in tasks { before.find(task.name) is none and after.holds(task) })
    and (every id, record in after.records {
      (any task in tasks { task.name == record.name })
        or (id < before.records.size
          and after.board.conditions[id] == before.board.conditions[id]
          and board.stays_or_is_skipped(before.board.stages[id], after.board.stages[id]))
    })
    and every to, later in after.records {
      every from, earlier in after.records {
        after.board.links.predecessors[to].count_of(from)
          == before.board.links.predecessors_of(to).count_of(from)
            + Int(declares(tasks, earlier.name, later.name))
      }
    }
}

spec fn State.waits_for(self, later: Text, earlier: Text) -> Bool {
  @ids.get(later) is some(to)
    and @ids.get(earlier) is some(from)
    and @board.links.predecessors[to].has(from)
}

// With these tasks added, each name would wait for the next, and the last for the first.
spec fn State.is_loop(self, tasks: [Task], names: [Text]) -> Bool {
  names.size > 0 and every at, name in names {
    next = names.get(at + 1) else names[0]
    @waits_for(name, next) or declares(tasks, next, name)
  }
}

spec fn is_declared_loop(tasks: [Task], names: [Text]) -> Bool {
  names.size > 0
    and every at, name in names { declares(tasks, names.get(at + 1) else names[0], name) }
}

// The graph never has a loop.
pub proof fn there_is_no_loop(tracker: Tracker, names: [Text]) {
  claim not tracker.state.is_loop([], names)

  if tracker.state.is_loop([], names) { levels_fall(tracker.state, names, names.size - 1) }
}

spec fn State.has_started(self, id: Id) -> Bool {
  @board.stages.get(id) is some(:running | :succeeded | :failed)
}

// Whether a task has been released, and was given this predecessor's outcome.
spec fn State.was_given(self, id: Id, predecessor: Id) -> Bool {
  @has_started(id)
    and @board.links.predecessors[id].has(predecessor)
    and (@board.conditions[id] is :all_ended
      or (@board.stages[predecessor] is :succeeded
        and @records[predecessor].ended_at < @records[id].released_at))
}

// Whether one of this parent's children has an edge to or from a task that was there before it.
spec fn State.has_child_that_named(self, parent: Id, id: Id) -> Bool {
  id < @records.size and any child, record in @records {
    record.parent == parent
      and record.added_at > @records[id].added_at
      and (@board.links.predecessors[id].has(child) or @board.links.predecessors[child].has(id))
  }
}
