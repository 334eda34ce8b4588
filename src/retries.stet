// Works out what a retry undoes.

part of readytasks

// Reopens a task and all that depended on its outcome.
fn Tracker.redo(edit self, start: Id) -> Retry {
  var reopened = List<Id>(), canceled = List<Id>(), stack: List<Id> = [start]
  while stack.pop() is some(id) {
    if @board.stages[id] is :open { continue }
    if @board.stages[id] is :running { canceled.push(id) }
    stack.extend(@reopen(id))
    reopened.push(id)
  }

  _ = @settle(reopened + reopened.flat_map(id => @board.links.successors[id]))
  Retry {
    reopened: @names(reopened.sorted()),
    canceled: canceled.sorted().map(id => @latest_attempt(id)),
  }
}

// Takes back one task's outcome, and returns the successors that depended on it.
fn Tracker.reopen(edit self, id: Id) -> List<Id> {
  consumers = @board.links.successors[id].filter(successor => @is_input(id, successor))
  @board.reopen(id)
  consumers + @board.links.successors[id].filter(successor => @has_needless_skip(successor))
}

// Whether a task was released on the strength of this predecessor's outcome. A success that came
// after the release doesn't count, since the task had started without it.
fn Tracker.is_input(self, predecessor: Id, id: Id) -> Bool {
  if not @is_released(id) { return false }
  if @board.conditions[id] is :all_ended { return true }
  @board.stages[predecessor] is :succeeded
    and @records[predecessor].ended_at < @records[id].released_at
}

fn Tracker.has_needless_skip(self, id: Id) -> Bool {
  @board.stages[id] is :skipped and @board.verdict(id) is not :impossible
}

fn Tracker.is_released(self, id: Id) -> Bool {
  @board.stages[id] is :running | :succeeded | :failed
}
