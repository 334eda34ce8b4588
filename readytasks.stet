// Follows a dependency graph as work finishes, and says what may start next. The caller runs the
// tasks: it asks `release` for work, and tells `finish` how each attempt ended.

pub module

part src/additions, src/retries

import graph
import ./src/board { Board }
import ./src/causes
import ./src/conditions { Tally }
import ./src/links { Id }
import ./src/paths
import ./src/ready_queue { ReadyQueue }

// :all_succeeded, :any_succeeded, :at_least(count) or :all_ended.
pub type Condition = conditions.Condition

// :succeeded or :failed.
pub type Outcome = board.Outcome

pub data Task {
  name: Text,
  // The task's predecessors. A name that's listed twice counts once.
  after: List<Text> = [],
  // Tasks that get this one as a further predecessor. That's how a child holds up an existing task.
  before: List<Text> = [],
  condition: Condition = :all_succeeded,
  // How much the task adds to a chain's length, such as its usual time in seconds.
  cost: u32 = 1,
}

// One run of a task. A task's first attempt has the number 1.
pub data Attempt { name: Text, number: Int }

// A task that won't run. Its causes are the failed tasks that lead to it, either directly or
// through other skipped tasks.
pub data Skip { name: Text, causes: List<Text> }

pub type Status = waiting | ready | running | succeeded | failed | skipped

// What a retry has undone.
pub data Retry {
  // The task itself, and the others whose release or skip has been taken back.
  reopened: List<Text>,
  // The attempts that were still running. Stop them, since `finish` will refuse their outcomes.
  canceled: List<Attempt> = [],
  // The children of the attempts that were undone, which have left the graph.
  withdrawn: List<Text> = [],
  // The tasks whose conditions can't be met without those children. They may be in `reopened` too.
  skipped: List<Skip> = [],
}

// Why a call was refused. It has then changed nothing.
pub type Refusal =
  | unknown_task(Text)
  | duplicate_task(Text)
  // The task waits for more successes than it has predecessors.
  | too_few_predecessors(Text)
  // Each of these tasks would wait for the next, and the last for the first.
  | cycle(List<Text>)
  // The task has been released or skipped, and wouldn't have been with the new predecessors.
  | too_late_for(Text)
  // The attempt has already ended, was canceled by a retry, or was never released.
  | not_running(Attempt)
  // The task is waiting, ready or skipped, so it has no attempt to retry.
  | not_released(Text)

Refusal is Shown {
  fn text(self) -> Text {
    match self {
      :unknown_task(name) => "there's no task named {name}"
      :duplicate_task(name) => "there's already a task named {name}"
      :too_few_predecessors(name) => "{name} waits for more successes than it has predecessors"
      :cycle(names) => "these tasks would wait for each other in a loop: {names.join(", ")}"
      :too_late_for(name) => "{name} has been released or skipped, so it can't wait for more tasks"
      :not_running(attempt) => "attempt {attempt.number} of {attempt.name} isn't running"
      :not_released(name) => "{name} is waiting, ready or skipped, so it can't be retried"
    }
  }
}

// What's kept about a task, apart from its place on the board and in the queue.
type Record {
  name: Text,
  parent: Id? = none,
  // Those that its latest attempt has added.
  children: List<Id> = [],
  // When it was added, and its latest attempt was released and ended, by the count of events.
  added_at: Int,
  released_at: Int = 0,
  ended_at: Int = 0,
}

pub type Tracker {
  board: Board,
  queue: ReadyQueue,
  records: List<Record> = [],
  // This has the withdrawn tasks too.
  ids: Map<Text, Id> = Map(),
  event_count: Int = 0,
}
  // Names and ids correspond, one to one.
  claim @records.size == @board.stages.size
  claim every id, record in @records { @ids.get(record.name) == id }
  claim every name, id in @ids { @records.get(id) is some(record) and record.name == name }
  // A name keeps its id, and so its count of attempts, which only `release` changes.
  claim every pub method {
    every name, id in old @ids { @ids.get(name) == id }
  }
  claim every pub method except [release] { board.starts_nothing(old @board, @board) }
  // A task is only skipped when its condition can no longer be met.
  claim every pub method { board.skips_only_the_hopeless(old @board, @board) }

// Starts tracking a graph, whose tasks may be listed in any order.
pub fn Tracker.new(tasks: [Task]) -> Tracker fails Refusal {
  var tracker = Tracker { board: Board.new(), queue: ReadyQueue.new() }
  edges = tracker.check_addition(tasks)
  _ = tracker.add(tasks, edges, none)
  tracker
}

// Hands out the ready task that has the longest remaining chain, which then counts as running.
// Returns none if no task is ready now.
pub fn Tracker.release(edit self) -> Attempt? {
  // The task's condition was met, and the attempt has a number that the task has never had.
  claim if result is some(attempt) {
    @ids.get(attempt.name) is some(id)
      and (old @board).may_start(id)
      and board.starts_only(old @board, @board, id)
      and attempt.number == @board.attempts[id]
  } else {
    identical(@board, old @board)
  }

  id = try @queue.pop(@board)
  if not @board.release(id) { panic("the queue only holds tasks that are ready") }
  @records[id].released_at = @count_event()
  @latest_attempt(id)
}

// Records how a running attempt ended, and returns the tasks that this has skipped.
pub fn Tracker.finish(edit self, attempt: Attempt, outcome: Outcome) -> ignorable List<Skip>
    fails Refusal {
  // An outcome is accepted exactly when its attempt is running, and so only once.
  claim succeeds == (old self).is_running(attempt)
  claim not @is_running(attempt)
  claim if succeeds { @are_true(result) } else { identical(self, old self) }

  id = @running_id(attempt)
  @board.finish(id, outcome)
  @records[id].ended_at = @count_event()
  @settle(@board.links.successors[id])
}

// Adds tasks for a running attempt: either all of them, or none. They may name each other and any
// existing task, and only wait for their parent if they list it in `after`. Returns the tasks that
// are skipped at once, because of earlier failures.
pub fn Tracker.add_children(edit self, parent: Attempt, children: [Task]) -> ignorable List<Skip>
    fails Refusal {
  claim if succeeds {
    (old self).is_running(parent) and @are_true(result)
  } else {
    identical(self, old self)
  }

  parent_id = @running_id(parent)
  edges = @check_addition(children)
  @add(children, edges, parent_id)
}

// Reopens a task that has failed, has succeeded or is still running, and whatever depended on its
// outcome. To revive a skipped task, retry its causes.
pub fn Tracker.retry(edit self, name: Str) -> Retry fails Refusal {
  claim if succeeds { @are_true(result.skipped) } else { identical(self, old self) }

  id = @find(name) else fail :unknown_task(name)
  if not @is_released(id) { fail :not_released(name) }
  @redo(id)
}

// Returns the predecessors whose outcomes a running attempt may use. They're those that had
// succeeded when it was released, or for :all_ended, all of them. Retrying one of them reopens the
// task.
pub fn Tracker.inputs(self, attempt: Attempt) -> List<Text> fails Refusal {
  id = @running_id(attempt)
  @names(@board.links.predecessors[id].filter(predecessor => @is_input(predecessor, id)).sorted())
}

// Whether every task has succeeded, failed or been skipped.
pub fn Tracker.is_finished(self) -> Bool { @board.unfinished == 0 }

// Returns none if there's no such task.
pub fn Tracker.status(self, name: Str) -> Status? { @status_of(try @find(name)) }

// Returns every task's status, by its name.
pub fn Tracker.statuses(self) -> Map<Text, Status> {
  Map.of(@ids.values().filter(id => @exists(id)), id => (@records[id].name, @status_of(id)))
}

// Returns the failures behind a skip as they stand now, or none if the task isn't skipped. This
// searches the skipped tasks before it, so for many tasks, `skips` is faster.
pub fn Tracker.causes(self, name: Str) -> List<Text>? {
  id = try @find(name)
  if @board.stages[id] is :skipped { @explain([id])[0].causes } else { none }
}

// Returns every task that's skipped, with its causes as they stand now.
pub fn Tracker.skips(self) -> List<Skip> {
  claim @are_true(result)

  @explain(@ids.values().filter(id => @board.stages[id] is :skipped))
}

fn Tracker.find(self, name: Str) -> Id? {
  id = try @ids.get(name)
  if @exists(id) { id } else { none }
}

fn Tracker.exists(self, id: Id) -> Bool {
  id < @records.size and @board.stages[id] is not :withdrawn
}

fn Tracker.count_event(edit self) -> Int {
  @event_count += 1
  @event_count
}

fn Tracker.running_id(self, attempt: Attempt) -> Id fails Refusal {
  id = @find(attempt.name) else fail :not_running(attempt)
  is_current = @board.stages[id] is :running and @board.attempts[id] == attempt.number
  if is_current { id } else { fail :not_running(attempt) }
}

// Acts on the tasks whose verdicts may have changed, by queueing or skipping them and what follows.
fn Tracker.settle(edit self, affected: [Id]) -> List<Skip> {
  claim @are_true(result)
  claim board.starts_nothing(old @board, @board)
    and board.skips_only_the_hopeless(old @board, @board)

  skipped = @board.spread_skips(affected).sorted()
  for id in affected { @queue.notice(@board, id) }
  for id in skipped {
    for successor in @board.links.successors[id] { @queue.notice(@board, successor) }
  }

  @explain(skipped)
}

fn Tracker.explain(self, skipped: [Id]) -> List<Skip> {
  claim if every id in skipped { @board.stages.get(id) == :skipped } { @are_true(result) }

  failures = causes.original_failures(@board, skipped)
  skipped.map(id => Skip { name: @records[id].name, causes: @names(failures[id]) })
}

fn Tracker.status_of(self, id: Id) -> Status {
  match @board.stages[id] {
    :open => if @board.is_ready(id) { :ready } else { :waiting }
    :running => :running
    :succeeded => :succeeded
    :failed => :failed
    :skipped => :skipped
    :withdrawn => panic("only a task that exists has a status")
  }
}

fn Tracker.names(self, ids: [Id]) -> List<Text> { ids.map(id => @records[id].name) }

fn Tracker.latest_attempt(self, id: Id) -> Attempt {
  Attempt { name: @records[id].name, number: @board.attempts[id] }
}

spec fn Tracker.is_running(self, attempt: Attempt) -> Bool {
  @ids.get(attempt.name) is some(id)
    and @board.stages[id] is :running
    and @board.attempts[id] == attempt.number
}

// Each of these tasks is skipped, and each task that's blamed has itself failed.
spec fn Tracker.are_true(self, skips: [Skip]) -> Bool {
  every skip in skips {
    @is_at(skip.name, :skipped) and every cause in skip.causes { @is_at(cause, :failed) }
  }
}

spec fn Tracker.is_at(self, name: Text, stage: board.Stage) -> Bool {
  @ids.get(name) is some(id) and @board.stages[id] == stage
}
