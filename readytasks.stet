// Follows a dependency graph as work finishes, and says what may start next. The caller runs the
// tasks: it asks `release` for work, and tells `finish` how each attempt ended.

pub module

part src/additions

import graph
import ./src/board { Board }
import ./src/conditions { Tally }
import ./src/links { Id }
import ./src/ready_queue { ReadyQueue }

// :all_succeeded, :any_succeeded, :at_least(count) or :all_ended.
pub type Condition = conditions.Condition

pub data Task {
  name: Text,
  // The task's predecessors. A name that's listed twice counts once.
  after: List<Text> = [],
  condition: Condition = :all_succeeded,
  // How much the task adds to a chain's length, such as its usual time in seconds.
  cost: u32 = 1,
}

// One run of a task. A task's first attempt has the number 1.
pub data Attempt { name: Text, number: Int }

// Why a call was refused. It has then changed nothing.
pub type Refusal =
  | unknown_task(Text)
  | duplicate_task(Text)
  // The task waits for more successes than it has predecessors.
  | too_few_predecessors(Text)
  // Each of these tasks would wait for the next, and the last for the first.
  | cycle(List<Text>)

Refusal is Shown {
  fn text(self) -> Text {
    match self {
      :unknown_task(name) => "there's no task named {name}"
      :duplicate_task(name) => "there's already a task named {name}"
      :too_few_predecessors(name) => "{name} waits for more successes than it has predecessors"
      :cycle(names) => "these tasks would wait for each other in a loop: {names.join(", ")}"
    }
  }
}

// What's kept about a task, apart from its place on the board and in the queue.
type Record { name: Text }

pub type Tracker {
  board: Board,
  queue: ReadyQueue,
  records: List<Record> = [],
  ids: Map<Text, Id> = Map(),
}

// Starts tracking a graph, whose tasks may be listed in any order.
pub fn Tracker.new(tasks: [Task]) -> Tracker fails Refusal {
  var tracker = Tracker { board: Board.new(), queue: ReadyQueue.new() }
  edges = tracker.check_addition(tasks)
  tracker.add(tasks, edges)
  tracker
}

// Hands out the ready task that has the longest remaining chain, which then counts as running.
// Returns none if no task is ready now.
pub fn Tracker.release(edit self) -> Attempt? {
  id = try @queue.pop(@board)
  if not @board.release(id) { panic("the queue only holds tasks that are ready") }
  @latest_attempt(id)
}

fn Tracker.latest_attempt(self, id: Id) -> Attempt {
  Attempt { name: @records[id].name, number: @board.attempts[id] }
}
