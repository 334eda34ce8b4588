// Follows a dependency graph as work finishes, and says what may start next. The caller runs the
// tasks: it asks `release` for work, and tells `finish` how each attempt ended.

pub module

part src/additions, src/laws, src/retries, src/rules, src/stand_ins, src/state
part src/proofs/additions, src/proofs/first_causes, src/proofs/refusals
part src/proofs/releases, src/proofs/retries, src/proofs/sizes, src/proofs/stand_ins

import ./src/board { Board, Stage }
import ./src/causes { Causes }
import ./src/conditions { Tally }
import ./src/links { Edge, Id, Placement }
import ./src/paths
import ./src/pools { PoolId, Pools }
import ./src/ready_queue { ReadyQueue }
import ./src/totals

// :all_succeeded, :any_succeeded, :at_least(count) or :all_ended.
pub type Condition = conditions.Condition

// :succeeded or :failed.
pub type Outcome = board.Outcome

// Some units of a pool, as in `Need { pool: "memory", units: 4 }`. It's 1 unit unless you say.
pub type Need = pools.Need

pub data Task {
  name: Text,
  // The task's predecessors. A name that's listed twice counts once.
  after: List<Text> = [],
  // Tasks that get this one as a further predecessor. That's how a child holds up an existing task.
  before: List<Text> = [],
  condition: Condition = :all_succeeded,
  // How much the task adds to a chain's length, such as its usual time in seconds.
  cost: u32 = 1,
  // The units that each attempt holds while it runs. If a pool is listed twice, they add up.
  needs: List<Need> = [],
}

// One run of a task. A task's first attempt has the number 1.
pub data Attempt { name: Text, number: Int }

// A task that won't run. Its causes are the failed tasks that lead to it, either directly or
// through other skipped tasks. The skips from one call share a list if they have the same causes.
// Read it as any other list, or as `skip.causes.value` where you need the list itself.
pub data Skip { name: Text, causes: Frozen<List<Text>> }

pub type Status = waiting | ready | running | succeeded | failed | skipped

// How a pool's units are used. Its holders are the running attempts that have those that aren't
// free.
pub data Pool { name: Text, size: u32, free: u32, holders: List<Attempt> }

// What a retry has undone.
pub data Retry {
  // The tasks whose release or skip has been taken back. That includes the retried task, unless
  // it's withdrawn.
  reopened: List<Text>,
  // The attempts that were still running. Stop them, since `finish` will refuse their outcomes.
  canceled: List<Attempt> = [],
  // The children of the attempts that were undone, which have left the graph.
  withdrawn: List<Text> = [],
  // The tasks whose conditions can't be met without those children. They may be in `reopened` too.
  skipped: List<Skip> = [],
}

// Why a call was refused. It has then changed nothing.
pub type Refusal =
  | unknown_task(Text)
  | duplicate_task(Text)
  // The task waits for more successes than it has predecessors.
  | too_few_predecessors(Text)
  // Each of these tasks would wait for the next, and the last for the first.
  | cycle(List<Text>)
  // The task has been released or skipped, and wouldn't have been with the new predecessors.
  | too_late_for(Text)
  // The attempt has already ended, was canceled by a retry, or was never released.
  | not_running(Attempt)
  // The task is waiting, ready or skipped, so it has no attempt to retry.
  | not_released(Text)
  // The task names a pool that the tracker wasn't given.
  | unknown_pool(task: Text, pool: Text)
  // The task needs more than the pool's size, or its new size, so it could never be released.
  | needs_too_much(task: Text, pool: Text)
  // The tracker wasn't given the pool that's to be resized.
  | no_such_pool(Text)
  // Running attempts hold this many of the pool's units, which is more than its new size.
  | units_in_use(pool: Text, units: u32)

Refusal is Shown {
  fn text(self) -> Text {
    match self {
      :unknown_task(name) => "there's no task named {name}"
      :duplicate_task(name) => "there's already a task named {name}"
      :too_few_predecessors(name) => "{name} waits for more successes than it has predecessors"
      :cycle(names) => "these tasks would wait for each other in a loop: {names.join(", ")}"
      :too_late_for(name) => "{name} has been released or skipped, so it can't wait for more tasks"
      :not_running(attempt) => "attempt {attempt.number} of {attempt.name} isn't running"
      :not_released(name) => "{name} is waiting, ready or skipped, so it can't be retried"
      :unknown_pool(task, pool) => "{task} names the pool {pool}, but there's no such pool"
      :needs_too_much(task, pool) => "{task} needs more units than the pool {pool} has"
      :no_such_pool(pool) => "there's no pool named {pool}"
      :units_in_use(pool, units) => "the pool {pool} can't be smaller than the {units} in use"
    }
  }
}

pub type Tracker { state: State }
  // src/laws.stet has what follows from these four.
  claim @state.is_consistent()
  claim @state.is_settled_but_for([])
  claim @state.pools.are_taken_by(@state.board.stages)
  claim @state.pools.are_large_enough_for(@state.board.stages)
  // A name keeps its id, and so its count of attempts, which only `release` changes.
  claim every pub method {
    every name, id in old @state.ids { @state.ids.get(name) == id }
  }
  claim every pub method except [release] { board.starts_nothing(old @state.board, @state.board) }
  claim every pub method {
    keeps_history(old @state, @state) and keeps_costs(old @state, @state)
  }
  claim every pub method { keeps_needs(old @state, @state) }
  claim every pub method except [resize_pool] {
    identical(@state.pools.sizes, old @state.pools.sizes)
  }
  // An edge only counts as inherited if a retry added it.
  claim every pub method except [retry] { identical(@state.inherited, old @state.inherited) }
  // A task is only skipped when its condition can no longer be met.
  claim every pub method {
    board.skips_only_the_hopeless(old @state.board, @state.board)
  }

// Starts tracking a graph, whose tasks may be listed in any order. Each pool has a name and a size.
pub fn Tracker.new(tasks: [Task], pool_sizes: Map<Text, u32> = Map()) -> Tracker fails Refusal {
  claim if succeeds {
    result.state.has_just(tasks) and result.state.inherited.is_empty()
  }

  claim if succeeds {
    identical(result.state.pools.sizes, pool_sizes) and result.state.has_needs_of(tasks)
  }

  claim every names: List<Text> {
    if is_declared_loop(tasks, names) { fails }
  }

  // A graph is only refused for a fault that it has.
  claim if fails refusal { State.new(pool_sizes).has_fault(tasks, refusal) }

  var state = State.new(pool_sizes)
  spec empty = state
  addition = state.check_addition(tasks)
  _ = state.add(tasks, addition, none)
  proof new_tasks_fit(empty, state, tasks)
  prove every names: List<Text> { not is_declared_loop(tasks, names) } by {
    no_loop_was_added(empty, state, tasks, names)
  }

  Tracker { state }
}

// Of the ready tasks that no pool holds, hands out the one that has the longest remaining chain. It
// then counts as running, and has taken its units. Returns none if there's no such task now.
pub fn Tracker.release(edit self) -> Attempt? {
  // The task's condition was met, and the attempt has a number that the task has never had.
  claim if result is some(attempt) {
    @state.ids.get(attempt.name) is some(id)
      and (old @state.board).may_start(id)
      and board.starts_only(old @state.board, @state.board, id)
      and attempt.number == @state.board.attempts[id]
  } else {
    identical(@state.board, old @state.board) and identical(@state.pools, old @state.pools)
  }

  claim if result is some(attempt) { @state.has_fresh_inputs(attempt.name) }

  // Unless a pool holds it, no ready task is kept back, or passed over for one with a shorter
  // chain.
  claim (result is none) == (old @state).is_every_ready_task_held()
  claim if result is some(attempt) { (old @state).goes_first(attempt.name) }

  // Pools never stall the work, or keep back a task that needs none of them.
  claim if result is none {
    (old self).is_finished() or (old @state.board.stages).has(:running)
  } by {
    the_work_never_stalls(old self)
    pools.idle_pools_fit_all(old @state.pools, old @state.board.stages)
  }

  claim every id: Id {
    if result is none and (old @state.board).may_start(id) {
      not @state.pools.are_needed_by([], id)
    }
  } by {
    ready_queue.held_task_needs_a_pool((old @state.queue).line(old @state.board), @state.pools, id)
  }

  claim never panics except [totals.add]

  id = try @state.queue.pop(@state.board, @state.pools)
  if not @state.board.release(id) { panic("the queue only gives tasks that are ready") }
  @state.pools.take_units(id)
  @state.records[id].released_at = @state.count_event()
  proof release_stands(old @state, @state, id)
  proof founders_outlast_progress(old @state, @state)
  @state.latest_attempt(id)
}

// Records how a running attempt ended, and returns the tasks that this has skipped.
pub fn Tracker.finish(edit self, attempt: Attempt, outcome: Outcome) -> ignorable List<Skip>
    fails Refusal {
  // An outcome is accepted exactly when its attempt is running, and so only once.
  claim succeeds == (old @state).is_running(attempt)
  claim not @state.is_running(attempt)
  claim succeeds or fails :not_running(attempt)
  claim if succeeds { @state.are_true(result) } else { identical(self, old self) }
  claim if succeeds { @state.are_the_new_skips(result, old @state.board.stages) }
  claim if succeeds { records_outcome(old @state, @state, attempt.name, outcome) }

  id = @state.running_id(attempt)
  @state.board.finish(id, outcome)
  @state.pools.give_back(id)
  @state.records[id].ended_at = @state.count_event()
  proof releases_outlast_progress(old @state, @state)
  proof founders_outlast_progress(old @state, @state)
  proof board.others_look_the_same(
    old @state.board,
    @state.board,
    @state.board.links.successors[id] + [id],
  )
  @state.settle(@state.board.links.successors[id])
}

// Adds tasks for a running attempt: either all of them, or none. They may name each other and any
// existing task, and only wait for their parent if they list it in `after`. Returns the tasks that
// are skipped at once, because of earlier failures.
pub fn Tracker.add_children(edit self, parent: Attempt, children: [Task]) -> ignorable List<Skip>
    fails Refusal {
  claim if succeeds {
    (old @state).is_running(parent) and @state.are_true(result)
  } else {
    identical(self, old self)
  }

  claim if succeeds { @state.are_the_new_skips(result, old @state.board.stages) }
  claim if succeeds {
    adds_just(old @state, @state, children) and @state.has_needs_of(children)
  }

  // A running attempt's children are only refused for a fault that they have.
  claim if fails refusal {
    if (old @state).is_running(parent) {
      (old @state).has_fault(children, refusal)
    } else {
      refusal == :not_running(parent)
    }
  }

  // An addition that would create a loop is refused.
  claim every names: List<Text> {
    if (old @state).is_loop(children, names) { fails }
  } by {
    if succeeds { no_loop_was_added(old @state, @state, children, names) }
  }

  claim if succeeds {
    are_newest_children(old @state, @state, children, (old @state).ids.get(parent.name))
  }

  parent_id = @state.running_id(parent)
  addition = @state.check_addition(children)
  skips = @state.add(children, addition, parent_id)
  proof new_tasks_fit(old @state, @state, children)
  skips
}

// Reopens a task that has failed, has succeeded or is still running, and whatever depended on its
// outcome. To revive a skipped task, retry its causes. If a withdrawn child held up an
// :all_succeeded or :all_ended task, that task now waits for the child's parent.
pub fn Tracker.retry(edit self, name: Str) -> Retry fails Refusal {
  claim if succeeds { @state.are_true(result.skipped) } else { identical(self, old self) }
  claim if succeeds {
    @state.has_the_new_skips(result.skipped, old @state.board.stages)
  }

  claim succeeds == (old @state).can_retry(name)
  claim if fails {
    if (old @state).find(name) is none {
      fails :unknown_task(name)
    } else {
      fails :not_released(name)
    }
  }

  // Nothing stands that depended on the old outcome, and no other work is lost.
  claim if succeeds { is_exact_retry(old @state, name, result) }
  claim if succeeds { carries_out(old @state, @state, result) }

  // A task that withdrawn children held up doesn't get ahead of their parent.
  claim if succeeds { keeps_holding_up(old @state, @state) }

  id = @state.find(name) else fail :unknown_task(name)
  if not @state.is_released(id) { fail :not_released(name) }
  report = @state.redo(id)
  proof retry_brings_no_task_back(old @state, @state, report)
  report
}

// Gives a pool a new size, which later calls go by. This releases nothing. The size has to cover
// the units that are in use, and each task's need, even if it has ended, since a retry could reopen
// it.
pub fn Tracker.resize_pool(edit self, name: Str, size: u32) fails Refusal {
  claim succeeds == (old @state).can_resize(name, size)
  claim if fails refusal { (old @state).rules_out_size(name, size, refusal) }
  claim if succeeds {
    pools.sets_size(old @state.pools, @state.pools, name, size)
  } else {
    identical(self, old self)
  }

  // No task is released, canceled, skipped or reopened, and running attempts keep their units.
  claim identical(@state, State { ..old @state, pools: @state.pools })
  claim pools.keeps_holders(old @state.pools, @state.pools)

  pool = @state.pools.sizes.position(name) else fail :no_such_pool(name)
  in_use = @state.pools.taken(pool)
  proof pools.holders_add_up(@state.pools, pool, @state.board.stages)
  if size < in_use { fail :units_in_use(name, in_use) }
  if @state.pools.first_too_large(pool, size, @state.board.stages) is some(id) {
    fail :needs_too_much(@state.records[id].name, name)
  }

  @state.pools.resize(pool, size)
}

// Returns the predecessors whose outcomes a running attempt may use. They're those that had
// succeeded when it was released, or for :all_ended, all of them. Retrying one of them reopens the
// task.
pub fn Tracker.inputs(self, attempt: Attempt) -> List<Text> fails Refusal {
  claim succeeds == @state.is_running(attempt)
  claim succeeds or fails :not_running(attempt)
  claim if succeeds { @state.are_inputs_of(result, attempt.name) }

  id = @state.running_id(attempt)
  @state.names(
    @state.board.links.predecessors[id]
      .filter(predecessor => @state.is_input(predecessor, id))
      .sorted()
  )
}

// Whether every task has succeeded, failed or been skipped.
pub fn Tracker.is_finished(self) -> Bool {
  claim result == every stage in @state.board.stages { stage is not :open | :running }

  @state.board.unfinished == 0
}

// Returns none if there's no such task.
pub fn Tracker.status(self, name: Str) -> Status? {
  claim result == @state.status_by_rule(name)

  @state.status_of(try @state.find(name))
}

// Returns every task's status, by its name.
pub fn Tracker.statuses(self) -> Map<Text, Status> {
  claim every name: Text { result.get(name) == @state.status_by_rule(name) }

  Map.of(
    @state.ids.values().filter(id => @state.exists(id)),
    id => (@state.records[id].name, @state.status_of(id)),
  )
}

// Returns the failures behind a skip as they stand now, or none if the task isn't skipped. This
// searches the skipped tasks before it, so for many tasks, `skips` is faster.
pub fn Tracker.causes(self, name: Str) -> List<Text>? {
  claim if result is some(blamed) {
    @state.is_skipped_for(name, blamed)
  } else {
    not @state.is_at(name, :skipped)
  }

  id = try @state.find(name)
  if @state.board.stages[id] is :skipped { @state.explain([id])[0].causes.value } else { none }
}

// Returns every task that's skipped, with its causes as they stand now.
pub fn Tracker.skips(self) -> List<Skip> {
  claim @state.are_true(result) and @state.are_the_new_skips(result, [])

  @state.explain(@state.ids.values().filter(id => @state.board.stages[id] is :skipped))
}

// Returns every pool, in the order that they were given.
pub fn Tracker.pools(self) -> List<Pool> {
  claim result.size == @state.pools.sizes.size
  claim every pool, report in result { @state.is_described_by(pool, report) }

  List.filled_by(@state.pools.sizes.size, pool => @state.describe_pool(pool))
}

// Returns the pools that keep a ready task from being released, in the order that they were given.
// That's empty for a task that isn't ready, and none if there's no such task. This changes no later
// answer, and only edits the tracker to keep the chains that it measures.
pub fn Tracker.held_by(edit self, name: Str) -> List<Text>? {
  claim (result is none) == ((old @state).find(name) is none)
  claim if result is some(names) { (old @state).is_held_by_just(name, names) }

  // The queue keeps its costs, and the other calls' claims read nothing else in it.
  claim identical(@state, State { ..old @state, queue: @state.queue })

  id = try @state.find(name)
  holding = @state.queue.pools_holding(@state.board, @state.pools, id)
  holding.map(pool => @state.pools.sizes.key_at(pool))
}
