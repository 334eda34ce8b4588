// A slow, plain tracker, written from SPEC.md, README.md and NOTES.md. It keeps no counts, queue or
// skips, and works each answer out from the outcomes.

import readytasks { Attempt, Condition, Need, Outcome, Pool, Refusal, Retry, Skip, Status, Task }

type Run = not_released | running | ended(Outcome)

type ModelTask {
  after: List<Text>,
  condition: Condition,
  cost: Int,
  needs: List<Need>,
  run: Run = :not_released,
  // The predecessors whose outcomes its attempt was given.
  inputs: List<Text> = [],
  parent: Text?,
  // The tasks that it listed in `after` or `before`.
  named: List<Text>,
  // This is only set during a retry, in which the task counts as not having ended.
  is_leaving: Bool = false,
}

pub type Model {
  pool_sizes: Map<Text, u32>,
  tasks: Map<Text, ModelTask> = Map(),
  // This also has the order in which names were first added.
  attempts: Map<Text, Int> = Map(),
}

pub fn Model.new(tasks: [Task], pool_sizes: Map<Text, u32> = Map()) -> Model {
  var model = Model { pool_sizes }
  _ = model.add(tasks, none)
  model
}

pub fn Model.add(edit self, tasks: [Task], parent: Str?) -> List<Skip> {
  earlier = @skips()
  @insert(tasks, parent)
  @skips_since(earlier)
}

fn Model.insert(edit self, tasks: [Task], parent: Str?) {
  for task in tasks {
    @tasks[task.name] = ModelTask {
      after: Set.of(task.after).keys(),
      condition: task.condition,
      cost: task.cost,
      needs: task.needs,
      parent,
      named: task.after + task.before,
    }

    _ = @attempts.get_or_insert(task.name, 0)
  }

  for task in tasks {
    for name in task.before { _ = @tasks[name].after.push_unique(task.name) }
  }
}

// Whether these tasks can't be added, for this reason.
pub fn Model.refuses(self, tasks: [Task], refusal: Refusal) -> Bool {
  names = @names() + tasks.map(task => task.name)
  match refusal {
    :duplicate_task(name) => names.count(other => other == name) > 1
    :unknown_task(name) =>
      not names.has(name) and tasks.any(task => (task.after + task.before).has(name))
    :cycle(cycle) => {
      grown = @grown_by(tasks)
      cycle.size > 0
        and every at, name in cycle { grown.tasks[name].after.has(cycle[(at + 1) % cycle.size]) }
    }
    :too_few_predecessors(name) => {
      task = @grown_by(tasks).tasks[name]
      not is_met(task.condition, task.after.map(_ => Status.succeeded))
    }
    :too_late_for(name) => {
      if not @tasks.has(name) or is_open(@status(name)) { return false }
      task = @grown_by(tasks).tasks[name]
      if @status(name) is :skipped {
        is_met(task.condition, task.after.map(other => at_best(@status_if_added(other))))
      } else {
        not is_met(task.condition, task.after.map(other => @status_if_added(other)))
      }
    }
    :unknown_pool(name, pool) => not @pool_sizes.has(pool)
      and tasks.any(task => task.name == name and task.needs.any(need => need.pool == pool))
    :needs_too_much(name, pool) => @pool_sizes.get(pool) is some(size)
      and tasks.any(task => task.name == name and units(task.needs, pool) > size)
    :not_running(_) | :not_released(_) | :no_such_pool(_) | :units_in_use(_, _) => false
  }
}

pub fn Model.accepts(self, tasks: [Task]) -> Bool {
  mentioned = tasks.flat_map(task => [task.name] + task.after + task.before)
  mentioned.all(name => not @refuses(tasks, :duplicate_task(name)))
    and mentioned.all(name => not @refuses(tasks, :unknown_task(name)))
    and not @grown_by(tasks).has_cycle()
    and mentioned.all(name => not @refuses(tasks, :too_few_predecessors(name)))
    and mentioned.all(name => not @refuses(tasks, :too_late_for(name)))
    and tasks.all(task => task.needs.all(need => {
      @pool_sizes.get(need.pool) is some(size) and units(task.needs, need.pool) <= size
    }))
}

fn units(needs: [Need], pool: Str) -> Int {
  needs.filter(need => need.pool == pool).sum(need => Int(need.units))
}

fn Model.grown_by(self, tasks: [Task]) -> Model {
  var grown = copy self
  grown.insert(tasks, none)
  grown
}

fn Model.status_if_added(self, name: Str) -> Status {
  if @tasks.has(name) { @status(name) } else { :waiting }
}

fn Model.has_cycle(self) -> Bool {
  var earlier = Set<Text>()
  for name in @upstream_first() {
    if not @tasks[name].after.all(other => earlier.has(other)) { return true }
    earlier.add(name)
  }

  false
}

// Lists each task after its predecessors, unless they're in a loop with it.
fn Model.upstream_first(self) -> List<Text> {
  var seen = Set<Text>(), order = List<Text>()
  for name, _ in @tasks { @visit(name, edit seen, edit order) }
  order
}

fn Model.visit(self, name: Str, edit seen: Set<Text>, edit order: List<Text>) {
  if not seen.add(name) { return }
  for other in @tasks[name].after { @visit(other, edit seen, edit order) }
  order.push(name)
}

// Whether `later` is `earlier`, or waits for it, directly or through other tasks.
pub fn Model.leads_to(self, earlier: Str, later: Str) -> Bool {
  var seen = Set<Text>(), order = List<Text>()
  @visit(later, edit seen, edit order)
  seen.has(earlier)
}

// The predecessors of a task that waits for all of them. For any other task, it's empty.
pub fn Model.required_predecessors(self, name: Str) -> List<Text> {
  task = @tasks[name]
  if task.condition is :all_succeeded | :all_ended { task.after } else { [] }
}

// The task's parent, that one's parent, and so on.
pub fn Model.ancestors(self, name: Str) -> List<Text> {
  parent = @tasks[name].parent else return []
  [parent] + @ancestors(parent)
}

pub fn Model.names(self) -> List<Text> { @attempts.keys().filter(name => @tasks.has(name)) }

pub fn Model.status(self, name: Str) -> Status { @statuses()[name] }

pub fn Model.statuses(self) -> Map<Text, Status> {
  var statuses = Map<Text, Status>()
  for name in @upstream_first() {
    task = @tasks[name]
    statuses[name] = task.status(task.after.map(other => statuses[other]))
  }

  statuses
}

fn ModelTask.status(self, before: [Status]) -> Status {
  if @is_leaving { return :waiting }
  match @run {
    :running => return :running
    :ended(:succeeded) => return :succeeded
    :ended(:failed) => return :failed
    :not_released => {}
  }

  if is_met(@condition, before) { return :ready }
  if is_met(@condition, before.map(at_best)) { :waiting } else { :skipped }
}

// The original failures behind each task that's skipped.
fn Model.causes(self) -> Map<Text, List<Text>> {
  statuses = @statuses()
  failed = @names().filter(name => statuses[name] is :failed)
  var causes = Map<Text, List<Text>>()
  for name in @upstream_first().filter(name => statuses[name] is :skipped) {
    found = @tasks[name].after.flat_map(other => causes.get(other) else [other])
    causes[name] = failed.filter(other => found.has(other))
  }

  causes
}

pub fn has_ended(status: Status) -> Bool { status is :succeeded | :failed | :skipped }

fn at_best(status: Status) -> Status {
  if has_ended(status) { status } else { :succeeded }
}

fn is_met(condition: Condition, before: [Status]) -> Bool {
  match condition {
    :all_succeeded => before.all(status => status is :succeeded)
    :any_succeeded => before.any(status => status is :succeeded)
    :at_least(count) => before.count(status => status is :succeeded) >= count
    :all_ended => before.all(has_ended)
  }
}

fn Model.chains(self) -> Map<Text, Int> {
  statuses = @statuses()
  var chains = Map.of(@names(), name => (name, @tasks[name].cost))
  for name in @upstream_first().reversed().filter(name => statuses[name] is :waiting) {
    for other in @tasks[name].after {
      chains[other] = max(chains[other], @tasks[other].cost + chains[name])
    }
  }

  chains
}

fn Model.need(self, name: Str, pool: Str) -> Int { units(@tasks[name].needs, pool) }

fn Model.holders(self, pool: Str) -> List<Text> {
  @names().filter(name => @tasks[name].run is :running and @need(name, pool) > 0)
}

fn Model.free(self, pool: Str) -> Int {
  @pool_sizes[pool] - @holders(pool).sum(name => @need(name, pool))
}

pub fn Model.pools(self) -> List<Pool> {
  @pool_sizes.map((pool, size) => {
    holders = @holders(pool).map(name => Attempt { name, number: @attempts[name] })
    Pool { name: pool, size, free: u32(@free(pool)), holders }
  })
}

// Gives a pool a new size, or else returns the reason that it can't have it.
pub fn Model.resize_pool(edit self, pool: Str, size: u32) -> Refusal? {
  if not @pool_sizes.has(pool) { return :no_such_pool(pool) }
  in_use = @holders(pool).sum(name => @need(name, pool))
  if in_use > size { return :units_in_use(pool, u32(in_use)) }
  too_large = @names().filter(name => @need(name, pool) > size)
  if too_large.first() is some(name) { return :needs_too_much(name, pool) }
  @pool_sizes[pool] = size
  none
}

// Goes through every ready task in order, and gives the pools that hold each.
pub fn Model.holds(self) -> Map<Text, List<Text>> {
  (statuses, chains) = (@statuses(), @chains())
  free = Map.of(@pool_sizes.keys(), pool => (pool, @free(pool)))
  ready = @names().filter(name => statuses[name] is :ready)
  var reserved = Set<Text>(), holds = Map<Text, List<Text>>()
  for name in ready.sorted_by(name => -chains[name]) {
    needed = @pool_sizes.keys().filter(pool => @need(name, pool) > 0)
    if not needed.any(pool => reserved.has(pool)) {
      reserved.extend(needed.filter(pool => @need(name, pool) > free[pool]))
    }

    holds[name] = needed.filter(pool => reserved.has(pool))
  }

  holds
}

pub fn Model.release(edit self) -> Attempt? {
  statuses = @statuses()
  name = try @holds().filter((_, pools) => pools.is_empty()).keys().first()
  task = @tasks[name]
  @tasks[name].inputs = @names().filter(other => {
    task.after.has(other) and (task.condition is :all_ended or statuses[other] is :succeeded)
  })

  @tasks[name].run = :running
  @attempts[name] += 1
  Attempt { name, number: @attempts[name] }
}

pub fn Model.is_running(self, attempt: Attempt) -> Bool {
  @tasks.get(attempt.name)?.run == :running and @attempts[attempt.name] == attempt.number
}

pub fn Model.finish(edit self, attempt: Attempt, outcome: Outcome) -> List<Skip> {
  earlier = @skips()
  @tasks[attempt.name].run = :ended(outcome)
  @skips_since(earlier)
}

pub fn Model.inputs(self, name: Str) -> List<Text> { @tasks[name].inputs }

pub fn Model.retry(edit self, name: Str) -> Retry {
  was = @statuses()
  @tasks[name].run = :not_released
  while @undo_one() {}

  withdrawn = @names().filter(other => @tasks[other].is_leaving)
  now = @statuses()
  undone = @names().filter(other => is_open(now[other]) and not is_open(was[other]))
  canceled = undone.filter(other => was[other] is :running)

  earlier = @skips()
  @withdraw(withdrawn)

  Retry {
    reopened: undone.filter(other => not withdrawn.has(other)),
    canceled: canceled.map(other => Attempt { name: other, number: @attempts[other] }),
    withdrawn,
    skipped: @skips_since(earlier),
  }
}

// Removes these tasks, and has their parents take their places.
fn Model.withdraw(edit self, withdrawn: [Text]) {
  whole = copy self
  @tasks.retain((_, task) => not task.is_leaving)
  for name in @names() { @tasks[name].after.retain(other => not withdrawn.has(other)) }

  for name in @names() {
    parents = whole.required_predecessors(name)
      .filter(other => withdrawn.has(other))
      .filter_map(child => {
        whole.ancestors(child).filter(other => not withdrawn.has(other)).first()
      })

    for parent in @names().filter(other => parents.has(other)) {
      var trial = copy self
      _ = trial.tasks[name].after.push_unique(parent)
      if not trial.has_cycle() { self = trial }
    }
  }
}

// Undoes one thing that rests on what has been undone, or returns false if there's none.
fn Model.undo_one(edit self) -> Bool {
  statuses = @statuses()
  for name in @names() {
    task = @tasks[name]
    if task.parent is some(parent) and @tasks[parent].run is :not_released and not task.is_leaving {
      @tasks[name].is_leaving = true
      return true
    }

    has_lost_an_input =
      task.run is not :not_released and task.inputs.any(input => not has_ended(statuses[input]))
    has_broken_child = @tasks.any((_, child) => {
      child.parent == name and child.named.any(other => @tasks[other].is_leaving)
    })

    if task.run is not :not_released
        and (task.is_leaving or has_lost_an_input or has_broken_child) {
      @tasks[name].run = :not_released
      return true
    }
  }

  false
}

fn is_open(status: Status) -> Bool { status is :waiting | :ready }

pub fn Model.skips(self) -> List<Skip> {
  causes = @causes()
  @names().filter_map(name => Skip { name, causes: Frozen.of(try causes.get(name)) })
}

fn Model.skips_since(self, earlier: [Skip]) -> List<Skip> {
  @skips().filter(skip => not earlier.any(old_skip => old_skip.name == skip.name))
}
