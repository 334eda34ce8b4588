// Runs the tracker and the model side by side on random graphs, with several tasks running at once
// and ending in any order.

import random
import readytasks { Attempt, Condition, Need, Outcome, Task, Tracker }
import ./model { Model, has_ended }

type Trial {
  scale: Scale,
  rng: random.Rng,
  tracker: Tracker,
  model: Model,
  // Every attempt so far, including those that are no longer running.
  released: List<Attempt> = [],
  stand_ins: List<StandInEdge> = [],
}

// The task was held up by a descendant of this parent, until a retry withdrew it.
type StandInEdge { task: Text, parent: Text }

type Scale {
  // Each cost is below this.
  cost_limit: Size,
  // There are only so many names for children, so that they clash, refer to each other and come
  // back.
  child_names: Size,
  children_at_once: Size,
  attempts_per_failure: Size,
  pool_sizes: Map<Text, u32> = Map(),
  resizes_pools: Bool = false,
}

const small_scale = Scale {
  cost_limit: 4,
  child_names: 6,
  children_at_once: 2,
  attempts_per_failure: 3,
}

// A few tasks with many edges, where every rule meets every other.
fn Trial.small(seed: u64, scale: Scale = small_scale) -> Trial {
  var rng = random.new(seed), tasks = List<Task>()
  for number in 0..1 + rng.below(8) {
    after = some_of(edit rng, tasks.map(task => task.name), 3)
    condition = random_condition(edit rng, after.size)
    cost = u32(rng.below(scale.cost_limit))
    tasks.push(Task { name: "task {number}", after, condition, cost })
  }

  Trial.start(scale, rng, tasks)
}

fn Trial.start(scale: Scale, take rng: random.Rng, take tasks: List<Task>) -> Trial {
  sizes = scale.pool_sizes
  for edit task in tasks { task.needs = random_needs(edit rng, sizes) }
  rng.shuffle(edit tasks)
  Trial { scale, rng, tracker: Tracker(tasks, sizes), model: Model(tasks, sizes) }
}

fn random_pools(seed: u64) -> Map<Text, u32> {
  var rng = random.new(~seed), sizes = Map<Text, u32>()
  for _ in 0..1 + rng.below(5) { sizes["pool {rng.below(9)}"] = random_size(edit rng) }
  sizes
}

fn random_size(edit rng: random.Rng) -> u32 {
  if rng.below(8) == 0 { u32.max_value() } else { u32(rng.below(7)) }
}

// These fit the pools, and come in any order. Some are for 0 units, and some list a pool twice.
fn random_needs(edit rng: random.Rng, sizes: Map<Text, u32>) -> List<Need> {
  var needs = List<Need>()
  for pool in some_of(edit rng, sizes.keys(), 2) {
    units = u32(rng.below(Int(sizes[pool]) + 1))
    parts: List<u32> = if rng.below(8) == 0 { [units / 2, units - units / 2] } else { [units] }
    for part in parts { needs.push(Need { pool, units: part }) }
  }

  rng.shuffle(edit needs)
  needs
}

// Each task waits for a few of the `span` before it, so a short span makes long chains, and a long
// one makes many tasks ready at once.
fn Trial.large(
  seed: u64,
  size: Size,
  span: Size,
  cost_limit: Size,
  pool_sizes: Map<Text, u32> = Map(),
) -> Trial {
  scale = Scale {
    cost_limit,
    child_names: size,
    children_at_once: 5,
    attempts_per_failure: 12,
    pool_sizes,
  }

  var rng = random.new(seed), tasks = List<Task>()
  for number in 0..size {
    after = some_of(edit rng, tasks.last_items(span).map(task => task.name), span / 2)
    condition = random_condition(edit rng, after.size)
    tasks.push(Task { name: "task {number}", after, condition, cost: u32(rng.below(cost_limit)) })
  }

  Trial.start(scale, rng, tasks)
}

fn some_of(edit rng: random.Rng, names: [Text], one_in: Int) -> List<Text> {
  var chosen = List<Text>()
  for name in names {
    if rng.below(one_in) == 0 { chosen.push(name) }
  }

  chosen
}

fn random_condition(edit rng: random.Rng, predecessors: Size) -> Condition {
  match rng.below(4) {
    0 => :all_ended
    1 => :at_least(rng.below(predecessors + 1))
    2 if predecessors > 0 => :any_succeeded
    else => :all_succeeded
  }
}

fn Trial.release(edit self) {
  attempt = @tracker.release()
  expect attempt == @model.release()
  if attempt is some(started) {
    expect not @released.has(started)
    @released.push(started)
  } else {
    expect @tracker.is_finished() or @tracker.statuses().values().has(:running)
  }
}

// Usually picks an attempt that's running, and sometimes one that may be stale.
fn Trial.pick_attempt(edit self) -> Attempt? {
  may_be_stale = @rng.below(8) == 0
  attempts = @released.filter(attempt => may_be_stale or @model.is_running(attempt))
  @rng.choice(attempts)
}

fn Trial.finish(edit self) {
  attempt = @pick_attempt() else return
  outcome: Outcome = if @rng.below(@scale.attempts_per_failure) == 0 { :failed } else { :succeeded }
  if @model.is_running(attempt) {
    expect @tracker.finish(attempt, outcome) == @model.finish(attempt, outcome)
  } else {
    expect @tracker.finish(attempt, outcome) fails :not_running(_)
  }
}

fn Trial.child_name(edit self) -> Text { "child {@rng.below(@scale.child_names)}" }

fn Trial.random_child(edit self, siblings: [Text], name: Str) -> Task {
  others = @model.names() + siblings.filter(other => other != name or @rng.below(20) == 0)
  var after = some_of(edit @rng, others, others.size + 1)
  if @rng.below(30) == 0 { after.push(@child_name()) }
  before = some_of(edit @rng, others, others.size + 1)
  condition = random_condition(edit @rng, after.size + Int(@rng.below(10) == 0))
  var needs = random_needs(edit @rng, @scale.pool_sizes)
  if not needs.is_empty() and @rng.below(10) == 0 {
    needs.push(Need { pool: "pool {@rng.below(9)}" })
  }

  Task { name, after, before, condition, cost: u32(@rng.below(@scale.cost_limit)), needs }
}

fn Trial.add_children(edit self) {
  parent = @pick_attempt() else return
  names = List.filled_by(1 + @rng.below(@scale.children_at_once), _ => @child_name())
  children = names.map(name => @random_child(names, name))
  @offer(parent, children)
}

fn Trial.offer(edit self, parent: Attempt, children: [Task]) {
  if not @model.is_running(parent) {
    expect @tracker.add_children(parent, children) fails :not_running(_)
    return
  }

  skips = @tracker.add_children(parent, children) catch refusal {
    expect @model.refuses(children, refusal)
    return
  }

  expect @model.accepts(children)
  expect skips == @model.add(children, parent.name)
}

fn Trial.retry(edit self) {
  name = @rng.choice(@model.names()) else panic("a trial has a task")
  @retry_task(name)
}

fn Trial.retry_task(edit self, name: Str) {
  if @model.status(name) is :running | :succeeded | :failed {
    earlier = copy @model
    retry = @tracker.retry(name)
    expect retry == @model.retry(name)
    @note_stand_ins(earlier, retry.withdrawn)
  } else {
    expect @tracker.retry(name) fails :not_released(_)
  }
}

// The pool is sometimes unknown, and the size is often too small.
fn Trial.resize_pool(edit self) {
  pool = @rng.choice(@scale.pool_sizes.keys() + ["unknown"]) else panic("the list isn't empty")
  size = random_size(edit @rng)
  expected = @model.resize_pool(pool, size)
  @tracker.resize_pool(pool, size) catch refusal {
    expect expected == refusal
    return
  }

  expect expected is none
  @scale.pool_sizes[pool] = size
}

fn Trial.note_stand_ins(edit self, earlier: Model, withdrawn: [Text]) {
  @stand_ins.retain(edge => not withdrawn.has(edge.task) and not withdrawn.has(edge.parent))
  for task in @model.names() {
    for child in earlier.required_predecessors(task).filter(other => withdrawn.has(other)) {
      parent = earlier.ancestors(child).first_where(other => not withdrawn.has(other))
        else panic("the first tasks are never withdrawn")
      if not @model.leads_to(task, parent) { @stand_ins.push(StandInEdge { task, parent }) }
    }
  }
}

// Whatever the model says, no task gets ahead of the parent whose children held it up.
fn Trial.check_stand_ins(self) {
  statuses = @tracker.statuses()
  for edge in @stand_ins {
    expect statuses[edge.task] is :waiting | :skipped or has_ended(statuses[edge.parent])
  }
}

fn Trial.compare(edit self) {
  if not @scale.pool_sizes.is_empty() { @compare_holds() }
  @check_stand_ins()
  for attempt in @released.filter(attempt => @model.is_running(attempt)) {
    expect @tracker.inputs(attempt) == @model.inputs(attempt.name)
  }

  (expected, skips) = (@model.statuses(), @model.skips())
  expect @tracker.statuses() == expected
  for name, status in expected {
    expect @tracker.status(name) == status
    expect @tracker.causes(name) == skips.first_where(skip => skip.name == name)?.causes.value
  }

  statuses = expected.values()
  expect @tracker.is_finished() == statuses.all(has_ended)
  expect @tracker.is_finished() or statuses.any(status => status is :ready | :running)
  expect @tracker.pools() == @model.pools()
  expect @tracker.skips() == skips
  expect @tracker.skips().all(skip => not skip.causes.is_empty())
}

// Asking measures the chains early. It's mostly done on a copy, so that releases have to do that
// too.
fn Trial.compare_holds(edit self) {
  var asked = copy @tracker
  holds = @model.holds()
  for name in @model.names() { expect asked.held_by(name) == (holds.get(name) else []) }
  for attempt in @released {
    expect (asked.held_by(attempt.name) is none) == (asked.status(attempt.name) is none)
  }

  if @released.size % 3 == 0 { @tracker = asked }
}

fn run_trial(take trial: Trial) {
  for _ in 0..60 {
    match trial.rng.below(14) {
      0..=3 => trial.release()
      4..=7 => trial.finish()
      8..=11 => trial.add_children()
      else => trial.retry()
    }

    if trial.scale.resizes_pools and trial.rng.below(2) == 0 { trial.resize_pool() }
    trial.compare()
  }
}

test "the tracker agrees with the model" (seed: u64) {
  set_time_limit(120s)
  for offset in 0..10 { run_trial(Trial.small(seed +% u64(offset))) }
}

test "it agrees when tasks need pools" (seed: u64) {
  set_time_limit(120s)
  for offset in 0..10 {
    own_seed = seed +% u64(offset)
    run_trial(Trial.small(own_seed, Scale { ..small_scale, pool_sizes: random_pools(own_seed) }))
  }
}

test "it agrees when the pools' sizes change" (seed: u64) {
  set_time_limit(120s)
  for offset in 0..10 {
    own_seed = seed +% u64(offset)
    scale = Scale { ..small_scale, pool_sizes: random_pools(own_seed), resizes_pools: true }
    run_trial(Trial.small(own_seed, scale))
  }
}

// These may have any fault: a repeated or unknown name, a loop, or too few predecessors.
fn careless_tasks(edit rng: random.Rng) -> List<Task> {
  pool: List<Text> = ["", " ", "a", "A", "é", "a, b"]
  var names = pool[..1] + some_of(edit rng, pool[1..], 2)
  if rng.below(10) == 0 { names.push(names[rng.below(names.size)]) }
  names.map(name => {
    others = pool.filter(other => (names.has(other) and other != name) or rng.below(10) == 0)
    after = some_of(edit rng, others + others, 10)
    before = some_of(edit rng, others + others, 10)
    Task { name, after, before, condition: random_condition(edit rng, after.size + rng.below(2)) }
  })
}

test "it agrees on which graphs to refuse, and runs the rest" (seed: u64) {
  set_time_limit(120s)
  var rng = random.new(seed)
  for _ in 0..10 {
    tasks = careless_tasks(edit rng)
    tracker = Tracker(tasks) catch refusal {
      expect Model([]).refuses(tasks, refusal)
      continue
    }

    expect Model([]).accepts(tasks)
    run_trial(Trial { scale: small_scale, rng: copy rng, tracker, model: Model(tasks) })
  }
}

// Retries and additions are rarer here, and then stop, so that the run gets to the graph's end.
fn Trial.run_to_end(edit self) {
  for _ in 0..3 * @model.names().size {
    match @rng.below(20) {
      0..=7 => @release()
      8..=14 => @finish()
      15..=18 => @add_children()
      else => @retry()
    }

    if @scale.resizes_pools and @rng.below(2) == 0 { @resize_pool() }
    @compare()
  }

  while not @tracker.is_finished() {
    @release()
    @finish()
    @compare()
  }
}

test "it agrees on dozens of tasks" (seed: u64) {
  set_time_limit(120s)
  var rng = random.new(seed)
  var trial = Trial.large(seed, 10 + rng.below(40), 4 + rng.below(20), 2 << rng.below(32))
  trial.run_to_end()
}

test "it agrees on dozens of tasks that compete for pools" (seed: u64) {
  set_time_limit(120s)
  var rng = random.new(seed)
  var trial =
    Trial.large(seed, 10 + rng.below(30), 4 + rng.below(80), 2 << rng.below(8), random_pools(seed))
  trial.run_to_end()
}

test "dozens of tasks still run to the end after their pools' sizes have changed" (seed: u64) {
  set_time_limit(120s)
  var rng = random.new(seed)
  var trial =
    Trial.large(seed, 10 + rng.below(30), 4 + rng.below(80), 2 << rng.below(8), random_pools(seed))
  trial.scale.resizes_pools = true
  trial.run_to_end()
}

test "it agrees on deep and wide graphs, with costs that often tie or that fill a u32" {
  set_time_limit(120s)
  var trial = Trial.large(1, 200, each(4, 80), each(3, 1 << 32))
  trial.run_to_end()
}

// Many tasks lead to two builds, whose tests can each start without them. So the builds' chains
// keep changing, and the queue makes hubs of them.
fn Trial.with_builds(seed: u64) -> Trial {
  var rng = random.new(seed)
  builds: List<Text> = ["build 0", "build 1"]
  var tasks = builds.map(name => Task { name, condition: :all_ended })
  for number in 0..40 {
    after = some_of(edit rng, tasks[2..].map(task => task.name), 20)
    before = builds[..1] + some_of(edit rng, builds[1..], 2)
    tasks.push(Task { name: "load {number}", after, before, cost: u32(rng.below(3)) })
  }

  for number in 0..50 {
    cache = Task { name: "cache {number}", cost: 50 }
    after = [cache.name] + builds[rng.below(2)..]
    cost = u32(100 * number)
    tasks.extend([cache, Task { name: "test {number}", after, condition: :any_succeeded, cost }])
  }

  scale = Scale { ..small_scale, attempts_per_failure: 20, pool_sizes: random_pools(seed) }
  Trial.start(scale, rng, tasks)
}

test "it agrees when many tasks lead to chains that keep changing" {
  set_time_limit(120s)
  var trial = Trial.with_builds(u64(each(0..8)))
  trial.run_to_end()
}

// Only root ever ends. That starts the scans, though they also come after some of the links, which
// the gate keeps waiting. So the edges that parents take over often make loops, alone or together.
fn Trial.tangled(seed: u64) -> Trial {
  var rng = random.new(seed)
  links = List.filled_by(4, number => "link {number}")
  var tasks = [Task { name: "root" }, Task { name: "gate" }]
    + links.map(name => Task { name, after: ["gate"] })
  for number in 0..3 {
    after = ["root"] + some_of(edit rng, links, 3)
    tasks.push(Task { name: "scan {number}", after, condition: :any_succeeded })
  }

  rng.shuffle(edit tasks)
  scale = Scale { ..small_scale, child_names: 12 }
  Trial { scale, rng, tracker: Tracker(tasks), model: Model(tasks) }
}

// Adds a child that holds up some waiting tasks, and that may wait for the gate.
fn Trial.hold_up(edit self) {
  parent = @pick_attempt() else return
  statuses = @model.statuses()
  waiting = @model.names().filter(name => statuses[name] is :waiting)
  (after, before) = (some_of(edit @rng, ["gate"], 3), some_of(edit @rng, waiting, 3))
  name = @child_name()
  @offer(parent, [Task { name, after, before }])
}

test "it agrees when many parents stand in for their children" (seed: u64) {
  set_time_limit(120s)
  var trial = Trial.tangled(seed)
  for _ in 0..100 {
    match trial.rng.below(20) {
      0..=7 => trial.release()
      8..=16 => trial.hold_up()
      17..=18 => trial.retry()
      else => trial.retry_task("root")
    }

    root = trial.released.last_where(attempt => attempt.name == "root")
    if root is some(attempt) and trial.model.is_running(attempt) {
      expect trial.tracker.finish(attempt, :succeeded) == trial.model.finish(attempt, :succeeded)
    }

    trial.compare()
  }
}
