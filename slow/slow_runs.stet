// Times the runs in README.md's table of slow runs, most with about 100,000 tasks. That takes some
// five minutes, so the gate leaves it out. An argument picks the runs whose titles contain it.

import readytasks { Attempt, Need, Refusal, Task, Tracker }
import /test/support/graphs { in_a_chain, loads_before_builds, numbered }
import /test/support/runs { check, drain, fail_those, run, start, succeed_all, timed }

const size = 100_000

fn main() {
  time_if_picked("skips at the end of a skipped chain", () => skips_after_a_skipped_chain())
  time_if_picked("5,000 skips with different long lists of causes", () => different_causes(5_000))

  time_if_picked("retries before a join", () => retries_before_a_join())
  time_if_picked("flaky steps in a chain", () => flaky_steps())
  time_if_picked("retries of many parents", () => retries_of_many_parents())
  time_if_picked("a retry whose edges make loops", () => looping_stand_ins())

  time_if_picked("children that lengthen a shared chain", () => children_lengthen_a_chain())
  time_if_picked("streaming out a chain", () => streaming_a_chain())
  time_if_picked("40 builds whose chains keep changing", () => many_changing_builds(40))

  time_if_picked("1,000 combinations of pools", () => combinations_of_pools(1_000))
  time_if_picked("10,000 combinations of pools", () => combinations_of_pools(10_000))
  time_if_picked("a lock for each two steps", () => a_lock_for_each_two_steps())
  time_if_picked("held_by for each task, with room", () => asking_about_each())
  time_if_picked("held_by after each finish", () => asking_after_each_finish())
}

fn time_if_picked(title: Str, work: fn() fails Refusal) {
  if Env.args().all(word => title.contains(word)) { timed(title, work) }
}

// ## Skips

fn skips_after_a_skipped_chain() {
  steps = numbered("bad step", size / 3)
  var tasks = in_a_chain(steps)
  for name in numbered("bad mirror", size / 3) {
    after: List<Text> = [steps[steps.size - 1], name]
    tasks.extend([Task { name }, Task { name: "use {name}", after, condition: :any_succeeded }])
  }

  var tracker = Tracker(tasks)
  check("attempts", fail_those(edit tracker, "bad"), size / 3 + 1)
}

// Each step of a chain comes after a failure of its own.
fn different_causes(count: Size) {
  steps = in_a_chain(numbered("step", count))
  sources = steps.map(step => Task { name: "bad source of {step.name}", before: [step.name] })
  var tracker = Tracker(sources + steps)
  _ = fail_those(edit tracker, "bad")
  check("causes", tracker.skips().sum(skip => skip.causes.size), count * (count + 1) / 2)
}

// ## Retries

// Every hundredth task fails on its first attempt, and is retried at once.
fn run_with_flaky_tasks(tasks: [Task]) {
  var tracker = Tracker(tasks)
  _ = run(edit tracker, (edit live, attempt) => {
    is_flaky = attempt.name.ends_with("00") and attempt.number == 1
    live.finish(attempt, if is_flaky { :failed } else { :succeeded })
    if is_flaky { _ = live.retry(attempt.name) }
  })
}

fn retries_before_a_join() {
  parts = numbered("part", size)
  run_with_flaky_tasks(parts.map(name => Task { name }) + [Task { name: "join", after: parts }])
}

fn flaky_steps() { run_with_flaky_tasks(in_a_chain(numbered("step", size))) }

fn retries_of_many_parents() {
  scans = numbered("scan", size / 2)
  var tracker = Tracker(scans.map(name => Task { name }) + [Task { name: "link", after: scans }])
  for attempt in scans.map(_ => start(edit tracker)) {
    tracker.add_children(attempt, [Task { name: "compile {attempt.name}", before: ["link"] }])
  }

  for name in scans { _ = tracker.retry(name) }
}

// The parents come after the chain that their children hold up, and start because root has ended.
fn looping_stand_ins() {
  steps = numbered("step", size)
  after: List<Text> = ["root", steps[size - 1]]
  parents = numbered("parent", 1_000).map(name => Task { name, after, condition: :any_succeeded })
  var tracker = Tracker(
    [Task { name: "root", cost: 2 * size }]
      + in_a_chain(steps)
      + parents.map(task => Task { ..task, cost: 2 * size })
  )
  root = start(edit tracker)
  tracker.finish(root, :succeeded)
  for attempt in parents.map(_ => start(edit tracker)) {
    tracker.add_children(attempt, [Task { name: "child of {attempt.name}", before: [steps[0]] }])
  }

  check("withdrawn", tracker.retry("root").withdrawn.size, parents.size)
}

// ## Chains that keep changing

fn children_lengthen_a_chain() {
  scans = numbered("scan", size / 2)
  var tracker = Tracker(scans.map(name => Task { name }) + [Task { name: "step 0", after: scans }])
  var steps = 1
  _ = drain(edit tracker, (edit live, attempt) => {
    if attempt.name.starts_with("scan") {
      live.add_children(attempt, [Task { name: "step {steps}", after: ["step {steps - 1}"] }])
      steps += 1
    }

    :succeeded
  })
}

fn streaming_a_chain() {
  var tracker = Tracker([Task { name: "scan" }])
  scan = start(edit tracker)
  for at, child in in_a_chain(numbered("step", size)) {
    tracker.add_children(scan, [child])
    if at % 2 == 1 {
      step = start(edit tracker)
      tracker.finish(step, :succeeded)
    }
  }
}

fn many_changing_builds(count: Size) {
  tasks = loads_before_builds(size, count)
  var tracker = Tracker(tasks, Map.of_pairs([("db", 2)]))
  check("attempts", succeed_all(edit tracker), tasks.size)
}

// ## Pools

fn combinations_of_pools(count: Size) {
  pools = numbered("pool", count)
  tasks =
    List.filled_by(size, at => Task { name: "{at}", needs: [Need { pool: pools[at % count] }] })
  var tracker = Tracker(tasks, Map.of(pools, pool => (pool, u32(1))))
  check("attempts", succeed_all(edit tracker), size)
}

fn a_lock_for_each_two_steps() {
  locks = numbered("lock", size / 2)
  var tasks = in_a_chain(numbered("step", size))
  for at, edit task in tasks { task.needs = [Need { pool: locks[at / 2] }] }
  var tracker = Tracker(tasks, Map.of(locks, lock => (lock, u32(1))))
  check("attempts", succeed_all(edit tracker), size)
}

fn queries(count: Size, pool_size: u32) -> Tracker {
  tasks = numbered("query", count).map(name => Task { name, needs: [Need { pool: "db" }] })
  Tracker(tasks, Map.of_pairs([("db", pool_size)]))
}

fn asking_about_each() {
  var tracker = queries(size / 2, 8)
  for name in numbered("query", size / 2) { _ = tracker.held_by(name) }
}

fn asking_after_each_finish() {
  var tracker = queries(size, 8)
  _ = run(edit tracker, (edit live, attempt) => {
    live.finish(attempt, :succeeded)
    _ = live.held_by("query {size - 1}")
  })
}
