// Examples of calls that are refused. Those about pools are with the other examples of pools.

import readytasks { Attempt, Refusal, Task, Tracker }
import ./helpers { compile, first, pipeline, release_all, run, scan_then_link, second, start }

// ## Faults in the tasks

test "a graph that makes no sense is refused" {
  a = Task { name: "a" }
  expect Tracker([a, a]) fails :duplicate_task("a")
  expect Tracker([Task { ..a, after: ["b"] }]) fails :unknown_task("b")
  expect Tracker([Task { ..a, after: ["a"] }]) fails :cycle(["a"])
  expect Tracker([Task { ..a, condition: :any_succeeded }]) fails :too_few_predecessors("a")
  expect Tracker([
    a,
    Task { name: "b", after: ["a", "a"], condition: :at_least(2) },
  ]) fails :too_few_predecessors("b")
}

test "a child can't take the name of an existing task" {
  var tracker = scan_then_link()
  scan = start(edit tracker, "scan")
  expect tracker.add_children(scan, [Task { name: "link" }]) fails :duplicate_task("link")
}

// ## Loops

test "a refusal lists the tasks in the loop, and no others" {
  tasks = [
    Task { name: "a", after: ["b"] },
    Task { name: "b", after: ["c"] },
    Task { name: "c", after: ["a"] },
    Task { name: "d", after: ["a"] },
  ]

  expect Tracker(tasks) fails :cycle(["a", "b", "c"])
}

test "an addition that would create a loop changes nothing" {
  var tracker = scan_then_link()
  scan = start(edit tracker, "scan")
  earlier = tracker.statuses()
  children = [compile("a.c"), Task { name: "b.c", after: ["publish"], before: ["link"] }]
  expect tracker.add_children(scan, children) fails :cycle(["b.c", "publish", "link"])
  expect tracker.statuses() == earlier
  tracker.finish(scan, :succeeded)
  expect release_all(edit tracker) == [first("link")]
}

test "a loop is refused however long it is, even through tasks that have ended" {
  names = List.filled_by(100, at => "step {at}")
  var tracker =
    Tracker(List.filled_by(100, at => Task { name: names[at], after: names[max(0, at - 1)..at] }))
  for name in names[..40] { run(edit tracker, name, :succeeded) }
  parent = start(edit tracker, "step 40")
  earliest = each(0, 39, 41)
  latest = each(41, 60, 99)
  child = Task { name: "child", after: [names[latest]], before: [names[earliest]] }
  ring = [child.name] + names[earliest..=latest].reversed()
  expect tracker.add_children(parent, [child]) fails :cycle(ring)
  expect tracker.status("child") is none
}

// ## Outcomes

test "an outcome counts only for an attempt that's running" {
  var tracker = pipeline()
  build = start(edit tracker, "build")
  for made_up in [second("build"), Attempt { name: "test", number: 0 }, first("x")] {
    expect tracker.finish(made_up, :failed) fails :not_running(_)
  }

  tracker.finish(build, :succeeded)
  expect tracker.finish(build, :failed) fails :not_running(_)
  expect tracker.status("build") == :succeeded
}

// ## Messages

test "a refusal explains itself" {
  refusals: List<Refusal> = [
    :unknown_task("a"),
    :duplicate_task("a"),
    :too_few_predecessors("a"),
    :cycle(["a", "b"]),
    :too_late_for("a"),
    :not_running(second("a")),
    :not_released("a"),
    :unknown_pool("a", "gpu"),
    :needs_too_much("a", "db"),
    :no_such_pool("gpu"),
    :units_in_use("db", 3),
  ]

  expect refusals.map(refusal => "{refusal}") == [
    "there's no task named a",
    "there's already a task named a",
    "a waits for more successes than it has predecessors",
    "these tasks would wait for each other in a loop: a, b",
    "a has been released or skipped, so it can't wait for more tasks",
    "attempt 2 of a isn't running",
    "a is waiting, ready or skipped, so it can't be retried",
    "a names the pool gpu, but there's no such pool",
    "a needs more units than the pool db has",
    "there's no pool named gpu",
    "the pool db can't be smaller than the 3 in use",
  ]
}
