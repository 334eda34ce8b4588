// Runs large graphs of awkward shapes to their end, and prints how long each took. The argument is
// roughly the number of tasks in each.

import random
import readytasks { Condition, Task, Tracker }
import ./support/graphs { in_a_chain, numbered }
import ./support/runs { check, drain, fail_those, succeed_all, timed }

fn main() {
  size = Env.args().first()?.to_int() else 100_000
  timed("a chain that fails and is retried", () => failing_chain(size))
  timed("a wide join", () => wide_join(size))
  timed("random layers, with failures and retries", () => random_layers(size))
  timed("skips below a join, one at a time", () => skips_below_a_join(size))
  timed("many parents that add children", () => many_parents(size))
  timed("children that add children", () => nested_children(size))
}

fn failing_chain(size: Size) {
  var tracker = Tracker(in_a_chain(numbered("step", size)))
  check("attempts", drain(edit tracker, (edit _, _) => :failed), 1)
  check("skips", tracker.skips().count(skip => skip.causes.value == ["step 0"]), size - 1)
  check("reopened", tracker.retry("step 0").reopened.size, size)
  check("attempts", succeed_all(edit tracker), size)
}

fn wide_join(size: Size) {
  names = numbered("part", size)
  join = Task { name: "join", after: names, condition: :at_least(size / 2) }
  var tracker = Tracker(names.map(name => Task { name }) + [join])
  check("attempts", succeed_all(edit tracker), size + 1)
}

fn random_layers(size: Size) {
  var rng = random.new(1), tasks = List<Task>()
  names = numbered("task", size)
  width = size.isqrt() * 4
  conditions: List<Condition> = [:all_succeeded, :all_succeeded, :any_succeeded, :all_ended]
  for at, name in names {
    if at < width {
      tasks.push(Task { name })
    } else {
      after = List.filled_by(3, _ => names[(at / width - 1) * width + rng.below(width)])
      tasks.push(Task {
        name,
        after,
        condition: conditions[rng.below(4)],
        cost: u32(1 + rng.below(100)),
      })
    }
  }

  var tracker = Tracker(tasks)
  _ = drain(edit tracker, (edit _, _) => if rng.below(100) == 0 { :failed } else { :succeeded })
  for name in names {
    if tracker.status(name) == :failed { _ = tracker.retry(name) }
  }

  _ = succeed_all(edit tracker)
  check("successes", tracker.statuses().count((_, status) => status is :succeeded), size)
}

// Each skip could change the chain of every task above the join.
fn skips_below_a_join(size: Size) {
  sources = numbered("source", size / 3)
  var tasks = sources.map(name => Task { name }) + [Task { name: "join", after: sources }]
  for name in numbered("fixture", size / 3) {
    tasks.push(Task { name, cost: 10 })
    tasks.push(Task { name: "test with {name}", after: ["join", name] })
  }

  var tracker = Tracker(tasks)
  check("attempts", fail_those(edit tracker, "fixture"), size / 3 * 2 + 1)
}

// Each addition could make a loop through any of the tests.
fn many_parents(size: Size) {
  scans = numbered("scan", size / 3)
  tests = numbered("test", size / 3).map(name => Task { name, after: ["link"] })
  var tracker =
    Tracker(scans.map(name => Task { name }) + [Task { name: "link", after: scans }] + tests)
  attempts = drain(edit tracker, (edit live, attempt) => {
    if attempt.name.starts_with("scan") {
      child = Task { name: "compile {attempt.name}", after: [attempt.name], before: ["link"] }
      live.add_children(attempt, [child])
    }

    :succeeded
  })

  check("attempts", attempts, size / 3 * 3 + 1)
}

fn nested_children(size: Size) {
  var tracker = Tracker([Task { name: "page 0" }, Task { name: "merge", after: ["page 0"] }])
  var pages = 1
  attempts = drain(edit tracker, (edit live, attempt) => {
    if pages < size {
      live.add_children(attempt, [
        Task { name: "page {pages}", after: [attempt.name], before: ["merge"] },
      ])
      pages += 1
    }

    :succeeded
  })

  check("attempts", attempts, size + 1)
  check("withdrawn", tracker.retry("page 0").withdrawn.size, size - 1)
}
