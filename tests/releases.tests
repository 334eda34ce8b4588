// Examples of when tasks are released, and in what order.

import readytasks { Attempt, Condition, Outcome, Retry, Status, Task, Tracker }
import ./helpers { fan_in, first, release_all, run, start }

// ## The order

test "tasks with nothing to wait for are released once, longest chain first" {
  var tracker = Tracker([
    Task { name: "link", after: ["compile"] },
    Task { name: "lint" },
    Task { name: "docs", cost: 2 },
    Task { name: "compile", after: ["fetch"] },
    Task { name: "fetch" },
  ])

  expect tracker.release() == first("fetch")
  expect release_all(edit tracker) == [first("docs"), first("lint")]
}

test "a child that's added again keeps the place in which its name was first added" {
  var tracker = Tracker([Task { name: "scan", cost: 9 }])
  scan = start(edit tracker, "scan")
  tracker.add_children(scan, [Task { name: "a" }, Task { name: "b" }])
  expect tracker.retry("scan").withdrawn == ["a", "b"]
  again = start(edit tracker, "scan")
  expect again.number == 2
  children = [Task { name: "z", cost: 0 }] + ["c", "b", "a"].map(name => Task { name })
  tracker.add_children(again, children)
  for name in ["a", "b", "c", "z"] { expect tracker.release() == Attempt { name, number: 1 } }
  expect tracker.statuses().keys() == ["scan", "a", "b", "z", "c"]
}

test "the largest costs and counts don't overflow" {
  cost = u32.max_value()
  var tracker = Tracker([
    Task { name: "a", cost },
    Task { name: "b", cost },
    Task { name: "c", after: ["b"], cost },
  ])
  expect release_all(edit tracker) == [first("b"), first("a")]
  expect Tracker([Task { name: "a", condition: :at_least(1 << 56) }]) fails :too_few_predecessors(
    "a"
  )
}

test "an empty graph is finished at once" {
  var tracker = Tracker([])
  expect tracker.is_finished() and tracker.release() is none and tracker.status("a") is none
}

// ## Conditions

// The status of "join" after each of these outcomes, for a, b and c.
fn join_statuses(condition: Condition, outcomes: [Outcome]) -> List<Status> {
  var tracker = fan_in(condition), statuses = List<Status>()
  for at, name in ["a", "b", "c"] {
    run(edit tracker, name, outcomes[at])
    statuses.push(tracker.status("join") else panic("fan_in has a join"))
  }

  statuses
}

test join_statuses {
  :all_succeeded, [:succeeded, :succeeded, :succeeded] => [:waiting, :waiting, :ready]
  :all_succeeded, [:succeeded, :failed, :failed]       => [:waiting, :skipped, :skipped]
  :any_succeeded, [:failed, :succeeded, :failed]       => [:waiting, :ready, :ready]
  :any_succeeded, [:failed, :failed, :failed]          => [:waiting, :waiting, :skipped]
  :at_least(2), [:succeeded, :failed, :succeeded]      => [:waiting, :waiting, :ready]
  :at_least(2), [:failed, :failed, :succeeded]         => [:waiting, :skipped, :skipped]
  :all_ended, [:failed, :succeeded, :failed]           => [:waiting, :waiting, :ready]
}

test "a task that waits for no successes starts at once, and has no inputs" {
  var tracker = Tracker([
    Task { name: "warm" },
    Task { name: "serve", after: ["warm"], condition: :at_least(0) },
  ])

  (warm, serve) = (start(edit tracker, "warm"), start(edit tracker, "serve"))
  expect warm.number == 1 and serve.number == 1 and tracker.inputs(serve) == []
  tracker.finish(warm, :succeeded)
  expect tracker.inputs(serve) == []
  expect tracker.retry("warm") == Retry { reopened: ["warm"] }
  expect tracker.status("serve") == :running
}
