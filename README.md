# readytasks
A Stet package that follows a dependency graph as work finishes, and says what may start next. Your
build tool or pipeline runs the tasks. The tracker releases them, longest remaining chain first,
spreads skips from failures, and works out what a retry has to redo.

Add it to your program with `stet add PATH/TO/THIS/FOLDER local/readytasks`.

```stet
import local/readytasks { Outcome, Task, Tracker }

fn main() {
  var tracker = Tracker([
    Task { name: "build" },
    Task { name: "test", after: ["build"] },
    Task { name: "deploy", after: ["test"] },
    Task { name: "clean up", after: ["deploy"], condition: :all_ended },
  ])

  while tracker.release() is some(attempt) {
    Console.print("running {attempt.name}")
    outcome: Outcome = if attempt.name == "test" { :failed } else { :succeeded }
    for skip in tracker.finish(attempt, outcome) {
      Console.print("skipping {skip.name}, because of {skip.causes.join(", ")}")
    }
  }

  Console.print("to redo: {tracker.retry("test").reopened.join(", ")}")
}
```
```text
running build
running test
skipping deploy, because of test
running clean up
to redo: test, deploy, clean up
```

demo/main.stet is a longer example, with two workers, children and a retry. A Tracker is a plain
value that does no input or output, so keep it in the loop that hands out your work.

## Conditions
| `condition` | The task is ready once | It's skipped once |
|-|-|-|
| `:all_succeeded` (the default) | every predecessor has succeeded | one has failed or been skipped |
| `:any_succeeded` | one has succeeded | all have failed or been skipped |
| `:at_least(n)` | n have succeeded | fewer than n still could |
| `:all_ended` | all have succeeded, failed or been skipped | never |

A chain's length is the sum of its tasks' `cost`, which is 1 unless you give it.

## Calls
| Call | What it does |
|-|-|
| `Tracker(tasks)` | Starts tracking a graph. |
| `release()` | Hands out the next attempt, or returns none if nothing is ready now. |
| `finish(attempt, outcome)` | Records `:succeeded` or `:failed`, and returns the new skips. |
| `add_children(attempt, tasks)` | Adds tasks for a running attempt, and returns the new skips. |
| `retry(name)` | Reopens a failed, succeeded or running task, and whatever depended on its outcome. |
| `inputs(attempt)` | Lists the predecessors whose outcomes a running attempt may use. |
| `status(name)`, `statuses()` | Say whether tasks are waiting, ready, running, succeeded, failed or skipped. |
| `causes(name)`, `skips()` | Name the original failures behind one skip, or behind each. |
| `is_finished()` | Says whether every task has ended. |

A call that can't be carried out fails with a `Refusal`, such as `:cycle(names)`, and changes nothing.

**Children** are ordinary tasks. One waits for its parent only if it lists it in `after`, and holds
up the tasks that it lists in `before`, as in
`Task { name: "compile a.c", after: ["scan"], before: ["link"] }`. Have "link" wait for "scan" too,
or it may start before the children are added.

**A retry** withdraws the children of each attempt that it undoes, so the new attempt adds them
afresh. Stop the attempts in its `canceled` list before you release more, since their tasks can be
released again at once. If one reports late, `finish` refuses it with `:not_running`, which is safe
to catch and ignore.

## What's proved
- A task is released only when its predecessors' outcomes meet its condition. That's checked on every
  call: an unproved queue picks the task, and a proved check would panic at a wrong pick.
- No attempt is released twice, even if its task is withdrawn and added again.
- An outcome is accepted exactly when its attempt is running, and so only once.
- At the moment that a task is skipped, its condition couldn't be met even if all its unfinished
  predecessors succeeded.
- Each skip that `finish`, `add_children`, `retry` or `skips` returns is of a task that's skipped,
  and blames only tasks that have themselves failed.
- A refused `finish`, `add_children` or `retry` changes nothing.

The proofs are about the edges and outcomes that the tracker holds, and about calls that return.
They don't rule out a panic.

## What's only tested
The tests compare every call with a slow, plain model, on random graphs whose tasks overlap. That's
what checks that:
- The tracker holds the graph and the outcomes that it was given, and reports them rightly.
- Every ready task is released, in the right order, and every hopeless one is skipped.
- A skip names all of its causes, and no unrelated failure.
- Loops and other bad additions are refused, and good ones aren't.
- A retry undoes all that depended on the outcome, and nothing else.

## Speed
test/large_graphs.stet runs six awkward shapes of 100,000 tasks, each in about a second or less. With
a million tasks, five take 1 to 3 seconds, and the peak memory is 800 MB. The sixth takes about 100
seconds, since 40% of its tasks are skipped, and each new skip is traced back through the older ones.
