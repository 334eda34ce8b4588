# readytasks
A Stet package that follows a dependency graph as work finishes, and says what may start next. Your
build tool or pipeline runs the tasks. The tracker releases them, longest remaining chain first, once
there's room for them. It spreads skips from failures, and works out what a retry has to redo.

Add it to your program with `stet add PATH/TO/THIS/FOLDER local/readytasks`.

```stet
import local/readytasks { Outcome, Task, Tracker }

fn main() {
  var tracker = Tracker([
    Task { name: "build" },
    Task { name: "test", after: ["build"] },
    Task { name: "deploy", after: ["test"] },
    Task { name: "clean up", after: ["deploy"], condition: :all_ended },
  ])

  while tracker.release() is some(attempt) {
    Console.print("running {attempt.name}")
    outcome: Outcome = if attempt.name == "test" { :failed } else { :succeeded }
    for skip in tracker.finish(attempt, outcome) {
      Console.print("skipping {skip.name}, because of {skip.causes.join(", ")}")
    }
  }

  Console.print("to redo: {tracker.retry("test").reopened.join(", ")}")
}
```
```text
running build
running test
skipping deploy, because of test
running clean up
to redo: test, deploy, clean up
```

demo/main.stet is a longer example, with two workers, children and a retry. A Tracker is a plain
value that does no input or output, so keep it in the loop that hands out your work.

## Conditions
| `condition` | The task is ready once | It's skipped once |
|-|-|-|
| `:all_succeeded` (the default) | every predecessor has succeeded | one has failed or been skipped |
| `:any_succeeded` | one has succeeded | all have failed or been skipped |
| `:at_least(n)` | n have succeeded | fewer than n still could |
| `:all_ended` | all have succeeded, failed or been skipped | never |

A chain's length is the sum of its tasks' `cost`, which is 1 unless you give it.

## Calls
| Call | What it does |
|-|-|
| `Tracker(tasks)`, `Tracker(tasks, pool_sizes)` | Starts tracking a graph. |
| `release()` | Hands out the next attempt, or returns none if no task is ready, or all that are ready are held. |
| `finish(attempt, outcome)` | Records `:succeeded` or `:failed`, and returns the new skips. |
| `add_children(attempt, tasks)` | Adds tasks for a running attempt, and returns the new skips. |
| `retry(name)` | Reopens a failed, succeeded or running task, and whatever depended on its outcome. |
| `resize_pool(name, size)` | Gives a pool a new size, which later calls go by. |
| `inputs(attempt)` | Lists the predecessors whose outcomes a running attempt may use. |
| `status(name)`, `statuses()` | Say whether tasks are waiting, ready, running, succeeded, failed or skipped. |
| `causes(name)`, `skips()` | Name the original failures behind one skip, or behind each. |
| `is_finished()` | Says whether every task has ended. |
| `pools()` | Lists each pool's size, its free units, and the running attempts that hold the rest. |
| `held_by(name)` | Lists the pools that hold a task, or returns none if there's no such task. |

A call that can't be carried out fails with a `Refusal`, such as `:cycle(names)`, and changes nothing.

**A skip's `causes`** is a `Frozen<List<Text>>`, since the skips from one call share a list if they have
the same causes. You can loop over it, index it and call a list's methods on it. To compare it with a list,
or to pass it as one, write `skip.causes.value`.

**Children** are ordinary tasks. One waits for its parent only if it lists it in `after`, and holds
up the tasks that it lists in `before`, as in
`Task { name: "compile a.c", after: ["scan"], before: ["link"] }`. Have "link" wait for "scan" too,
or it may start before the children are first added.

**A retry** withdraws the children of each attempt that it undoes, so the new attempt adds them
afresh. Stop the attempts in its `canceled` list before you release more, since their tasks can be
released again at once. If one reports late, `finish` refuses it with `:not_running`, which is safe
to catch and ignore.

**A parent stands in for its withdrawn children.** If "compile a.c" held up "link", retrying "scan"
makes "link" wait for "scan", and so for the children that its new attempt adds. If the parent is
withdrawn too, the nearest task above it that stays takes its place. The new edge is an ordinary one:
"scan" is now an input of "link", and its failure skips "link". It stays until one of the two is
withdrawn. There are four limits:
- Only an `:all_succeeded` or `:all_ended` task gains the edge, since a parent's success is no
  substitute for a child's. An `:any_succeeded` or `:at_least` task is judged without the children at
  once. It may be skipped, and the new attempt's children are then refused with `:too_late_for`, until
  you retry the skip's causes too.
- An edge that would make a loop is left out, and the retry still succeeds. If "scan" comes after
  "link", directly or not, "link" can start first. The edges are tried in the order in which the tasks
  that would wait were first added.
- Nothing holds "link" until a child first names it, unless you list "scan" in its `after`.
- Only a task that stays gains the edge. If "link" is itself a child, and is withdrawn and added again, it
  has only the edges that it's given afresh. So list "scan" in its `after` each time that you add it.

**To offer alternatives safely,** put a task in between that waits for the parent:

```stet
Task { name: "mirror" },
Task { name: "search" },
Task { name: "pick", after: ["search"], condition: :all_ended },
Task { name: "unpack", after: ["mirror", "pick"], condition: :any_succeeded },
```

"search" adds each mirror that it finds with `before: ["pick"]`, and doesn't name "unpack". Have "pick"
succeed only if one of those did. Retrying "search" then makes "pick" wait again, so "unpack" isn't
skipped while there may be more to try.

## Pools
A pool is a number of units, such as connections or gigabytes, that running tasks share. A ready task is
*held* until there's room for it.

```stet
import local/readytasks { Need, Task, Tracker }

fn main() {
  tasks = [
    Task { name: "load", cost: 9, needs: [Need { pool: "db" }, Need { pool: "memory", units: 2 }] },
    Task { name: "link", cost: 8, needs: [Need { pool: "memory", units: 4 }] },
    Task { name: "lint", needs: [Need { pool: "memory" }] },
    Task { name: "report", needs: [Need { pool: "db" }] },
  ]

  var tracker = Tracker(tasks, Map.of_pairs([("db", 2), ("memory", 4)]))
  while tracker.release() is some(attempt) { Console.print("running {attempt.name}") }
  for pool in tracker.pools() { Console.print("{pool.name} has {pool.free} of {pool.size} free") }
  for task in tasks {
    if tracker.held_by(task.name) is some(pools) and not pools.is_empty() {
      Console.print("{task.name} is held by {pools.join(", ")}")
    }
  }
}
```
```text
running load
running report
db has 0 of 2 free
memory has 2 of 4 free
link is held by memory
lint is held by memory
```

"lint" would fit, but "link" is ahead of it, and has reserved the memory so that small tasks can't
starve it. Each release goes through the ready tasks in order, with no pool reserved at first:
1. A task that needs a reserved pool is held, and reserves nothing.
2. Otherwise, a task that needs more of some pools than is free is held, and reserves just those.
3. Otherwise, that task is released.

An attempt takes its units when it's released, and gives them back when it succeeds, fails or is
canceled by a retry. A held task's status is still ready. `held_by` goes through the tasks in the same
way, passing over those that could be released, and gives those of the task's pools that are then
reserved.

A task that names an unknown pool is refused with `:unknown_pool`, even for 0 units, and one that needs
more than a pool's size with `:needs_too_much`. If a task lists a pool twice, it needs the sum.

**Don't have a running task wait for other tasks while it holds units.** A parent keeps its units
while it runs. If it waits for a child that's held until they're free, neither will ever end, and the
tracker can't tell. That can happen even to a child that would fit, if a bigger task has reserved the
pool. Let the parent finish, and put the rest of its work in a task that comes after the children.

### Changing a pool's size
`tracker.resize_pool("db", 2)` gives a pool a new size, which stays until you change it again. It
releases nothing itself, so call `release` for the held tasks that now fit. It's refused with the first
of these that applies:

| Refusal | When | What to do |
|-|-|-|
| `:no_such_pool(pool)` | The tracker wasn't given that pool. | Give every pool at the start, if need be with size 0. |
| `:units_in_use(pool, units)` | Running attempts hold more than the new size. | Bring the pool down as they end, as below. |
| `:needs_too_much(task, pool)` | A task needs more than the new size, and so could never be released. | Keep the size at that need or above. |

**A task that has ended still counts,** since a retry could reopen it. Only a withdrawn one doesn't. So
if a pool will have to go down to 2, give no task a need of more than 2.

**To shrink a busy pool,** call this before each release. It takes away the units that are free, so no
new attempt gets any until the pool is down to the size that you want.

```stet
fn move_toward(edit tracker: Tracker, pool: Str, size: u32) {
  tracker.resize_pool(pool, size) catch :units_in_use(_, units) { tracker.resize_pool(pool, units) }
}
```

## What's proved
These hold for any graph, after any calls. The claims are in readytasks.stet and src/laws.stet, and
src/rules.stet, src/holds.stet and src/pools.stet define their terms.

**The graph**
- The tracker has just the pools and tasks that you gave it. A task keeps its condition, cost and needs
  until a retry withdraws it, and an edge stays until one of its two tasks is withdrawn.
- No edge counts twice. The only edges that you didn't give are those that parents take over in a retry.
- An outcome is accepted exactly when its attempt is running, and so only once. It's recorded as
  given, and the only other tasks that end are those that it skips.
- `status`, `statuses`, `inputs` and `is_finished` answer truly.
- The graph never has a loop, even after a retry. `Tracker` and `add_children` refuse tasks that would
  make one.

**Refusals**
- A refusal's reason is true. So a graph with no fault is never refused, and nor are faultless children
  of a running attempt.
- A refused `finish`, `add_children`, `retry` or `resize_pool` changes nothing.

**Releases**
- A task is released only when its predecessors' outcomes meet its condition. They go on meeting it
  until the task is reopened or withdrawn.
- No attempt is released twice, even if its task is withdrawn and added again.
- Of the ready tasks that aren't held, `release` gives one with the longest remaining chain. A chain
  counts the task itself, and after it only tasks that are still waiting.
- `release` returns none exactly when every ready task is held, and no task or pool then changes. A task
  that needs no pool is never held.
- If nothing is running and some task hasn't ended, `release` gives a task.
- `release` can't panic, unless a count of calls or a chain's length overflows 64 bits.

**Pools**
- A pool's free units are its size less what its running attempts need, and never below zero.
- `pools` lists the pools in the order given, each with its true size, free units and holders.
- Tasks are held just as the three rules under "Pools" say. That doesn't limit how long one is held:
  small tasks can keep overtaking a task that needs two pools, by filling each pool while it waits for
  the other.
- `held_by` names exactly the pools that hold a task, and at least one if it's held. Asking changes no
  task, no pool and no later release.
- No task is accepted that names an unknown pool, and no task in the graph ever needs more than a pool's
  size.
- `resize_pool` is accepted exactly when the pool exists, and the size covers both the units in use and
  each task's need. The pool then has that size and its old place, and the other pools are as they were.
  No other call changes a size.
- Changing a size changes no task, and every running attempt keeps its units.

**Skips**
- A task that hasn't been released is skipped exactly when its condition couldn't be met even if all
  its unfinished predecessors succeeded.
- `finish`, `add_children` and `retry` return all the skips that they make, and no others. `skips`
  returns all that there are.
- Those calls and `causes` name exactly the failed tasks that lead to a skip, directly or through
  other skipped tasks. There's always at least one.

**Retries**
- A retry is accepted exactly when its task is running, has succeeded or has failed.
- It undoes that task, then each of these in turn, and nothing else:
  - The children of an undone task. They're withdrawn, which counts as undone too.
  - An attempt that had an undone task as an input.
  - A skip whose condition could be met if the undone tasks succeeded. The task is skipped again if it
    can't do without the withdrawn ones.
  - A parent whose child listed a withdrawn task in `after` or `before`.
- If a withdrawn child held up an `:all_succeeded` or `:all_ended` task that stays, that task now waits
  for the child's nearest ancestor that stays to end again, unless that would make a loop. A retry adds
  no other edge.
- That wait is for the ancestor alone. If a grandchild of "scan" held up "link", then "link" can start as
  soon as "scan" ends, before the grandchild is added again. To prevent that, have the child in between
  list "link" in `before` too.
- A retry's result lists exactly what it has reopened, withdrawn and canceled.

Apart from `release`, the proofs don't rule out a panic. They don't show that any call ends, or how
long it takes. They assume the claims of Stet's own libraries, and that memory doesn't run out. That a
`:cycle` names a real loop is checked on every call that reports one, and a false one would panic.

## What's only tested
- A task's first attempt has the number 1.
- Of two equal chains, the task whose name was first added goes first. Lists come in that order, with
  no repeats.
- `held_by` lists its pools in the order given.
- Where a new size has several faults, which one its refusal names.
- Where a retry's new edges would make a loop together, which of them is left out.
- Skips with the same causes share their list.
- Calls end, and the other calls don't panic.

The tests compare every call with a slow, plain model, on random runs in which tasks overlap. Their
graphs start with 1 to 200 tasks, with costs up to the largest. Those with pools start with up to 5
pools and 142 tasks, and some keep changing the pools' sizes. test/release_order.stet runs 100,000 tasks
with failures, children and retries, and every 2,500 attempts it checks the order of all that's ready.

## Speed
test/large_graphs.stet runs six awkward shapes of 100,000 tasks, each in about a second or less. With
a million tasks, five take 1 to 3 seconds, and the peak memory is about 950 MB. The sixth takes about
70 seconds, since 40% of its tasks are skipped, as in the table's first row.

test/large_pools.stet runs 100,000 tasks with half of them held at once, and asks what holds each. Their
needs all differ in amount. That takes under half a second with one pool, and 1 to 2 seconds over 100
combinations of pools. It also makes 500 smaller sizes in a run, which takes under a second in all, even
if each task needs 20 pools.

Five more scripts check that these stay quick, on drawn graphs. Each of their runs of up to 100,000 tasks
takes under a second.

| Script in test/ | What stays quick |
|-|-|
| growth.stet | An addition that names tasks that are close together, a call that skips many tasks with few causes each, and a retry in which parents stand in for many children. |
| growing_graphs.stet | Adding children in a repeated pattern, however the tasks are listed, and however the children are split among calls. |
| changing_chains.stet | A run in which many ready or held tasks lead to a few whose chains keep changing. |
| shrinking_pools.stet | Any new size, accepted or refused, and so bringing a busy pool down. |
| shared_causes.stet | A call that returns many skips with the same causes. 50,000 skips with 50,000 causes take under 200 MB. |

**Skips with different long lists of causes each have their own,** which takes about 65 bytes a cause if
names are short. If each of 5,000 steps in a chain has a failure of its own, `skips` returns 12.5 million
causes, in a second and 800 MB. With 10,000 steps it would take four times that. Nor do two calls share
their lists. If you expect such a run, find the failed and skipped tasks by `statuses`, and ask `causes`
about one skip at a time. `finish`, `add_children` and `retry` always list the causes of their new skips.

A call can still cost a pass over much of the graph, so a run that keeps making such calls takes time
that grows with the square of its size. These have about 100,000 tasks, and slow/slow_runs.stet times them.

| The run | Seconds | Why | A way round it |
|-|-|-|-|
| 33,000 separate failures each skip a task at the end of a long skipped chain | 30 | Each call traces back through the older skips. | |
| One task needs all the others, and 1% of them fail and are retried | 3 | Each skip and retry has all the ready tasks ranked again. | Retry the running attempt, without reporting its failure. |
| Every hundredth step of one chain fails, and is retried at once | 12 | Each failure skips the rest of the chain. | The same. |
| 50,000 ready tasks each add a child to the chain that they all lead to | 17 | Each addition has part of the chain measured again. | |
| A task streams out a chain of children one at a time, while they run | 4 | The same. | Add them all before releasing any. |
| 50,000 held tasks lead to 40 builds, whose tests stop waiting one by one | 3 | The ranking only keeps up cheaply with 16 such tasks at once. | |
| 50,000 parents' children hold up one task, and every parent is retried | 3 to 4 | Each withdrawal goes through that task's edges. | |
| The tasks need 1,000 different combinations of pools, or 10,000 | 1 to 10, or 10 to 120 | Each `release` and `held_by` looks at every combination that a task has needed, even if no such task is ready. | Use fewer pools. |
| Each two steps of one chain share a lock, which is a pool of size 1 | 11 | The same. | Leave out a lock whose tasks are already in order. |
| 50,000 ready tasks need a pool that has room, and `held_by` is asked about each | 30 | Each call goes through the tasks that share pools with one that it passes over. | Ask once `release` has returned none. |
| Every task needs one pool, and `held_by` is asked about the last after each `finish` | 150 | The same. | The same. |

Held tasks count as ready here, so a full pool can make these more likely.

An addition that names tasks that are far apart may search all that's between them for a loop, and does
each time if it's refused for one. The same goes for an edge that a parent takes over. If those edges would
make long loops, a retry searches once for each parent, which takes 1 to 10 seconds for 1,000 parents.
