# readytasks
This Stet package tells a build tool or a data pipeline which task may start next. You give it a graph of
tasks, run those that it releases, and report how each one ended. It releases the task with the longest
remaining chain first, skips those that a failure has ruled out, and works out what a retry has to redo.

## Running a graph
Add the package to your program with `stet add PATH/TO/THIS/FOLDER local/readytasks`. Then put this in
src/main.stet, and start it with `stet run`.

```stet
import local/readytasks { Outcome, Task, Tracker }

fn main() {
  var tracker = Tracker([
    Task { name: "build" },
    Task { name: "test", after: ["build"] },
    Task { name: "deploy", after: ["test"] },
    Task { name: "clean up", after: ["deploy"], condition: :all_ended },
  ])

  while tracker.release() is some(attempt) {
    Console.print("running {attempt.name}")
    outcome: Outcome = if attempt.name == "test" { :failed } else { :succeeded }
    for skip in tracker.finish(attempt, outcome) {
      Console.print("skipping {skip.name}, because of {skip.causes.join(", ")}")
    }
  }

  Console.print("to redo: {tracker.retry("test").reopened.join(", ")}")
}
```
```text
running build
running test
skipping deploy, because of test
running clean up
to redo: test, deploy, clean up
```

Each run of a task is an *attempt*. The tracker does no input or output, so keep it in the loop that hands
out your work. It can do three more things, and demo/main.stet shows the first two with a pair of workers.
- A running task can add *children*, which are tasks that it has only just found out about.
- A *retry* reopens a task and whatever depended on its outcome. It *withdraws* the children of the attempts
  that it undoes, which takes them out of the graph.
- A *pool* limits how much of something, such as memory, the running tasks use. A ready task is *held* until
  its pools have room for it.

## What's proved
These hold for any graph, after any calls. The claims are in readytasks.stet and src/laws.stet.

- **The graph** has just the tasks, edges and pools that you gave it, apart from what retries withdraw and
  the edges that parents take over. A task keeps its condition, cost and needs, no edge counts twice, and
  there's never a loop. `status`, `statuses`, `inputs` and `is_finished` answer truly.
- **A task is released** only when its condition is met, and that stays met until the task is reopened or
  withdrawn. No attempt is released twice, even if its task is withdrawn and added again.
- **The longest chain goes first,** of the ready tasks that aren't held. `release` returns none exactly when
  there's no such task, and no task or pool then changes.
- **The work never stalls.** If nothing is running and some task hasn't ended, `release` gives a task.
- **An outcome is accepted** exactly when its attempt is running, and so only once. It's recorded as given,
  and the only other tasks that end are those that it skips.
- **A task is skipped** exactly when it hasn't been released, and its condition can no longer be met. `finish`,
  `add_children` and `retry` return just the skips that they make, and `skips` returns them all. A skip's causes
  are exactly the failed tasks that lead to it, directly or through other skips, and there's at least one.
- **A retry is accepted** exactly when its task is running, has succeeded or has failed. It undoes just what's
  listed under [Retries](#retries), and reports exactly what it has reopened, withdrawn and canceled. Parents
  stand in for their withdrawn children unless that would make a loop, and it adds no other edge.
- **A pool's free units** are its size less what its running attempts need, and never below zero. No task in
  the graph names an unknown pool, or needs more than a pool's size. Tasks are held just as the three rules
  under [Pools](#pools) say, so one that needs no pool never is.
- **`pools` and `held_by` answer truly.** `pools` keeps the order that you gave. `held_by` names at least one
  pool for a held task, and asking it changes no task, pool or later release.
- **A new size is accepted** exactly when the pool exists, and the size covers both the units in use and each
  task's need. It changes no task and no other pool, and running attempts keep their units. No other call
  changes a size.
- **A refusal's reason is true,** so a faultless graph is never refused, and nor are a running attempt's
  faultless children. A refused call changes nothing.
- **`release` can't panic,** unless a count of calls or a chain's length overflows 64 bits.

The proofs assume the claims of Stet's own libraries, and that memory doesn't run out. That a `:cycle`
refusal names a real loop is checked on every call that reports one, and a false one would panic.

## What's only tested
- Calls end, and are as quick as [Speed](#speed) says. Those other than `release` don't panic.
- A task's first attempt has the number 1.
- Of two tasks with equal chains, the one whose name was first added goes first. Apart from a loop, lists of
  tasks come in that order, with no repeats. `held_by` lists its pools in the order given.
- A new size that has several faults is refused for the first of them.
- When a retry's new edges would make a loop together, the later one is left out.
- Skips with the same causes share their list.

The tests in tests/ give examples by subject, and compare every call with a slow, plain model on random runs
that start with up to 200 tasks. The scripts in test/ check speed and the order of release on graphs of up to
100,000. `stet prove` runs the proofs, and `stet test --scripts` runs all of those tests.

## Calls
| Call | What it does |
|-|-|
| `Tracker(tasks)`, `Tracker(tasks, pool_sizes)` | Starts tracking a graph. |
| `release()` | Hands out the next attempt, or returns none if no task is ready, or all that are ready are held. |
| `finish(attempt, outcome)` | Records `:succeeded` or `:failed`, and returns the new skips. |
| `add_children(attempt, tasks)` | Adds tasks for a running attempt, and returns the new skips. |
| `retry(name)` | Reopens a failed, succeeded or running task, and whatever depended on its outcome. |
| `resize_pool(name, size)` | Gives a pool a new size, which later calls go by. |
| `inputs(attempt)` | Lists the predecessors whose outcomes a running attempt may use. |
| `status(name)`, `statuses()` | Say whether tasks are waiting, ready, running, succeeded, failed or skipped. |
| `causes(name)`, `skips()` | Name the original failures behind one skip, or behind each. |
| `is_finished()` | Says whether every task has ended. |
| `pools()` | Lists each pool's size, its free units, and the running attempts that hold the rest. |
| `held_by(name)` | Lists the pools that hold a task, or returns none if there's no such task. |

A call that can't be carried out fails with a `Refusal`, such as `:cycle(names)`, and changes nothing.

A skip's `causes` is a `Frozen<List<Text>>`, since the skips from one call share a list if they have the same
causes. You can read it as any other list, but write `skip.causes.value` to compare it or pass it as one.

## Conditions
| `condition` | The task is ready once | It's skipped once |
|-|-|-|
| `:all_succeeded` (the default) | every predecessor has succeeded | one has failed or been skipped |
| `:any_succeeded` | one has succeeded | all have failed or been skipped |
| `:at_least(n)` | n have succeeded | fewer than n still could |
| `:all_ended` | all have succeeded, failed or been skipped | never |

A task's remaining chain is the task itself, and the longest path after it through tasks that are still
waiting. Its length is the sum of their costs, and a `cost` is 1 unless you give it.

## Children
A child is an ordinary task. It waits for its parent only if it lists it in `after`, and it holds up the tasks
that it lists in `before`, as in `Task { name: "compile a.c", after: ["scan"], before: ["link"] }`. Have
"link" wait for "scan" too, or it may start before the children are first added.

## Retries
A retry undoes the task that you name, then each of these in turn, and nothing else:
- It withdraws the children of an undone task, which counts as undoing them. The new attempt adds its own.
- It reopens a task whose attempt had an undone task as an input.
- It reopens a skipped task whose condition could be met if the undone tasks succeeded. The task is skipped
  again if it can't do without the withdrawn ones.
- It reopens a parent whose child listed a withdrawn task in `after` or `before`.

**Stop the attempts in its `canceled` list before you release more,** since their tasks can be released again
at once. If one reports late, `finish` refuses it with `:not_running`, which is safe to catch and ignore.

### Parents stand in for their withdrawn children
If "compile a.c" held up "link", then retrying "scan" makes "link" wait for "scan", and so for any new children
that name it. If the parent is withdrawn too, the nearest task above it that stays takes its place. The new
edge is an ordinary one, so "scan" is now an input of "link", and its failure skips "link". The edge stays
until one of the two is withdrawn. There are four limits:
- Only an `:all_succeeded` or `:all_ended` task gains the edge. An `:any_succeeded` or `:at_least` task is
  judged without the children at once, and may be skipped. The new attempt's children are then refused with
  `:too_late_for`, until you retry the skip's causes too.
- An edge that would make a loop is left out, and the retry still succeeds. So if "scan" comes after "link",
  directly or not, "link" can start first. The edges are tried in the order in which the tasks that would wait
  were first added.
- The wait is for the parent alone. If a grandchild of "scan" held up "link", then "link" can start as soon as
  "scan" ends. To prevent that, have the child in between list "link" in `before` too.
- Only a task that stays gains the edge. If "link" is withdrawn and added again, it has only the edges that
  it's given afresh, so list "scan" in its `after` each time that you add it.

**To offer alternatives safely,** put a task in between that waits for the parent:

```stet
Task { name: "mirror" },
Task { name: "search" },
Task { name: "pick", after: ["search"], condition: :all_ended },
Task { name: "unpack", after: ["mirror", "pick"], condition: :any_succeeded },
```

"search" adds each mirror that it finds with `before: ["pick"]`, and doesn't name "unpack". Have "pick"
succeed only if one of those did. Retrying "search" then makes "pick" wait again, so "unpack" isn't
skipped while there may be more to try.

## Pools
A pool is a number of units, such as connections or gigabytes, that running tasks share.

```stet
import local/readytasks { Need, Task, Tracker }

fn main() {
  tasks = [
    Task { name: "load", cost: 9, needs: [Need { pool: "db" }, Need { pool: "memory", units: 2 }] },
    Task { name: "link", cost: 8, needs: [Need { pool: "memory", units: 4 }] },
    Task { name: "lint", needs: [Need { pool: "memory" }] },
    Task { name: "report", needs: [Need { pool: "db" }] },
  ]

  var tracker = Tracker(tasks, Map.of_pairs([("db", 2), ("memory", 4)]))
  while tracker.release() is some(attempt) { Console.print("running {attempt.name}") }
  for pool in tracker.pools() { Console.print("{pool.name} has {pool.free} of {pool.size} free") }
  for task in tasks {
    if tracker.held_by(task.name) is some(pools) and not pools.is_empty() {
      Console.print("{task.name} is held by {pools.join(", ")}")
    }
  }
}
```
```text
running load
running report
db has 0 of 2 free
memory has 2 of 4 free
link is held by memory
lint is held by memory
```

"lint" would fit, but "link" is ahead of it, and has reserved the memory so that small tasks can't
starve it. Each release goes through the ready tasks in order, with no pool reserved at first:
1. A task that needs a reserved pool is held, and reserves nothing.
2. Otherwise, a task that needs more of some pools than is free is held, and reserves just those.
3. Otherwise, that task is released.

These rules don't limit how long a task is held. Small tasks can keep overtaking one that needs two pools, by
filling each pool while it waits for the other.

An attempt takes its units when it's released, and gives them back when it succeeds, fails or is
canceled by a retry. A held task's status is still ready. `held_by` goes through the tasks in the same
way, passing over those that could be released, and gives those of the task's pools that are then
reserved.

A task that names an unknown pool is refused with `:unknown_pool`, even for 0 units, and one that needs
more than a pool's size with `:needs_too_much`. If a task lists a pool twice, it needs the sum.

**Don't have a running task wait for other tasks while it holds units.** A parent keeps its units
while it runs. If it waits for a child that's held until they're free, neither will ever end, and the
tracker can't tell. That can happen even to a child that would fit, if a bigger task has reserved the
pool. Let the parent finish, and put the rest of its work in a task that comes after the children.

### Changing a pool's size
`tracker.resize_pool("db", 2)` gives a pool a new size, which stays until you change it again. It
releases nothing itself, so call `release` for the held tasks that now fit. It's refused with the first
of these that applies:

| Refusal | When | What to do |
|-|-|-|
| `:no_such_pool(pool)` | The tracker wasn't given that pool. | Give every pool at the start, if need be with size 0. |
| `:units_in_use(pool, units)` | Running attempts hold more than the new size. | Bring the pool down as they end, as below. |
| `:needs_too_much(task, pool)` | A task needs more than the new size, and so could never be released. | Keep the size at that need or above. |

**A task that has ended still counts,** since a retry could reopen it. Only a withdrawn one doesn't. So
if a pool will have to go down to 2, give no task a need of more than 2.

**To shrink a busy pool,** call this before each release. It takes away the units that are free, so no
new attempt gets any until the pool is down to the size that you want.

```stet
fn move_toward(edit tracker: Tracker, pool: Str, size: u32) {
  tracker.resize_pool(pool, size) catch :units_in_use(_, units) { tracker.resize_pool(pool, units) }
}
```

## Speed
A graph of 100,000 tasks usually runs in about a second or less, however its tasks are listed. It stays quick
when children are added in a repeated pattern, one at a time or together, and when parents stand in for many of
them. It stays quick when one call skips many tasks, and when a pool's size changes often. Half the tasks can be
held at once, even if their needs all differ in amount, or they lead to a few tasks whose chains keep changing.
With 100 combinations of pools, such a run takes 1 to 2 seconds.

A million tasks usually take 1 to 3 seconds, and about 950 MB. One run of that size takes about 70 seconds,
since 40% of its tasks are skipped, as in the first row below.

### Slow runs
Some calls cost a pass over much of the graph, so a run that keeps making them takes time that grows with the
square of its size. These runs have about 100,000 tasks, and slow/slow_runs.stet times them. A held task counts
as ready here, so a full pool makes them more likely.

| The run | Seconds | Why | A way round it |
|-|-|-|-|
| 33,000 separate failures each skip a task at the end of a long skipped chain | 30 | Each call traces back through the older skips. | |
| One task waits for all the others, and 1% of them fail and are retried | 3 | Each skip and retry has all the ready tasks ranked again. | Retry the running attempt, without reporting its failure. |
| Every hundredth step of one chain fails, and is retried at once | 12 | Each failure skips the rest of the chain. | The same. |
| 50,000 ready tasks each add a child to the chain that they all lead to | 17 | Each addition has part of the chain measured again. | |
| A task streams out a chain of children one at a time, while they run | 4 | The same. | Add them all before releasing any. |
| 50,000 held tasks lead to 40 builds, whose tests stop waiting one by one | 3 | The ranking only keeps up cheaply with 16 such tasks at once. | |
| 50,000 parents' children hold up one task, and every parent is retried | 3 to 4 | Each withdrawal goes through that task's edges. | |
| The tasks need 1,000 different combinations of pools, or 10,000 | 1 to 10, or 10 to 120 | Each `release` and `held_by` looks at every combination that a task has needed, even if no such task is ready. | Use fewer pools. |
| Each two steps of one chain share a lock, which is a pool of size 1 | 11 | The same. | Leave out a lock whose tasks are already in order. |
| 50,000 ready tasks need a pool that has room, and `held_by` is asked about each | 30 | Each call goes through the tasks that share pools with one that it passes over. | Ask once `release` has returned none. |
| Every task needs one pool, and `held_by` is asked about the last after each `finish` | 150 | The same. | The same. |

**Checking for a loop can be slow.** An addition that names tasks that are far apart may search all that's
between them, and does so each time if it's refused for a loop. The same goes for an edge that a parent takes
over. A retry in which 1,000 parents' edges would make long loops takes 1 to 10 seconds.

**Skips with different long lists of causes take a lot of memory.** 50,000 skips that share 50,000 causes take
under 200 MB, but each different list takes about 65 bytes a cause, and two calls never share their lists. If
each of 5,000 steps in a chain has a failure of its own, `skips` takes a second and 800 MB, and 10,000 steps
would take four times that. If you expect such a run, find the skipped tasks by `statuses`, and ask `causes`
about one at a time. `finish`, `add_children` and `retry` always list the causes of their new skips.
