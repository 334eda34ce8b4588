# Reviews

## 2027-01-08, at 826fcac
I found one bug, which is a slow run, and no wrong answer or panic.

**What I tried,** through callers that aren't committed:
- README.md's two programs, from another project after `stet add`, and its `move_toward`.
- 20,000 random runs of 400 steps, with nested children, names that come back, retries, pools and new
  sizes. Names included the empty one, "a, b", a newline and both spellings of é. I checked attempt
  numbers, the order of each list, that none has repeats, and that each run ends with every unit free.
- The edges: an empty graph, a task after itself, a loop of 100,000, `:at_least(2^56)`, needs that add up
  past the largest size, sizes of 0 and 4,294,967,295, and stale or made-up attempts.
- Runs of 100,000 tasks, changing one argument at a time. Divide and conquer, imports found by scanning,
  a grid of alternatives, 100,000 pools and 33,000 failures and retries each took under a second.

### Bug: with half the tasks held, a run in which everything succeeds takes two minutes
**Input.** The pool db has size 2. There are 100,001 tasks, in this order:
- "load 0" to "load 49999", each with `needs: [Need { pool: "db" }]` and `before: ["build"]`.
- "build".
- For each i below 25,000, "cache i", and then "test i" with `after: ["cache i", "build"]`,
  `condition: :any_succeeded` and a random cost from 1 to 1,000,000, like a time in milliseconds.

The other costs are 1. Keep up to 8 attempts running, and finish the oldest with `:succeeded` each time.
There are no failures, retries, children, new sizes or calls of `held_by`.

**Right answer.** A few seconds. NOTES.md says so of "a run of 100,000 tasks, with half of them held at
once", and no row of README.md's table of accepted slow runs describes this one.

**What it did.** It took 124 seconds, and 27 with half as many tasks. It takes 0.2 seconds if the loads
need no pool, 0.2 if every cost is 1, and 3.6 if the tests' costs are from 1 to 600.

### For the owner to decide
Each of these follows the written rules, or is a gap that README.md or NOTES.md names. I saw each happen.

1. **After a retry, link can still start with nothing compiled, if a grandchild held it up.** The graph is
   scan (cost 5), libs, and link after libs. Scan adds dir (cost 3) after scan, and dir adds a.c after dir
   and before link. All succeed, and scan is retried. Scan 2 adds dir again and succeeds. Two releases then
   give dir 2 and link 2, and dir's a.c is refused with `:too_late_for`. Link waits for scan, as the rule
   says, but not for the new dir. Is that what NOTES.md's rule 8 means?
2. **One large task that has ended keeps its pool large.** Db has size 8, dump (db 4) has succeeded, and 20
   tasks need db 1. `move_toward`, asked for a size of 2, is refused for dump. The size stays 8,
   and 8 tasks are released. This is NOTES.md's second open question.
3. **Going from 8 connections to 2 is refused while 8 are in use,** which is the ticket's own example, and
   NOTES.md's first open question. `move_toward` gets there, but is slow for a large pool. With 100,000
   tasks and 300 changes, a run takes 1.4 seconds between 8 and 2, 10 between 64 and 8, and 31 between 200
   and 20. The ticket asks for a few.
4. **Small tasks can starve one that needs two pools.** Db and gpu have size 2. Big (cost 1,000, db 2, gpu 2)
   comes after a task that needs neither. 1,000 tasks need db 1 and 1,000 need gpu 1, listed by turns.
   Release all that fit, and finish the oldest each time. Big is released last of all, since each pool is
   refilled while it waits for the other.
5. **Streaming out work that has to run in order is slow.** A running task adds 100,000 children one at a
   time, each after the one before, and one child runs for every two that are added. That takes 36 seconds,
   or 0.2 if they're all added first. Only one task is ever ready, so it isn't the table's third row.
6. **A retry can skip a task that has alternatives.** Unpack is `:any_succeeded` after mirror, which has
   failed, and search's child m2. Retrying search skips unpack, and m2 is then refused with `:too_late_for`.
   README.md warns of this, and shows a way round it.
7. **A smaller size can leave a parent waiting for ever.** Db has size 2, and a running parent and its child
   each need 1. Setting db to 1 is accepted, and the child is held until the parent ends. README.md warns
   against a parent that waits while it holds units.

## 2027-01-08, at 314b8cd
I found three bugs, which are all slow runs, and no wrong answer or panic. The first review's bug and its
seven questions still stand, and aren't repeated here.

**What I tried,** through callers that aren't committed, where the first review hadn't looked:
- Adding the same children in one call or several, and listing the same graph in another order.
- Failures among tasks with different costs, skips with thousands of causes, and their peak memory.
- Children that name another parent's child, a child that two parents share, a parent that fails partway
  through its children, and a smaller size between a parent's attempts.
- The gaps that README.md names without a time: many causes, and the pools of tasks that aren't ready.
- test/large_graphs.stet from before `resize_pool` was added. Its speed is the same.

Each run below has about 100,000 tasks. Costs are 1 unless given. Unless it says otherwise, it keeps up to
8 attempts running, and finishes the oldest with `:succeeded` each time. Each bug's time grows about
fourfold when the tasks are doubled, and no row of README.md's table of accepted slow runs describes it.

### Bug 1: adding one child before link and one after it, in the same call, takes minutes
**Input.** The tasks are "scan 0" to "scan 33332", and "link" after them all. Before scan i finishes, it
makes one call of `add_children`, with these two:

```stet
Task { name: "compile {i}", after: ["scan {i}"], before: ["link"] },
Task { name: "test {i}", after: ["link"] },
```

There are no failures, retries or pools.

**Right answer.** About a second. README.md says that an addition that names tasks that are close together
stays quick, and the two that this one names have an edge between them.

**What it did.** It took 94 seconds, and 146 on a busy machine, nearly all in `add_children`. It takes 0.4
if each child has a call of its own.

### Bug 2: adding children one at a time is a hundred times slower in some ordinary graphs
**Input A.** There are two groups of tasks, listed in this order:
- "scan 0" to "scan 24999" (cost 9), "link" after them all, and "test 0" to "test 24999", each after link.
- "gen 0" to "gen 24999", and "headers" after them all.

Before scan i finishes, it adds "compile i", with `after: ["scan i", "headers"]` and `before: ["link"]`.

**Input B.** The tasks are "scan", "merge" after it, and "report 0" to "report 33332", each after merge.
Scan is released. For each i below 33,333, it adds "import i" after "import i-1" (the first is after scan),
and then, in another call, "index i" after "import i" and before merge. Then scan succeeds, and the rest
are run. Nothing is released during the additions, so this isn't the first review's fifth question.

**Right answer.** About a second, as for bug 1. README.md only excuses tasks that are far apart. In A, no
path from headers to link is longer than two edges. In B, merge is three edges from the import at most,
ignoring their direction, and there's no path between them before the addition.

**What it did.** A took 24 seconds. It takes 0.4 if the two groups are listed the other way round, which is
the same graph. B took 16 seconds, and takes 0.1 if each import and its index are added in one call.

### Bug 3: failures among tests with different costs are slow, with no pool or retry
**Input.** The tasks are "source 0" to "source 33332", and "hub" after them all. Then, for each i below
33,333, there's "fixture i" (cost 10), and "test i" after hub and that fixture, with a random cost from 1 to
1,000,000. Every fixture fails. That's `skips_below_hub` in test/large_graphs.stet, but for the tests' costs.

**Right answer.** A few seconds. Each failure skips one task, which has one cause and no older skip before it.

**What it did.** It took 18 seconds, where the script's own run takes 0.2. With fixtures that cost 1,000,000,
it took 70 on a busy machine. It resembles the first review's bug, so try both on any cure.

### For the owner to decide
Each of these follows the written rules, or is a gap that README.md names. I saw each happen. The times in
3 to 6 are from a busy machine, which could double them.

1. **One `finish` can take gigabytes.** Merge is `:at_least(18001)` of 20,000 shards, and 50,000 reports come
   after it. A tenth of the shards fail, and the last of those skips merge and the reports. Each skip has its
   own copy of 2,000 names, so the run takes 8 seconds and 4.7 GB, even though the caller ignores the
   result. `skips()` takes 5.1 GB when 10,000 compiles have failed before link and its 10,000 tests. The
   memory grows as skips times causes, so I didn't try 50,000 of each. README.md's only figure for memory
   is 950 MB, for a million tasks. Should skips share their causes, or should README.md warn of this?
2. **After a retry, a link that's added again can start ahead of the parent that held it up.** Plan (cost 9)
   and scan have no edges. Plan adds link after plan, and scan adds a.c before link. All succeed. Retrying
   plan withdraws link and a.c, and reopens scan. Plan 2 adds link again and succeeds. Two releases then give
   scan 2 and link 2, and a.c is refused with `:too_late_for`. README.md only protects a task "that stays",
   but NOTES.md's rule 8 has no such exception.
3. **A 65th cause makes one call 200 times slower.** A chain of 50,000 is skipped, because the tasks before it
   have failed. 50,000 fallbacks are each `:any_succeeded` after its end and "cache", which then fails. That
   takes 0.6 seconds with 64 failures before the chain, and 125 with 65. This is README.md's last sentence.
4. **Asking `held_by` about one task at the wrong moment stalls the run.** Every task needs 1 of db's 8 units.
   A progress display asks about the last task after each `finish`. I stopped that run at 500 seconds. It
   takes 0.4 if the display asks after `release` has returned none. README.md gives that advice, but only
   for asking about many tasks.
5. **Flaky steps in a long chain are slow.** In one chain, every hundredth step fails once and is retried at
   once. That takes 34 seconds, since each failure skips the rest. It takes 0.2 if the caller retries the
   running attempt without reporting its failure, which README.md doesn't suggest.
6. **A lock for each file is slow, even when only one task is ready.** In one chain, each two steps share a
   pool of size 1. That takes 28 seconds. The table's fifth row gives the reason, but speaks of ready tasks.
