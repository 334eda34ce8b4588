# Reviews

## 2027-01-08, at 826fcac
I found one bug, which is a slow run, and no wrong answer or panic.

**What I tried,** through callers that aren't committed:
- README.md's two programs, from another project after `stet add`, and its `move_toward`.
- 20,000 random runs of 400 steps, with nested children, names that come back, retries, pools and new
  sizes. Names included the empty one, "a, b", a newline and both spellings of é. I checked attempt
  numbers, the order of each list, that none has repeats, and that each run ends with every unit free.
- The edges: an empty graph, a task after itself, a loop of 100,000, `:at_least(2^56)`, needs that add up
  past the largest size, sizes of 0 and 4,294,967,295, and stale or made-up attempts.
- Runs of 100,000 tasks, changing one argument at a time. Divide and conquer, imports found by scanning,
  a grid of alternatives, 100,000 pools and 33,000 failures and retries each took under a second.

### Bug: with half the tasks held, a run in which everything succeeds takes two minutes
**Input.** The pool db has size 2. There are 100,001 tasks, in this order:
- "load 0" to "load 49999", each with `needs: [Need { pool: "db" }]` and `before: ["build"]`.
- "build".
- For each i below 25,000, "cache i", and then "test i" with `after: ["cache i", "build"]`,
  `condition: :any_succeeded` and a random cost from 1 to 1,000,000, like a time in milliseconds.

The other costs are 1. Keep up to 8 attempts running, and finish the oldest with `:succeeded` each time.
There are no failures, retries, children, new sizes or calls of `held_by`.

**Right answer.** A few seconds. NOTES.md says so of "a run of 100,000 tasks, with half of them held at
once", and no row of README.md's table of accepted slow runs describes this one.

**What it did.** It took 124 seconds, and 27 with half as many tasks. It takes 0.2 seconds if the loads
need no pool, 0.2 if every cost is 1, and 3.6 if the tests' costs are from 1 to 600.

### For the owner to decide
Each of these follows the written rules, or is a gap that README.md or NOTES.md names. I saw each happen.

1. **After a retry, link can still start with nothing compiled, if a grandchild held it up.** The graph is
   scan (cost 5), libs, and link after libs. Scan adds dir (cost 3) after scan, and dir adds a.c after dir
   and before link. All succeed, and scan is retried. Scan 2 adds dir again and succeeds. Two releases then
   give dir 2 and link 2, and dir's a.c is refused with `:too_late_for`. Link waits for scan, as the rule
   says, but not for the new dir. Is that what NOTES.md's rule 8 means?
2. **One large task that has ended keeps its pool large.** Db has size 8, dump (db 4) has succeeded, and 20
   tasks need db 1. `move_toward`, asked for a size of 2, is refused for dump. The size stays 8,
   and 8 tasks are released. This is NOTES.md's second open question.
3. **Going from 8 connections to 2 is refused while 8 are in use,** which is the ticket's own example, and
   NOTES.md's first open question. `move_toward` gets there, but is slow for a large pool. With 100,000
   tasks and 300 changes, a run takes 1.4 seconds between 8 and 2, 10 between 64 and 8, and 31 between 200
   and 20. The ticket asks for a few.
4. **Small tasks can starve one that needs two pools.** Db and gpu have size 2. Big (cost 1,000, db 2, gpu 2)
   comes after a task that needs neither. 1,000 tasks need db 1 and 1,000 need gpu 1, listed by turns.
   Release all that fit, and finish the oldest each time. Big is released last of all, since each pool is
   refilled while it waits for the other.
5. **Streaming out work that has to run in order is slow.** A running task adds 100,000 children one at a
   time, each after the one before, and one child runs for every two that are added. That takes 36 seconds,
   or 0.2 if they're all added first. Only one task is ever ready, so it isn't the table's third row.
6. **A retry can skip a task that has alternatives.** Unpack is `:any_succeeded` after mirror, which has
   failed, and search's child m2. Retrying search skips unpack, and m2 is then refused with `:too_late_for`.
   README.md warns of this, and shows a way round it.
7. **A smaller size can leave a parent waiting for ever.** Db has size 2, and a running parent and its child
   each need 1. Setting db to 1 is accepted, and the child is held until the parent ends. README.md warns
   against a parent that waits while it holds units.
