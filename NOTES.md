# Notes

## Open questions about the spec
None.

## Rules that must always hold
1. No task is handed out twice for one attempt, and a late result from an old attempt never counts.
2. No task starts before its condition is met, and that stays met until the task is undone.
3. A task is skipped only while its condition can't be met. Each skip is reported, and names the tasks
   that really failed, at least one, and not the skipped ones in between.
4. The graph never has a loop. An addition that would create one is refused, and a retry creates none.
5. A call that's refused changes nothing.
6. After a retry, nothing stands that depended on the old outcome, and no other work is lost.
7. Of the ready tasks that aren't held, the one with the longest remaining chain goes first, however large
   the graph is.
8. The work never stalls, even with pools or after a retry. If nothing is running and some task hasn't
   ended, `release` gives a task.
9. A task that stays through a retry, and waits for all its predecessors, never starts ahead of the parent
   whose withdrawn children held it up, unless waiting would make a loop.
10. A pool's free units are always its size less what its running attempts need, and never below zero.
11. Changing a size never releases, cancels, skips or reopens a task, and a running attempt keeps its units.

## Other rules
These are the ones that neither SPEC.md nor README.md gives.

**Additions**
- A task that waits for more successes than it has predecessors is refused, since its skip would have no
  failure to name. That includes `:any_succeeded` with none. `:at_least(0)` is met at once.
- A child can come before a task that has been released or skipped only if that decision would still be
  right with the child unfinished. Otherwise the whole addition is refused.
- A loop is refused even if it runs through tasks that have ended. Its tasks are listed in the loop's order.
- Children stay, and can run, if their parent fails.
- A child has only its own needs, and none of its parent's.
- A withdrawn task that's added again has its new needs, and its attempt numbers carry on.

**Skips and retries**
- A skip's causes grow if more of the tasks before it fail, and shrink as they're retried. For as long as
  the skip stands, so does the work that ran because of it.
- A failed task is never retried unless the caller asks, and there's no limit on attempts.
- If a task waits for only some of its predecessors, its inputs are those that had succeeded when it was
  released, however long it had been ready or held. Retrying one of them reopens it, even if the rest would
  still meet its condition.
- A retry that redoes a parent, because its child named a withdrawn task, may withdraw the retried task too.
- If one retry undoes a skip and makes it again, the clean-up after that skip is redone.

**Parents that stand in**
- A parent takes its withdrawn child's place after the retry's undoing, and before any task is judged ready
  or skipped. It does so even for a task that stays skipped.
- If that parent is later withdrawn, the nearest task above it stands in. No child named the edge, so it
  never has a task redone for naming a withdrawn one.
- The edges that one task would gain are tried in the order in which their parents were first added.

**Pools**
- A held task counts as ready for every other rule.
- If several tasks need more than a pool's new size, the refusal names the one that was first added.

**Speed**
- Graphs have up to about 100,000 tasks. At that size, each kind of run that README.md calls quick may take
  a few seconds, and many skips with the same causes have to fit in 1 GB. The runs that it calls slow
  mustn't get slower.
