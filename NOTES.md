# Notes

## Open questions about the spec
- **Should a task that children held up wait for their parent's new attempt?** It doesn't. If only
  scan's children hold up link, retrying scan makes link ready with nothing compiled. If a child was a
  task's last hope, the task is skipped. Either way, the new attempt's children may come too late. The
  alternative is to hold the task until that attempt ends, by an edge that nobody declared.
- **Should work be redone when a skip is undone and made again by one retry?** It is. If a skip needed
  a child's failure, withdrawing the child reopens the skip and any clean-up after it, though the task
  still can't run. The alternative keeps the clean-up, and only changes the skip's causes.
- **Should a task be redone because its children named another task's withdrawn child?** It is. That
  may be the retried task's own parent, and then the retried task is withdrawn, not reopened. The
  alternative is to keep those children waiting for the name to come back, which it may never do.
- **How large do graphs get?** The spec gives no size. README's Speed lists the shapes whose time grows
  with the square of their size. Two of them come from keeping the order of release exact after every
  skip and addition. Ranking a task once, when it becomes ready, would avoid ranking the rest again.
- **Does a child wait for the task that added it?** Only if it lists that task in `after`. That lets
  a task stream out work while it runs. In the same way, a task waits for a child only if the child
  lists it in `before`.
- **What becomes of the children when their parent is redone?** They're withdrawn, and the new
  attempt adds its own. Keeping them would run work that the new attempt may not want.
- **How long is a remaining chain?** It's the sum of its tasks' costs, and only runs through tasks that
  are still waiting. One that's skipped, or is already ready or released, adds nothing.
- **Did a task that needed only some of its predecessors depend on all of them?** No, only on those that
  had succeeded when it was released. Retrying one of those reopens it, even if the rest would still
  meet its condition. Retrying another doesn't.

## Rules that must always hold
1. No task is handed out twice for one attempt, and a late result from an old attempt never counts.
2. No task starts before its condition is met, and that stays met until the task is undone.
3. A task is skipped only while its condition can't be met. Each skip is reported, and names the tasks
   that really failed, at least one, and not the skipped ones in between.
4. An addition that would create a loop is refused, and a call that's refused changes nothing.
5. After a retry, nothing stands that depended on the old outcome, and no other work is lost.
6. Of the tasks that are ready, the one with the longest remaining chain goes first.
7. The work never stalls: until every task has ended, one is ready or running.

## Other rules
- Of two ready tasks with equal chains, the one whose name was first added goes first. Lists of tasks
  come in that order too, apart from a loop's.
- A task that waits for more successes than it has predecessors is refused, since its skip would have
  no failure to name. That includes `:any_succeeded` with none. `:at_least(0)` is met at once.
- A skip's causes grow if more of the tasks before it fail, and shrink as they're retried. It stands
  unless a retry undoes outcomes that it needed, and so does the work that ran because of it.
- A skipped, waiting or ready task can't be retried. A failed task is never retried unless the caller
  asks, and there's no limit on attempts.
- A child can come before a task that has been released or skipped only if that decision would still
  be right with the child unfinished. Otherwise the whole addition is refused.
- A loop is refused even if it runs through tasks that have ended.
- Children stay, and can run, if their parent fails. They go when it's reopened or withdrawn.
- A withdrawn task's name is remembered, and if it's added again, its attempt numbers carry on.
