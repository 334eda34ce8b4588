# Notes

## Open questions about the spec
- **Does a child wait for the task that added it?** Only if it lists that task in `after`. That lets
  a task stream out work while it runs. In the same way, a task waits for a child only if the child
  lists it in `before`.
- **What becomes of the children when their parent is redone?** They're withdrawn, and the new
  attempt adds its own. Keeping them would run work that the new attempt may not want.
- **How long is a chain?** It's the sum of its tasks' costs, which are 1 unless they're given.

## Rules that must always hold
1. No task is handed out twice for one attempt, and a late result from an old attempt never counts.
2. No task starts before its condition is met.
3. A task is skipped only when its condition can no longer be met, and the skip names the tasks that
   really failed, not the skipped ones in between.
4. A call that's refused, such as an addition that would create a loop, changes nothing.
5. After a retry, nothing stands that depended on the old outcome, and no other work is lost.
6. Of the tasks that are ready, the one with the longest remaining chain goes first.
7. The work never stalls: until every task has ended, one is ready or running.
