# Notes

## Open questions about the spec
- **Should a task that children held up wait for their parent's new attempt?** It doesn't. If only
  scan's children hold up link, retrying scan makes link ready with nothing compiled. If a child was a
  task's last hope, the task is skipped. Either way, the new attempt's children may come too late. The
  alternative is to hold the task until that attempt ends, by an edge that nobody declared.

## Rules that must always hold
1. No task is handed out twice for one attempt, and a late result from an old attempt never counts.
2. No task starts before its condition is met, and that stays met until the task is undone.
3. A task is skipped only while its condition can't be met. Each skip is reported, and names the tasks
   that really failed, at least one, and not the skipped ones in between.
4. An addition that would create a loop is refused, and a call that's refused changes nothing.
5. After a retry, nothing stands that depended on the old outcome, and no other work is lost.
6. Of the tasks that are ready, the one with the longest remaining chain goes first.
7. The work never stalls: until every task has ended, one is ready or running.

## Other rules
- Of two ready tasks with equal chains, the one whose name was first added goes first. Lists of tasks
  come in that order too, apart from a loop's.
- A task that waits for more successes than it has predecessors is refused, since its skip would have
  no failure to name. That includes `:any_succeeded` with none. `:at_least(0)` is met at once.
- A skip's causes grow if more of the tasks before it fail, and shrink as they're retried. It stands
  unless a retry undoes outcomes that it needed, and so does the work that ran because of it.
- A skipped, waiting or ready task can't be retried. A failed task is never retried unless the caller
  asks, and there's no limit on attempts.
- A child can come before a task that has been released or skipped only if that decision would still
  be right with the child unfinished. Otherwise the whole addition is refused.
- A loop is refused even if it runs through tasks that have ended.
- Children stay, and can run, if their parent fails. They're withdrawn when it's reopened or withdrawn,
  and a new attempt adds its own.
- A withdrawn task's name is remembered, and if it's added again, its attempt numbers carry on.
- A child waits for the task that added it only if it lists that task in `after`, so a task can stream
  out work while it runs. A task waits for a child only if the child lists it in `before`.
- A task whose children named a withdrawn task is redone, even where that withdraws the retried task.
- One retry may undo a skip and make it again, and the clean-up after it is then redone.
- A task depends only on its inputs. If it needed only some of its predecessors, those are the ones that
  had succeeded when it was released. Retrying one of them reopens it, even if the rest would still
  meet its condition. Retrying another doesn't.
- A remaining chain is the sum of its tasks' costs, and only runs through tasks that are still waiting.
  One that's skipped, or is already ready or released, adds nothing.
- Graphs have up to about 100,000 tasks, and the order of release is exact at any size. The slow runs
  in README.md's table are acceptable, but mustn't get slower.
