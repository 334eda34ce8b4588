# Notes

## Open questions about the spec
- **Is it acceptable that one retry is slow when thousands of parents can't stand in?** Each parent whose
  edge would make a loop costs a search along that loop, as README's Speed says. It takes parents that
  come far downstream of the tasks that their own children hold up, so it's assumed to be rare.

## Rules that must always hold
1. No task is handed out twice for one attempt, and a late result from an old attempt never counts.
2. No task starts before its condition is met, and that stays met until the task is undone.
3. A task is skipped only while its condition can't be met. Each skip is reported, and names the tasks
   that really failed, at least one, and not the skipped ones in between.
4. An addition that would create a loop is refused, and a call that's refused changes nothing.
5. After a retry, nothing stands that depended on the old outcome, and no other work is lost.
6. Of the tasks that are ready, the one with the longest remaining chain goes first.
7. The work never stalls: until every task has ended, one is ready or running.
8. A task that needs all its predecessors never starts, after a retry, ahead of the parent whose
   withdrawn children held it up, unless waiting would make a loop.
9. A retry never creates a loop or stalls the work.

## Other rules
- Of two ready tasks with equal chains, the one whose name was first added goes first. Lists of tasks
  come in that order too, apart from a loop's.
- A task that waits for more successes than it has predecessors is refused, since its skip would have
  no failure to name. That includes `:any_succeeded` with none. `:at_least(0)` is met at once.
- A skip's causes grow if more of the tasks before it fail, and shrink as they're retried. It stands
  unless a retry undoes outcomes that it needed, and so does the work that ran because of it.
- A skipped, waiting or ready task can't be retried. A failed task is never retried unless the caller
  asks, and there's no limit on attempts.
- A child can come before a task that has been released or skipped only if that decision would still
  be right with the child unfinished. Otherwise the whole addition is refused.
- A loop is refused even if it runs through tasks that have ended.
- Children stay, and can run, if their parent fails. They're withdrawn when it's reopened or withdrawn,
  and a new attempt adds its own.
- A withdrawn task's name is remembered, and if it's added again, its attempt numbers carry on.
- A child waits for the task that added it only if it lists that task in `after`, so a task can stream
  out work while it runs. A child holds up an existing task only if it lists that task in `before`.
- When a retry withdraws a predecessor of an `:all_succeeded` or `:all_ended` task that stays, the
  nearest task above the child that stays takes its place, even if the task is skipped and stays so.
  That comes after the retry's undoing, and before any task is judged ready or skipped.
- That edge is an ordinary one, isn't doubled, and stays until one of its tasks is withdrawn. If that's
  the parent, the rule applies again. No child named it, so it never has a task redone by the rule below.
- If that edge would make a loop, it's left out, and the retry still succeeds. The edges are tried in the
  list order of the task that would wait, and then of the parent.
- A task whose children named a withdrawn task is redone, even where that withdraws the retried task.
- One retry may undo a skip and make it again, and the clean-up after it is then redone.
- A task depends only on its inputs. If it needed only some of its predecessors, those are the ones that
  had succeeded when it was released. Retrying one of them reopens it, even if the rest would still
  meet its condition. Retrying another doesn't.
- A remaining chain is the sum of its tasks' costs, and only runs through tasks that are still waiting.
  One that's skipped, or is already ready or released, adds nothing.
- Graphs have up to about 100,000 tasks, and the order of release is exact at any size. The slow runs
  in README.md's table are acceptable, but mustn't get slower.
