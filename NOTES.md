# Notes

## Open questions about the spec
None.

## Rules that must always hold
1. No task is handed out twice for one attempt, and a late result from an old attempt never counts.
2. No task starts before its condition is met, and that stays met until the task is undone.
3. A task is skipped only while its condition can't be met. Each skip is reported, and names the tasks
   that really failed, at least one, and not the skipped ones in between.
4. An addition that would create a loop is refused, and a call that's refused changes nothing.
5. After a retry, nothing stands that depended on the old outcome, and no other work is lost.
6. Of the ready tasks that aren't held, the one with the longest remaining chain goes first.
7. The work never stalls: until every task has ended, one is ready or running. Nor do pools stall it: if
   nothing is running and a task hasn't ended, `release` gives a task.
8. A task that stays through a retry, and needs all its predecessors, never starts ahead of the parent
   whose withdrawn children held it up, unless waiting would make a loop. The wait is for that parent
   alone, and not for new children that don't name the task. A task that's withdrawn and added again has
   only the edges that it's given afresh.
9. A retry never creates a loop or stalls the work.
10. A pool's free units are always its size less what its running attempts need, and never below zero.
11. Changing a size never releases, cancels, skips or reopens a task, and a running attempt keeps its units.

## Other rules
- Of two ready tasks with equal chains, the one whose name was first added goes first. Lists of tasks
  come in that order too, apart from a loop's.
- A task that waits for more successes than it has predecessors is refused, since its skip would have
  no failure to name. That includes `:any_succeeded` with none. `:at_least(0)` is met at once.
- A skip's causes grow if more of the tasks before it fail, and shrink as they're retried. It stands
  unless a retry undoes outcomes that it needed, and so does the work that ran because of it.
- A skipped, waiting or ready task can't be retried. A failed task is never retried unless the caller
  asks, and there's no limit on attempts.
- A child can come before a task that has been released or skipped only if that decision would still
  be right with the child unfinished. Otherwise the whole addition is refused.
- A loop is refused even if it runs through tasks that have ended.
- Children stay, and can run, if their parent fails. They're withdrawn when it's reopened or withdrawn,
  and a new attempt adds its own.
- A withdrawn task's name is remembered, and if it's added again, its attempt numbers carry on.
- A child waits for the task that added it only if it lists that task in `after`, so a task can stream
  out work while it runs. A child holds up an existing task only if it lists that task in `before`.
- When a retry withdraws a predecessor of an `:all_succeeded` or `:all_ended` task that stays, the
  nearest task above the child that stays takes its place, even if the task is skipped and stays so.
  That comes after the retry's undoing, and before any task is judged ready or skipped.
- That edge is an ordinary one, isn't doubled, and stays until one of its tasks is withdrawn. If that's
  the parent, the rule applies again. No child named it, so it never has a task redone by the rule below.
- If that edge would make a loop, it's left out, and the retry still succeeds. The edges are tried in the
  list order of the task that would wait, and then of the parent.
- A task whose children named a withdrawn task is redone, even where that withdraws the retried task.
- One retry may undo a skip and make it again, and the clean-up after it is then redone.
- A task depends only on its inputs. If it needed only some of its predecessors, those are the ones that
  had succeeded when it was released. Retrying one of them reopens it, even if the rest would still
  meet its condition. Retrying another doesn't.
- A remaining chain is the sum of its tasks' costs, and only runs through tasks that are still waiting.
  One that's skipped, or is already ready or released, adds nothing.
- An attempt takes all its units when it's released, and none before. It gives them back when it
  succeeds, fails or is canceled, even by a retry that withdraws its task.
- A child has only its own needs, and its parent keeps its units while it runs. A task that's added again
  has its new needs.
- A task that names an unknown pool, even for 0 units, or needs more than a pool's size at the time, has
  its whole graph or addition refused. If it lists a pool twice, it needs the sum. A pool's size may be 0.
- A pool can be given a new size between any two calls. Every later call goes by it, even after a retry,
  and the pool keeps its place in the order of pools.
- A new size is refused if the pool is unknown, or else if more units are in use, or else if a task needs
  more, even one that has ended. Of such tasks, the first added is named. A withdrawn task's needs don't
  count.
- Each release goes through the ready tasks in order, with no pool reserved at first. One that needs a
  reserved pool is held, and reserves nothing. Otherwise, one that needs more of some pools than is free
  is held, and reserves just those. Otherwise it's released.
- A held task is ready for every other rule, and its inputs are fixed only when it's released. Pools never
  cause a skip, and don't change a chain's length.
- The pools that hold a task are those of its own that are reserved by the time that it has been gone
  through. The tasks ahead of it that could be released are passed over, and take no units. Asking changes
  no later answer.
- Three limits that README.md warns of are accepted: small tasks can overtake one that needs two pools, a
  retry can skip a task that has alternatives, and a parent that holds units can wait for ever.
- Graphs have up to about 100,000 tasks, and the order of release is exact at any size. The slow runs
  in README.md's table are acceptable, but mustn't get slower. So is one slow retry, when thousands of
  parents' edges would make loops.
- A run of 100,000 tasks, with half of them held at once, takes a few seconds, even if their needs all
  differ in amount, over 100 combinations of pools. So does one in which sizes change a few hundred times,
  even if a busy pool is brought down a step at a time.
- Children can be added one at a time or together, to a graph that's listed in any order, in a few seconds
  for such a run. Many skips with the same causes take a few seconds too, and under 1 GB.
- The few percent that pools cost a program without any is acceptable.
