// Why the pools stay large enough for every task in the graph.

part of readytasks

proof fn new_tasks_fit(before: State, after: State, tasks: [Task]) {
  require before.pools.are_large_enough_for(before.board.stages)
  require identical(after.pools.sizes, before.pools.sizes) and keeps_needs(before, after)
  require adds_just(before, after, tasks) and after.has_needs_of(tasks)
  claim after.pools.are_large_enough_for(after.board.stages)

  prove every task in tasks { after.pools.could_fit(after.ids[task.name]) } by {
    pools.met_needs_fit(after.pools, after.ids[task.name], task.needs)
  }
}

proof fn retry_brings_no_task_back(before: State, after: State, retry: Retry) {
  require carries_out(before, after, retry) and after.records.size == before.records.size
  claim every id, stage in after.board.stages {
    stage is :withdrawn or before.board.stages[id] is not :withdrawn
  }
}
