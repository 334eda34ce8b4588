// What the queue's helpers promise each other.

part of ready_queue

pub spec fn ReadyQueue.is_valid(self) -> Bool { @has_every_ready_task() }

// Each ready task has an entry that's up to date, or is due to get one.
spec fn ReadyQueue.has_every_ready_task(self) -> Bool {
  every id, rank in @ranks {
    rank.phase is not :ready
      or @unranked.has(id)
      or (rank.chain is some(chain) and @lanes[@lane_by_task[id]].items().has(Entry { chain, id }))
  }
}

spec fn keeps_tasks(before: ReadyQueue, after: ReadyQueue) -> Bool {
  keeps_phases(before, after) and if before.has_every_ready_task() { after.has_every_ready_task() }
}

spec fn only_measures(before: ReadyQueue, after: ReadyQueue) -> Bool {
  keeps_phases(before, after)
    and every id, rank in before.ranks { rank.chain is none or after.ranks[id] == rank }
}

spec fn ReadyQueue.has_all(self, ids: [Id]) -> Bool {
  every id in ids { id < @ranks.size }
}
