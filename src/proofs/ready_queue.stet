// What the queue's helpers promise each other.

part of ready_queue

// What the queue keeps true between calls. All that it remembers about this graph is right, or is
// listed to be put right.
pub spec fn ReadyQueue.is_sound(self, links: Links) -> Bool {
  @size() == links.successors.size and @has_every_ready_task() and @has_sound_chains(links)
}

// It has also noticed every change on the board.
pub spec fn ReadyQueue.is_current(self, board: Board) -> Bool {
  @is_sound(board.links) and @is_current_but_for(board, [])
}

// Each ready task has an entry that's up to date, or is due to get one.
pub spec fn ReadyQueue.has_every_ready_task(self) -> Bool {
  every id, rank in @ranks {
    rank.phase is not :ready
      or @unranked.has(id)
      or (rank.own_chain is some(chain)
        and @lanes[@lane_by_task[id]].items().has(Entry { length: chain, id }))
  }
}

spec fn keeps_tasks(before: ReadyQueue, after: ReadyQueue) -> Bool {
  keeps_phases(before, after)
    and keeps_offers(before, after)
    and if before.has_every_ready_task() { after.has_every_ready_task() }
}

spec fn only_measures(before: ReadyQueue, after: ReadyQueue) -> Bool {
  keeps_phases(before, after) and every id, rank in before.ranks {
    after.ranks[id].is_hub == rank.is_hub and (rank.own_chain is none or after.ranks[id] == rank)
  }
}

spec fn ReadyQueue.has_all(self, ids: [Id]) -> Bool {
  every id in ids { id < @ranks.size }
}

// Each ready task has an entry with its own chain, and its whole chain is the true one.
spec fn ReadyQueue.is_lined_up(self, order: Line) -> Bool {
  order.ready.size == @ranks.size
    and (every _, hub in @hubs { hub.due.is_empty() })
    and every id, rank in @ranks {
      (rank.phase is :ready) == order.is_ready(id)
        and if rank.phase is :ready {
          rank.own_chain is some(chain)
            and @is_whole_chain(order.chain(id), id, chain)
            and @lanes[@lane_by_task[id]].items().has(Entry { length: chain, id })
        }
    }
}

proof fn lining_up_is_right(first: ReadyQueue, queue: ReadyQueue, board: Board) {
  require first.is_current_but_for(board, []) and keeps_phases(first, queue)
  require queue.has_every_ready_task()
    and queue.unranked.is_empty()
    and queue.is_sound_but_for(board.links, [])
  require queue.has_sound_hubs(board.links) and queue.has_measured_hubs(board.links)
  claim queue.is_lined_up(first.line(board))

  prove every id in 0..queue.size() {
    if queue.own_chain(id) is some(own) { queue.is_whole_chain(first.chain(board, id), id, own) }
  } by {
    whole_chain_is_right(first, queue, board, id)
  }
}

spec fn Rank.in_phase(self, phase: Phase) -> Rank {
  own_chain = if phase is :waiting or @phase is :closed { none } else { @own_chain }
  Rank { ..self, phase, own_chain }
}

// These contenders include the first task of each lane.
spec fn ReadyQueue.has_firsts(self, order: Line, contenders: [Contender]) -> Bool {
  order.are_true(contenders) and every id in 0..@size() {
    if order.is_ready(id) { @is_led_by(order, id, contenders) }
  }
}

// The contender has its true chain, and no task in its lane is ahead of it.
spec fn ReadyQueue.is_first(self, order: Line, first: Contender) -> Bool {
  order.are_true([first]) and every id, lane in @lane_by_task {
    if @lane_by_task.get(first.id) == lane { not order.is_ahead(id, first.id) }
  }
}

// The same, by own chains.
spec fn ReadyQueue.is_own_first(self, order: Line, first: Contender) -> Bool {
  order.is_ready(first.id)
    and @ranks.get(first.id)?.own_chain == first.chain
    and every id, lane in @lane_by_task {
      if order.is_ready(id) and @lane_by_task.get(first.id) == lane {
        @ranks[id].own_chain is some(chain) and not is_ahead(chain, id, first)
      }
    }
}

// Each contender is first by its own chain, and there's one for each of the first `count` lanes
// that has a ready task.
spec fn ReadyQueue.has_own_firsts(self, order: Line, firsts: [Contender], count: Int) -> Bool {
  (every first in firsts { @is_own_first(order, first) }) and every id, lane in @lane_by_task {
    if order.is_ready(id) and lane < count {
      any first in firsts { @lane_by_task.get(first.id) == lane }
    }
  }
}

spec fn keeps_good_entries(before: ReadyQueue, after: ReadyQueue) -> Bool {
  after.lanes.size == before.lanes.size and every lane, entries in before.lanes {
    every entry in entries.items() {
      own_chain = before.ranks[entry.id].own_chain
      if is_up_to_date(entry, own_chain, lane, before.ranks, before.lane_by_task) {
        after.lanes[lane].items().has(entry)
      }
    }
  }
}
