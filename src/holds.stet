// Which tasks the pools hold. This is the rule that the claims use, so it looks at every ready
// task, and knows nothing of lanes.

part of ready_queue

// For each task, whether it's ready, and its remaining chain.
pub spec data Line { ready: List<Bool>, chains: List<Int> }

pub spec fn ReadyQueue.line(self, board: Board) -> Line {
  opaque

  claim result.ready.size == board.stages.size and result.chains.size == board.stages.size
  claim every id in 0..board.stages.size {
    result.is_ready(id) == board.may_start(id) and result.chain(id) == @chain(board, id)
  }

  Line {
    ready: range_list(0, board.stages.size)
      .map(id => Id.of(id) is some(task) and board.may_start(task)),
    chains: range_list(0, board.stages.size)
      .map(id => if Id.of(id) is some(task) { @chain(board, task) } else { 0 }),
  }
}

pub spec fn Line.is_ready(self, id: Int) -> Bool { @ready.get(id) == true }

pub spec fn Line.chain(self, id: Int) -> Int { @chains.get(id) else 0 }

// The task is ready, and has a longer chain than the other, or an equal one and an earlier id.
pub spec fn Line.is_ahead(self, id: Int, other: Int) -> Bool {
  @is_ready(id) and (@chain(id) > @chain(other) or (@chain(id) == @chain(other) and id < other))
}

spec fn Line.count_ahead(self, id: Int) -> Int {
  range_list(0, @ready.size).count(other => @is_ahead(other, id))
}

// The task needs a pool that one ahead of it has reserved.
pub spec fn Line.is_blocked(self, pools: Pools, id: Int) -> Bool {
  decreases @count_ahead(id)

  any other in 0..@ready.size {
    @is_ahead(other, id) and not @is_blocked(pools, other) and any pool in 0..pools.stocks.size {
      pools.is_short_of(other, pool) and pools.need(id, pool) > 0
    }
  }
}

pub spec fn Line.reserves(self, pools: Pools, id: Int, pool: Int) -> Bool {
  @is_ready(id) and not @is_blocked(pools, id) and pools.is_short_of(id, pool)
}

pub spec fn Line.may_release(self, pools: Pools, id: Int) -> Bool {
  @is_ready(id) and not @is_blocked(pools, id) and pools.fits(id)
}

// The task isn't held, and every ready task that's ahead of it is.
pub spec fn Line.goes_first(self, pools: Pools, id: Int) -> Bool {
  @may_release(pools, id)
    and every other in 0..@ready.size { not (@is_ahead(other, id) and @may_release(pools, other)) }
}

pub spec fn Line.holds_all(self, pools: Pools) -> Bool {
  every id in 0..@ready.size { not @may_release(pools, id) }
}

// The task is ready, and needs a pool that it or one ahead of it has reserved.
pub spec fn Line.is_held_by(self, pools: Pools, id: Int, pool: Int) -> Bool {
  @is_ready(id) and pools.need(id, pool) > 0 and any other in 0..@ready.size {
    (other == id or @is_ahead(other, id)) and @reserves(pools, other, pool)
  }
}
