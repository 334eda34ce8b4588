// Why going through the lanes' first tasks gives the same answers as going through every ready
// task.

part of ready_queue

proof fn fewer_are_ahead(line: Line, earlier: Int, later: Int) {
  about line.is_ahead(earlier, later), line.count_ahead(later)
  claim if line.is_ahead(earlier, later) { line.count_ahead(earlier) < line.count_ahead(later) }
}

// Each is ready, and has its true chain.
spec fn Line.are_true(self, contenders: [Contender]) -> Bool {
  every contender in contenders {
    @is_ready(contender.id) and contender.chain == @chain(contender.id)
  }
}

// One of the contenders is this task, or is ahead of it in its lane.
spec fn ReadyQueue.is_led_by(self, order: Line, id: Int, contenders: [Contender]) -> Bool {
  any contender in contenders {
    @lane_by_task.get(contender.id) == @lane_by_task.get(id)
      and not order.is_ahead(id, contender.id)
  }
}

// These tasks have had their turns, ahead of these contenders.
spec fn Line.has_passed(
  self,
  pools: Pools,
  passed: [Id],
  reserved: [Bool],
  contenders: [Contender],
) -> Bool {
  @are_true(contenders)
    and reserved.size == pools.stocks.size
    and (every pool, flag in reserved {
      flag == any id in passed { @reserves(pools, id, pool) }
    })
    and every id in passed {
      every contender in contenders { not @is_ahead(contender.id, id) }
    }
}

// The task has had its turn, or reserves nothing by the time that `last` has had its own.
spec fn Line.is_accounted_for(self, pools: Pools, last: Id, passed: [Id], id: Id) -> Bool {
  passed.has(id)
    or not @is_ready(id)
    or @is_ahead(last, id)
    or pools.fits(id)
    or @is_blocked(pools, id)
}

proof fn pushing_keeps_leaders(
  queue: ReadyQueue,
  order: Line,
  before: [Contender],
  after: [Contender],
  next: Contender,
) {
  require is_permutation(after, before + [next])
  claim every id in 0..queue.size() {
    if queue.is_led_by(order, id, before)
        or (queue.lane_by_task.get(id) == queue.lane_by_task.get(next.id)
          and not order.is_ahead(id, next.id)) {
      queue.is_led_by(order, id, after)
    }
  }
}

proof fn turn_follows_the_rule(
  line: Line,
  pools: Pools,
  passed: [Id],
  before: [Bool],
  after: [Bool],
  id: Id,
) {
  require line.ready.size <= 1 << 56 and line.is_ready(id) and pools.takes_turn(id, before, after)
  require every pool, flag in before {
    flag == any other in passed { line.reserves(pools, other, pool) }
  }

  require every other in passed { not line.is_ahead(id, other) }
  require every other: Id {
    if line.is_ahead(other, id) {
      passed.has(other) or line.is_blocked(pools, other) or pools.fits(other)
    }
  }

  claim line.may_release(pools, id) == (pools.fits(id) and not pools.needs_any(id, before))
  claim every pool, flag in after { flag == (before[pool] or line.reserves(pools, id, pool)) }
}

proof fn the_rest_of_the_lane_is_blocked(line: Line, pools: Pools, id: Id) {
  require line.is_ready(id)
  claim every other in 0..line.ready.size {
    if not line.may_release(pools, id)
        and line.is_ahead(id, other)
        and pools.are_same_for(id, other) {
      line.is_blocked(pools, other)
    }
  }
}

pub proof fn held_task_needs_a_pool(line: Line, pools: Pools, id: Id) {
  claim if line.holds_all(pools) and line.is_ready(id) { not pools.are_needed_by([], id) }
}
