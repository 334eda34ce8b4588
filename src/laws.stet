// What holds of every tracker, after any calls.

part of readytasks

// A released task's condition is still met, and a skipped task's still can't be.
pub proof fn decisions_stand(tracker: Tracker, id: Id) {
  spec state = tracker.state
  claim if state.has_started(id) { state.board.is_met(id) }
  claim if state.board.stages.get(id) == :skipped { not state.board.can_be_met(id) }

  // What the tracker keeps true is stronger: the task's inputs alone meet its condition.
  if state.has_started(id) { justified_is_met(state, id) }
}

// A skip always names at least one failure.
pub proof fn every_skip_has_a_cause(tracker: Tracker, name: Str, blamed: [Text]) {
  claim if tracker.state.is_skipped_for(name, blamed) { not blamed.is_empty() }

  if tracker.state.is_skipped_for(name, blamed) {
    failure_is_behind(tracker.state, tracker.state.ids[name])
  }
}

// The graph never has a loop.
pub proof fn there_is_no_loop(tracker: Tracker, names: [Text]) {
  claim not tracker.state.is_loop([], names)

  if tracker.state.is_loop([], names) { depths_fall(tracker.state, names, names.size - 1) }
}

// While any task hasn't ended, one is ready or running.
pub proof fn the_work_never_stalls(tracker: Tracker) {
  spec now = tracker.state.board
  claim tracker.is_finished()
    or any id, stage in now.stages { stage is :running or now.may_start(id) }

  if now.stages.find_where(stage => stage is :open) is some(id) {
    board.something_is_active(now, id)
  }
}

// A pool's free units are its size less what its running attempts need, and never below zero.
pub proof fn no_pool_is_overdrawn(tracker: Tracker, pool: PoolId) {
  spec state = tracker.state
  spec in_use = state.pools.units_in_use(pool, state.board.stages)
  claim if state.pools.stocks.get(pool) is some(stock) {
    stock.free == state.pools.sizes.value_at(pool) - in_use and stock.free >= 0
  }

  pools.holders_add_up(state.pools, pool, state.board.stages)
}

// `held_by` names a pool for just the ready tasks that `release` has to pass by.
pub proof fn every_hold_has_a_reason(tracker: Tracker, id: Id) {
  spec state = tracker.state
  spec line = state.queue.line(state.board)
  claim (line.is_ready(id) and not line.may_release(state.pools, id))
    == any pool in 0..state.pools.sizes.size { line.is_held_by(state.pools, id, pool) }
}
