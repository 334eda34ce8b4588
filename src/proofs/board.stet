// The board's lemmas, most of which are about counting predecessors.

part of board

// Whether a tally has had this many predecessors move from one stage to another.
spec fn is_moved(before: Tally, after: Tally, from: Stage, to: Stage, count: Int) -> Bool {
  after.succeeded == before.succeeded + moved(from is :succeeded, to is :succeeded, count)
    and after.unsuccessful
      == before.unsuccessful + moved(from is :failed | :skipped, to is :failed | :skipped, count)
    and after.succeeded + after.unsuccessful + after.pending
      == before.succeeded + before.unsuccessful + before.pending
}

spec fn moved(was_counted: Bool, is_counted: Bool, count: Int) -> Int {
  if was_counted == is_counted { 0 } else if is_counted { count } else { -count }
}

// How the counts change when one task's stage does.
proof fn recount(ids: [Id], stages: [Stage], id: Id, stage: Stage) {
  require id < stages.size
  claim successes(ids, stages.with_item_at(id, stage))
    == successes(ids, stages)
      + moved(stages[id] is :succeeded, stage is :succeeded, ids.count_of(id))
  claim setbacks(ids, stages.with_item_at(id, stage))
    == setbacks(ids, stages)
      + moved(stages[id] is :failed | :skipped, stage is :failed | :skipped, ids.count_of(id))

  if ids.size > 0 { recount(ids[..ids.size - 1], stages, id, stage) }
}

// A predecessor is in the count for its stage.
proof fn counts_include(ids: [Id], stages: [Stage], id: Id) {
  require id < stages.size
  claim ids.count_of(id) <= match stages[id] {
    :succeeded => successes(ids, stages)
    :failed | :skipped => setbacks(ids, stages)
    :open | :running | :withdrawn => ids.size - successes(ids, stages) - setbacks(ids, stages)
  }

  if ids.size > 0 { counts_include(ids[..ids.size - 1], stages, id) }
}

pub proof fn none_is_pending(ids: [Id], stages: [Stage]) {
  claim (successes(ids, stages) + setbacks(ids, stages) == ids.size)
    == every id in ids { stages.get(id) is some(:succeeded | :failed | :skipped) }
}

pub proof fn fewer_setbacks(ids: [Id], before: [Stage], after: [Stage]) {
  require every id, stage in after {
    if stage is :failed | :skipped { before.get(id) == stage }
  }

  claim setbacks(ids, after) <= setbacks(ids, before)
}

proof fn hope_never_returns(before: Board, after: Board) {
  require has_same_graph(before, after)
  require every id, stage in before.stages {
    if stage is :failed | :skipped { after.stages[id] == stage }
  }

  claim every id in 0..before.stages.size { before.can_be_met(id) or not after.can_be_met(id) }
}

// Losing predecessors that are withdrawn gives a task no new hope.
proof fn spare_the_ended(others: [Id], id: Id, ids: Set<Id>, stages: [Stage]) {
  require every other in ids { stages.get(other) == :withdrawn }
  claim ids.has(id) or setbacks(links.spared(others, id, ids), stages) == setbacks(others, stages)
  claim ids.has(id) or successes(links.spared(others, id, ids), stages) == successes(others, stages)
  claim if ids.has(id) { links.spared(others, id, ids).is_empty() }
  claim links.spared(others, id, ids).size <= others.size
}

// Nothing has changed that the task's status depends on.
pub spec fn looks_the_same(before: Board, after: Board, id: Id) -> Bool {
  after.stages.get(id) == before.stages.get(id)
    and after.conditions.get(id) == before.conditions.get(id)
    and after.tallies.get(id) == before.tallies.get(id)
}

// Apart from these tasks, each has the same stage, condition and predecessors, and those have the
// same stages.
pub spec fn only_affects(before: Board, after: Board, affected: [Id]) -> Bool {
  every id, ids in after.links.predecessors {
    affected.has(id)
      or (before.stages.get(id) == after.stages[id]
        and before.conditions[id] == after.conditions[id]
        and before.links.predecessors[id] == ids
        and every other in ids { before.stages.get(other) == after.stages[other] })
  }
}

pub proof fn others_look_the_same(before: Board, after: Board, affected: [Id]) {
  require only_affects(before, after, affected)
  claim every id, ids in after.links.predecessors {
    if not affected.has(id) { looks_the_same(before, after, id) }
  } by {
    prove successes(ids, before.stages) == successes(ids, after.stages)
  }
}

// A task that's waiting has a predecessor that hasn't ended, and that can't go on forever.
pub proof fn something_is_active(board: Board, id: Id) {
  require board.has_hope_but_for([])
    and board.has_no_loose_edges()
    and board.stages.get(id) == :open
  decreases board.links.room_upstream(id)
  claim any other, stage in board.stages { stage is :running or board.may_start(other) }

  ids = board.links.predecessors[id]
  if ids.first_where(other => board.stages[other] is :open) is some(other) {
    something_is_active(board, other)
  }
}
