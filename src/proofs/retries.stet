// What the steps of a retry promise each other, and the lemmas that join them.

part of readytasks

// The listed tasks have been reopened or withdrawn, and have let go of their children. Nothing else
// has changed.
spec fn has_undone(before: State, after: State, undone: Undone) -> Bool {
  board.has_same_graph(before.board, after.board)
    and identical(after.inherited, before.inherited)
    and board.starts_nothing(before.board, after.board)
    and (every id in undone.reopened { id < before.records.size })
    and (every id in undone.withdrawn { id < before.records.size })
    and every id, was in before.board.stages {
      now = after.board.stages[id]
      (now == was or (was is not :withdrawn and now is :open | :withdrawn))
        and (undone.reopened.has(id) or undone.withdrawn.has(id)) == (now != was)
        and undone.withdrawn.has(id) == (now != was and now is :withdrawn)
        and undone.canceled.has(id) == (now != was and was is :running)
        and after.records[id]
          == if now == was {
            before.records[id]
          } else {
            Record { ..before.records[id], children: [] }
          }
    }
}

spec fn takes_step(before: State, after: State, step: Undo) -> Bool {
  id = step.id()
  board.moves_only(
    before.board,
    after.board,
    id,
    if step is :reopen(_) { :open } else { :withdrawn },
  )
    and board.starts_nothing(before.board, after.board)
    and identical(after.inherited, before.inherited)
    and after.records
      == before.records.with_item_at(id, Record { ..before.records[id], children: [] })
}

spec fn notes_step(before: Undone, after: Undone, step: Undo, stage: Stage) -> Bool {
  after.canceled
      == (if stage is :running { before.canceled + [step.id()] } else { before.canceled })
    and after.reopened
      == (if step is :reopen(id) { before.reopened + [id] } else { before.reopened })
    and after.withdrawn
      == if step is :withdraw(id) { before.withdrawn + [id] } else { before.withdrawn }
}

spec fn calls_for(before: State, after: State, step: Undo, next: Undo) -> Bool {
  match next {
    :withdraw(child) => before.records.get(step.id()) is some(record) and record.children.has(child)
    :reopen(id) => before.was_given(id, step.id())
      or (step is :withdraw(_) and before.has_child_that_named(id, step.id()))
      or after.is_needless_skip_after(step.id(), id)
  }
}

spec fn State.is_needless_skip_after(self, predecessor: Id, id: Id) -> Bool {
  @board.stages.get(id) == :skipped
    and @board.links.predecessors[id].has(predecessor)
    and @board.can_be_met(id)
}

// Each thing that has to be undone has been, or has a step waiting.
spec fn State.will_undo_enough(self, start: Id, stages: [Stage], steps: [Undo]) -> Bool {
  (is_taken_back(stages, start) or steps.has(:reopen(start))) and every id, was in @board.stages {
    every other in 0..@records.size {
      if stages.get(id) != was {
        (if @is_child(other, id) {
          stages.get(other) == :withdrawn or steps.has(:withdraw(other))
        })
          and if @was_given(other, id)
              or (stages.get(id) == :withdrawn and @has_child_that_named(other, id)) {
                is_taken_back(stages, other) or steps.has(:reopen(other))
              }
      }
    }
  }
}

// Any retry that undoes enough has to undo all that this one has, and take its steps.
spec fn State.is_all_needed(self, start: Id, stages: [Stage], steps: [Undo]) -> Bool {
  every others: List<Stage> {
    if @undoes_enough(start, others) {
      @undoes_no_more(stages, others) and every step in steps { step.is_done(others) }
    }
  }
}

spec fn is_next_step(
  first: State,
  before: State,
  after: State,
  undone: Undone,
  step: Undo,
  next: [Undo],
) -> Bool {
  first.knows_its_children()
    and first.board.has_no_loose_edges()
    and has_undone(first, before, undone)
    and not step.is_done(before.board.stages)
    and takes_step(before, after, step)
    and every other: Undo { next.has(other) == calls_for(before, after, step, other) }
}

proof fn step_leaves_nothing_out(
  first: State,
  before: State,
  after: State,
  undone: Undone,
  start: Id,
  steps: [Undo],
  step: Undo,
  next: [Undo],
) {
  require is_next_step(first, before, after, undone, step, next)
  require first.will_undo_enough(start, before.board.stages, steps + [step])
  claim first.will_undo_enough(start, after.board.stages, steps + next)

  id = step.id()
  is_first_change = before.board.stages[id] == first.board.stages[id]
  prove every other in 0..first.records.size {
    if first.has_child_that_named(other, id) and step is :withdraw(_) { next.has(:reopen(other)) }
  }

  prove every other in 0..first.records.size {
    if is_first_change and first.is_child(other, id) { next.has(:withdraw(other)) }
  }

  prove every other in 0..first.records.size {
    if is_first_change and first.was_given(other, id) {
      is_taken_back(before.board.stages, other) or next.has(:reopen(other))
    }
  }
}

proof fn step_is_needed(
  first: State,
  before: State,
  after: State,
  undone: Undone,
  start: Id,
  steps: [Undo],
  step: Undo,
  next: [Undo],
) {
  require is_next_step(first, before, after, undone, step, next)
  require first.is_all_needed(start, before.board.stages, steps + [step])
  claim first.is_all_needed(start, after.board.stages, steps + next)

  prove every others: List<Stage> {
    if first.undoes_enough(start, others) {
      first.undoes_no_more(after.board.stages, others)
        and every other in next { other.is_done(others) }
    }
  } by {
    prove (steps + [step])[steps.size].is_done(others)
    prove first.undoes_no_more(after.board.stages, others)
    prove first.undoes_dependents(step.id(), others)
    prove every id: Id {
      if before.was_given(id, step.id()) {
        first.was_given(id, step.id()) and is_taken_back(others, id)
      }
    }

    prove every id: Id {
      if before.has_child_that_named(id, step.id()) {
        first.has_child_that_named(id, step.id()) and id < others.size
      }
    }

    prove every id: Id {
      if after.is_needless_skip_after(step.id(), id) { is_taken_back(others, id) }
    } by {
      board.fewer_setbacks(after.board.links.predecessors[id], after.board.stages, others)
    }
  }
}

spec fn State.is_report_of(self, undone: Undone, retry: Retry) -> Bool {
  (every name: Text {
    retry.reopened.has(name)
      == (@ids.get(name) is some(id) and @exists(id) and undone.reopened.has(id))
  })
    and (every name: Text {
      retry.withdrawn.has(name) == (@ids.get(name) is some(id) and undone.withdrawn.has(id))
    })
    and every attempt: Attempt {
      retry.canceled.has(attempt)
        == (@ids.get(attempt.name) is some(id)
          and undone.canceled.has(id)
          and @board.attempts[id] == attempt.number)
    }
}

proof fn report_is_accurate(before: State, after: State, undone: Undone, retry: Retry) {
  require has_undone(before, after, undone)
    and after.is_report_of(undone, retry)
    and identical(before.ids, after.ids)
  claim before.stages_after(retry) == after.board.stages
  claim before.is_accurate(retry)
}

// A task is only withdrawn once its parent has been undone.
spec fn State.only_withdraws_children(self, stages: [Stage], steps: [Undo]) -> Bool {
  every id, record in @records {
    if steps.has(:withdraw(id)) or (@exists(id) and stages.get(id) == :withdrawn) {
      record.parent is some(parent) and stages.get(parent) != @board.stages.get(parent)
    }
  }
}

proof fn children_are_still_known(before: State, after: State, undone: Undone, start: Id) {
  require before.knows_its_children() and has_undone(before, after, undone)
  require before.undoes_enough(start, after.board.stages)
    and before.only_withdraws_children(after.board.stages, [])
  claim after.knows_its_children()
}

// A retry has undone enough and removed the withdrawn tasks' edges, but hasn't yet skipped
// anything.
spec fn has_shrunk(before: State, after: State, start: Id, withdrawn: Set<Id>) -> Bool {
  before.undoes_enough(start, after.board.stages)
    and after.board.conditions == before.board.conditions
    and every id, record in after.records {
      record == Record { ..before.records[id], children: record.children }
        and (before.exists(id) or not after.exists(id))
        and withdrawn.has(id) == (before.exists(id) and not after.exists(id))
        and after.board.links.predecessors[id]
          == links.spared(before.board.links.predecessors[id], id, withdrawn)
    }
}

proof fn retry_only_affects(
  before: State,
  after: State,
  start: Id,
  withdrawn: Set<Id>,
  affected: [Id],
) {
  require has_shrunk(before, after, start, withdrawn) and before.is_settled_but_for([])
  require every id, stage in after.board.stages {
    if stage != before.board.stages[id] {
      affected.has(id) and every other in before.board.links.successors[id] { affected.has(other) }
    }
  }

  require after.queue.size() == before.queue.size() and every id in 0..after.records.size {
    withdrawn.has(id) or after.queue.phase(id) == before.queue.phase(id)
  }

  claim after.queue.is_current_but_for(after.board, affected)
    and after.board.has_hope_but_for(affected)

  board.others_look_the_same(before.board, after.board, affected)
}
