// What the steps of a retry promise each other, and the lemmas that join them.

part of readytasks

// The listed tasks have been reopened or withdrawn, and have let go of their children. Nothing else
// has changed.
spec fn has_undone(before: State, after: State, undone: Undone) -> Bool {
  board.has_same_graph(before.board, after.board)
    and board.starts_nothing(before.board, after.board)
    and (every id in undone.reopened { id < before.records.size })
    and (every id in undone.withdrawn { id < before.records.size })
    and every id, was in before.board.stages {
      now = after.board.stages[id]
      (now == was or (was is not :withdrawn and now is :open | :withdrawn))
        and (undone.reopened.has(id) or undone.withdrawn.has(id)) == (now != was)
        and undone.withdrawn.has(id) == (now != was and now is :withdrawn)
        and undone.canceled.has(id) == (now != was and was is :running)
        and after.records[id]
          == if now == was {
            before.records[id]
          } else {
            Record { ..before.records[id], children: [] }
          }
    }
}

spec fn takes_step(before: State, after: State, step: Undo) -> Bool {
  id = step.id()
  board.moves_only(
    before.board,
    after.board,
    id,
    if step is :reopen(_) { :open } else { :withdrawn },
  )
    and board.starts_nothing(before.board, after.board)
    and after.records
      == before.records.with_item_at(id, Record { ..before.records[id], children: [] })
}

spec fn notes_step(before: Undone, after: Undone, step: Undo, stage: board.Stage) -> Bool {
  after.canceled
      == (if stage is :running { before.canceled + [step.id()] } else { before.canceled })
    and after.reopened
      == (if step is :reopen(id) { before.reopened + [id] } else { before.reopened })
    and after.withdrawn
      == if step is :withdraw(id) { before.withdrawn + [id] } else { before.withdrawn }
}

spec fn calls_for(before: State, after: State, step: Undo, next: Undo) -> Bool {
  match next {
    :withdraw(child) => before.records.get(step.id()) is some(record) and record.children.has(child)
    :reopen(id) => before.was_given(id, step.id())
      or (step is :withdraw(_) and before.has_child_that_named(id, step.id()))
      or after.is_needless_skip_after(step.id(), id)
  }
}

spec fn State.is_needless_skip_after(self, predecessor: Id, id: Id) -> Bool {
  @board.stages.get(id) == :skipped
    and @board.links.predecessors[id].has(predecessor)
    and @board.can_be_met(id)
}
