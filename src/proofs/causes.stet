// Why the search for a skip's causes misses none.

part of causes

spec fn is_behind_any(board: Board, failure: Int, ids: [Id]) -> Bool {
  any id in ids { is_behind(board, failure, id) }
}

// The union has just the failures that are behind this task's predecessors.
spec fn Causes.are_behind(self, failures: Union, board: Board, id: Id) -> Bool {
  id_lists.is_among(failures, @lists.by_number) and every failure: Id {
    failures.has(failure, @lists.by_number)
      == is_behind_any(board, failure, board.links.predecessors_of(id))
  }
}

spec fn are_reached(board: Board, ids: [Id], seen: Set<Id>, stack: [Id]) -> Bool {
  every id in ids {
    if board.stages.get(id) is some(:failed | :skipped) { seen.has(id) or stack.has(id) }
  }
}

// The search has taken this task's failures, or will get to the tasks that they're behind.
spec fn is_followed(
  board: Board,
  known: Causes,
  id: Id,
  failures: Union,
  seen: Set<Id>,
  stack: [Id],
) -> Bool {
  match board.stages.get(id) {
    some(:failed) => failures.ids.has(id)
    some(:skipped) => match known.numbers.get(id) {
      none => are_reached(board, board.links.predecessors_of(id), seen, stack)
      some(number) => failures.numbers.has(number)
        or (number < known.lists.by_number.size
          and are_reached(board, known.list(number), seen, stack))
    }
    else => true
  }
}

proof fn search_is_complete(
  board: Board,
  known: Causes,
  failures: Union,
  seen: Set<Id>,
  failure: Id,
  id: Id,
) {
  require known.are_right(board)
  require every other in seen { is_followed(board, known, other, failures, seen, []) }

  spec is_found = failures.has(failure, known.lists.by_number)

  decreases board.links.room_upstream(id)

  claim if seen.has(id) and is_behind(board, failure, id) { is_found }

  prove every other in board.links.predecessors_of(id) {
    if seen.has(other) and is_behind(board, failure, other) { is_found }
  } by {
    search_is_complete(board, known, failures, seen, failure, other)
  }
}
