// Why the search for a skip's causes misses none.

part of causes

spec fn is_behind_any(board: Board, failure: Int, ids: [Id]) -> Bool {
  any id in ids { is_behind(board, failure, id) }
}

spec fn are_reached(board: Board, ids: [Id], seen: Set<Id>, stack: [Id]) -> Bool {
  every id in ids {
    if board.stages.get(id) is some(:failed | :skipped) { seen.has(id) or stack.has(id) }
  }
}

proof fn search_is_complete(
  board: Board,
  known: Map<Id, List<Id>>,
  seen: Set<Id>,
  failure: Id,
  id: Id,
) {
  require are_known(board, known)
  require every other in seen {
    if board.stages.get(other) == :skipped {
      are_reached(board, known.get(other) else board.links.predecessors[other], seen, [])
    }
  }

  decreases board.links.levels.at(id)
  claim if seen.has(id) and is_behind(board, failure, id) { seen.has(failure) }

  prove every other in board.links.predecessors_of(id) {
    if seen.has(other) and is_behind(board, failure, other) { seen.has(failure) }
  } by {
    search_is_complete(board, known, seen, failure, other)
  }
}
