// Traces skips back to the failures that began them. Causes aren't stored, so a later failure or a
// retry can't leave them out of date.

part proofs/causes

import graph
import ./board { Board }
import ./links { Id }

// Up to this many skips each search the older skips for themselves. With more, it pays to work out
// the older ones' causes first.
const most_separate_searches = 16

// An older skip's causes are only kept if there are no more than this. Otherwise a chain that gains
// a cause at each step would take memory that grows with the square of its length.
const most_kept_causes = 64

// For each of these skipped tasks, finds the failed tasks that lead to it, either directly or
// through other skipped tasks. Each list is sorted. The result may have other skips too.
pub fn original_failures(board: Board, skipped: [Id]) -> Map<Id, List<Id>> {
  claim every _, failures in result {
    every id in failures { board.stages.get(id) == :failed }
  }

  claim are_known(board, result)

  wanted = Set.of(skipped)
  ids = if skipped.size > most_separate_searches {
    with_older_skips(board, skipped)
  } else {
    copy skipped
  }

  var known = Map<Id, List<Id>>()
  for id in upstream_first(board, ids) {
    invariant are_known(board, known)

    if not wanted.has(id) and needs_a_search(board, id, known) { continue }
    failures = trace_back(board, id, known)
    if wanted.has(id) or failures.size <= most_kept_causes { known[id] = failures }
  }

  known
}

// Returns these tasks, and the skips that lead to them through skipped tasks alone.
fn with_older_skips(board: Board, ids: [Id]) -> List<Id> {
  graph.reachable(ids, id => skipped_predecessors(board, id)).keys()
}

fn needs_a_search(board: Board, id: Id, known: Map<Id, List<Id>>) -> Bool {
  skipped_predecessors(board, id).any(other => not known.has(other))
}

fn skipped_predecessors(board: Board, id: Id) -> List<Id> {
  board.links.predecessors[id].filter(other => board.stages[other] is :skipped)
}

// In this order, each task in a long run of skips can reuse its predecessors' answers.
fn upstream_first(board: Board, ids: [Id]) -> List<Id> {
  members = Set.of(ids)
  var edges = List<(Id, Id)>()
  for id in ids {
    for predecessor in board.links.predecessors[id] {
      if members.has(predecessor) { edges.push((id, predecessor)) }
    }
  }

  :sorted(order) = graph.dependency_order(ids, edges) else panic("loops are refused when added")
  order
}

fn trace_back(board: Board, start: Id, known: Map<Id, List<Id>>) -> List<Id> {
  proved require are_known(board, known)
  claim every id in result { board.stages.get(id) == :failed }
  claim every failure: Id {
    result.has(failure) == is_behind_any(board, failure, board.links.predecessors[start])
  }

  var failures = List<Id>(), seen = Set<Id>(), stack = copy board.links.predecessors[start]
  while stack.pop() is some(id) {
    invariant every other: Id {
      failures.has(other) == (seen.has(other) and board.stages.get(other) == :failed)
    }

    // Nothing is found that isn't behind the start.
    invariant every failure: Id {
      if failures.has(failure) or is_behind_any(board, failure, stack) {
        is_behind_any(board, failure, board.links.predecessors[start])
      }
    }

    // Nothing is passed over.
    invariant are_reached(board, board.links.predecessors[start], seen, stack)
    invariant every other in seen {
      if board.stages.get(other) == :skipped {
        are_reached(board, known.get(other) else board.links.predecessors[other], seen, stack)
      }
    }

    match board.stages[id] {
      :failed => if seen.add(id) { failures.push(id) }
      :skipped => if seen.add(id) {
        stack.extend(known.get(id) else board.links.predecessors[id])
      }
      :open | :running | :succeeded | :withdrawn => {}
    }
  }

  prove every failure: Id {
    every id in board.links.predecessors[start] {
      if is_behind(board, failure, id) { failures.has(failure) }
    }
  } by {
    search_is_complete(board, known, seen, failure, id)
  }

  failures.sort()
  failures
}

// Whether `failure` has failed, and either is this task or leads to it through skipped tasks alone.
pub spec fn is_behind(board: Board, failure: Int, id: Id) -> Bool {
  decreases board.links.levels.at(id)
  claim if result { board.stages.get(failure) == :failed }

  match board.stages.get(id) {
    some(:failed) => id == failure
    some(:skipped) => any other in board.links.predecessors[id] { is_behind(board, failure, other) }
    else => false
  }
}

// Each skipped task here has exactly the failures that are behind it.
pub spec fn are_known(board: Board, known: Map<Id, List<Id>>) -> Bool {
  every id, failures in known {
    if board.stages.get(id) == :skipped {
      every failure: Id { failures.has(failure) == is_behind(board, failure, id) }
    }
  }
}
