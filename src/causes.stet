// Traces skips back to the failures that began them. Causes aren't stored, so a later failure or a
// retry can't leave them out of date.

import graph
import ./board { Board }
import ./links { Id }

// For each of these skipped tasks, finds the failed tasks that lead to it, either directly or
// through other skipped tasks. Each list is sorted.
pub fn original_failures(board: Board, skipped: [Id]) -> Map<Id, List<Id>> {
  claim every _, failures in result {
    every id in failures { board.stages.get(id) == :failed }
  }

  var known = Map<Id, List<Id>>()
  for id in upstream_first(board, skipped) {
    failures = trace_back(board, id, known)
    known[id] = failures
  }

  known
}

// In this order, each task in a long run of skips can reuse its predecessors' answers.
fn upstream_first(board: Board, ids: [Id]) -> List<Id> {
  members = Set.of(ids)
  var edges = List<(Id, Id)>()
  for id in ids {
    for predecessor in board.links.predecessors[id] {
      if members.has(predecessor) { edges.push((id, predecessor)) }
    }
  }

  :sorted(order) = graph.dependency_order(ids, edges) else panic("loops are refused when added")
  order
}

fn trace_back(board: Board, start: Id, known: Map<Id, List<Id>>) -> List<Id> {
  claim every id in result { board.stages.get(id) == :failed }

  var failures = List<Id>(), seen = Set<Id>(), stack = copy board.links.predecessors[start]
  while stack.pop() is some(id) {
    match board.stages[id] {
      :failed => if seen.add(id) { failures.push(id) }
      :skipped => if seen.add(id) {
        stack.extend(known.get(id) else board.links.predecessors[id])
      }
      :open | :running | :succeeded | :withdrawn => {}
    }
  }

  failures.sort()
  failures
}
