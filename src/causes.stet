// Traces skips back to the failures that began them. Causes aren't stored, so a later failure or a
// retry can't leave them out of date.

part proofs/causes

import graph
import ./board { Board }
import ./id_lists { IdLists, Union }
import ./links { Id }

// Up to this many skips each search the older skips for themselves. With more, it pays to work out
// the older ones' causes first.
const most_separate_searches = 16

// A longer list of causes is passed on whole from one skip to the next, and not one cause at a
// time.
const longest_short_list = 64

// Each skip has the number of a list, and skips with the same causes have the same one.
pub data Causes { lists: IdLists, numbers: Map<Id, Size> = Map() }

pub fn Causes.list(self, number: Size) -> [Id] { @lists.lists.key_at(number) }

// For each of these skipped tasks, finds the failed tasks that lead to it, either directly or
// through other skipped tasks. The result may have other skips too.
pub fn original_failures(board: Board, skipped: [Id]) -> Causes {
  claim result.are_right(board)

  wanted = Set.of(skipped)
  ids = if skipped.size > most_separate_searches {
    with_older_skips(board, skipped)
  } else {
    copy skipped
  }

  // Older skips get no more long lists once these have this many causes in all. Otherwise a chain
  // that gains a cause at each step would take memory that grows with the square of its length.
  room = longest_short_list * ids.size
  var known = Causes { lists: IdLists.new() }
  for id in upstream_first(board, ids) {
    invariant known.are_right(board)

    // A skip that only comes after another has that one's causes.
    if board.links.predecessors[id] is [only]
        and board.stages[only] is :skipped
        and known.numbers.get(only) is some(number) {
      known.numbers[id] = number
      continue
    }

    if not wanted.has(id) and needs_a_search(board, id, known) { continue }
    failures = trace_back(board, id, known)
    is_short = failures.lists.is_empty() and failures.ids.size <= longest_short_list
    if wanted.has(id) or is_short or known.lists.total_size <= room {
      number = known.lists.add(failures)
      known.numbers[id] = number
    }
  }

  known
}

// Returns these tasks, and the skips that lead to them through skipped tasks alone.
fn with_older_skips(board: Board, ids: [Id]) -> List<Id> {
  graph.reachable(ids, id => skipped_predecessors(board, id)).keys()
}

fn needs_a_search(board: Board, id: Id, known: Causes) -> Bool {
  skipped_predecessors(board, id).any(other => not known.numbers.has(other))
}

fn skipped_predecessors(board: Board, id: Id) -> List<Id> {
  board.links.predecessors[id].filter(other => board.stages[other] is :skipped)
}

// In this order, each task in a long run of skips can reuse its predecessors' answers.
fn upstream_first(board: Board, ids: [Id]) -> List<Id> {
  members = Set.of(ids)
  var edges = List<(Id, Id)>()
  for id in ids {
    for predecessor in board.links.predecessors[id] {
      if members.has(predecessor) { edges.push((id, predecessor)) }
    }
  }

  :sorted(order) = graph.dependency_order(ids, edges) else panic("loops are refused when added")
  order
}

fn trace_back(board: Board, start: Id, known: Causes) -> Union {
  proved require known.are_right(board)
  spec lists = known.lists.lists
  claim id_lists.is_among(result, lists)
  claim every failure: Id {
    result.has(failure, lists) == is_behind_any(board, failure, board.links.predecessors[start])
  }

  var failures = Union {}, seen = Set<Id>(), stack = copy board.links.predecessors[start]
  while stack.pop() is some(id) {
    invariant id_lists.is_among(failures, lists)

    // Nothing is found that isn't behind the start.
    invariant every failure: Id {
      if failures.has(failure, lists) or is_behind_any(board, failure, stack) {
        is_behind_any(board, failure, board.links.predecessors[start])
      }
    }

    // Nothing is passed over.
    invariant are_reached(board, board.links.predecessors[start], seen, stack)
    invariant every other in seen { is_followed(board, known, other, failures, seen, stack) }

    match board.stages[id] {
      :failed => if seen.add(id) { failures.ids.push(id) }
      :skipped => if seen.add(id) {
        match known.numbers.get(id) {
          none => stack.extend(board.links.predecessors[id])
          some(number) if known.list(number).size > longest_short_list =>
            failures.lists.push(number)
          some(number) => stack.extend(known.list(number))
        }
      }
      :open | :running | :succeeded | :withdrawn => {}
    }
  }

  prove every failure: Id {
    every id in board.links.predecessors[start] {
      if is_behind(board, failure, id) { failures.has(failure, lists) }
    }
  } by {
    search_is_complete(board, known, failures, seen, failure, id)
  }

  failures.ids.sort()
  failures.lists.sort()
  failures.lists.dedup()
  failures
}

// Whether `failure` has failed, and either is this task or leads to it through skipped tasks alone.
pub spec fn is_behind(board: Board, failure: Int, id: Id) -> Bool {
  decreases board.links.room_upstream(id)
  claim if result { board.stages.get(failure) == :failed }

  match board.stages.get(id) {
    some(:failed) => id == failure
    some(:skipped) => any other in board.links.predecessors[id] { is_behind(board, failure, other) }
    else => false
  }
}

// Each skipped task here has exactly the failures that are behind it.
pub spec fn Causes.are_right(self, board: Board) -> Bool {
  every id, number in @numbers {
    number < @lists.lists.size
      and if board.stages.get(id) == :skipped {
        every failure: Id { @list(number).has(failure) == is_behind(board, failure, id) }
      }
  }
}
