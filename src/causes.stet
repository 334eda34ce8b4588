// Traces skips back to the failures that began them. Causes aren't stored, so a later failure or a
// retry can't leave them out of date.

part proofs/causes

import graph
import ./board { Board }
import ./id_lists { IdLists, Union }
import ./links { Id }

// Up to this many skips each search the older skips for themselves. With more, it pays to work out
// the older ones' causes first.
const most_separate_searches = 16

// A longer list of causes is passed on whole from one skip to the next, and not one cause at a
// time.
const longest_short_list = 64

// The older skips get no more long lists once all the lists have this many causes for each skip.
// Otherwise a chain that gains a cause at each step would take memory that grows with the square of
// its length.
const allowance_per_skip = 64

// Each skip has the number of a list, and skips with the same causes have the same one.
pub data Causes { lists: IdLists, numbers: Map<Id, Size> = Map() }

pub fn Causes.list(self, number: Size) -> [Id] { @lists.by_number.key_at(number) }

// For each of these skipped tasks, finds the failed tasks that lead to it, either directly or
// through other skipped tasks. The result may have other skips too.
pub fn original_failures(board: Board, skipped: [Id]) -> Causes {
  claim result.are_right(board)

  (wanted, ids) = (Set.of(skipped), skips_to_visit(board, skipped))
  var known = Causes { lists: IdLists.new() }
  for id in upstream_first(board, ids) {
    // Each skip can rely on the causes of those before it.
    invariant known.are_right(board)

    if known.number_passed_on(board, id) is some(number) {
      known.numbers[id] = number
    } else if wanted.has(id) {
      known.add(proof_only(board), id, trace_back(board, id, known))
    } else {
      known.add_if_cheap(board, id, allowance_per_skip * ids.size)
    }
  }

  known
}

fn skips_to_visit(board: Board, skipped: [Id]) -> List<Id> {
  if skipped.size > most_separate_searches {
    with_older_skips(board, skipped)
  } else {
    copy skipped
  }
}

// A skip that only comes after another has that one's list.
fn Causes.number_passed_on(self, board: Board, id: Id) -> Size? {
  [only] = board.links.predecessors[id] else return none
  if board.stages[only] is :skipped { @numbers.get(only) } else { none }
}

fn Causes.add(edit self, board: ProofOnly<Board>, id: Id, failures: Union) {
  proved require @are_right(board) and @are_behind(failures, board, id)
  claim @are_right(board)

  number = @lists.add(failures)
  @numbers[id] = number
}

// An older skip's causes only serve to shorten later searches. So it's left out if it would take a
// search of its own, or a long list when the allowance has been used up.
fn Causes.add_if_cheap(edit self, board: Board, id: Id, allowance: Int) {
  proved require @are_right(board)
  claim @are_right(board)

  if skipped_predecessors(board, id).any(other => not @numbers.has(other)) { return }
  failures = trace_back(board, id, self)
  is_short = failures.numbers.is_empty() and failures.ids.size <= longest_short_list
  if is_short or @lists.total_size <= allowance { @add(proof_only(board), id, failures) }
}

// Returns these tasks, and the skips that lead to them through skipped tasks alone.
fn with_older_skips(board: Board, ids: [Id]) -> List<Id> {
  graph.reachable(ids, id => skipped_predecessors(board, id)).keys()
}

fn skipped_predecessors(board: Board, id: Id) -> List<Id> {
  board.links.predecessors[id].filter(other => board.stages[other] is :skipped)
}

// In this order, each task in a long run of skips can reuse its predecessors' answers.
fn upstream_first(board: Board, ids: [Id]) -> List<Id> {
  members = Set.of(ids)
  var edges = List<(Id, Id)>()
  for id in ids {
    for predecessor in board.links.predecessors[id] {
      if members.has(predecessor) { edges.push((id, predecessor)) }
    }
  }

  :sorted(order) = graph.dependency_order(ids, edges) else panic("loops are refused when added")
  order
}

// Searches upstream for a skip's causes, and takes those of any known skip that it meets.
inline fn trace_back(board: Board, start: Id, known: Causes) -> Union {
  proved require known.are_right(board)
  spec lists = known.lists.by_number
  claim known.are_behind(result, board, start)

  var failures = Union {}, seen = Set<Id>(), stack = copy board.links.predecessors[start]
  while stack.pop() is some(id) {
    invariant id_lists.is_among(failures, lists)

    // Nothing is found that isn't behind the start.
    invariant every failure: Id {
      if failures.has(failure, lists) or is_behind_any(board, failure, stack) {
        is_behind_any(board, failure, board.links.predecessors[start])
      }
    }

    // Nothing is passed over.
    invariant are_reached(board, board.links.predecessors[start], seen, stack)
    invariant every other in seen { is_followed(board, known, other, failures, seen, stack) }

    match board.stages[id] {
      :failed => if seen.add(id) { failures.ids.push(id) }
      :skipped => if seen.add(id) {
        match known.numbers.get(id) {
          none => stack.extend(board.links.predecessors[id])
          some(number) if known.list(number).size > longest_short_list =>
            failures.numbers.push(number)
          some(number) => stack.extend(known.list(number))
        }
      }
      :open | :running | :succeeded | :withdrawn => {}
    }
  }

  prove every failure: Id {
    every id in board.links.predecessors[start] {
      if is_behind(board, failure, id) { failures.has(failure, lists) }
    }
  } by {
    search_is_complete(board, known, failures, seen, failure, id)
  }

  failures.ids.sort()
  failures.numbers.sort()
  failures.numbers.dedup()
  failures
}

// Whether `failure` has failed, and either is this task or leads to it through skipped tasks alone.
pub spec fn is_behind(board: Board, failure: Int, id: Id) -> Bool {
  decreases board.links.room_upstream(id)
  claim if result { board.stages.get(failure) == :failed }

  match board.stages.get(id) {
    some(:failed) => id == failure
    some(:skipped) => any other in board.links.predecessors[id] { is_behind(board, failure, other) }
    else => false
  }
}

// Each skipped task here has exactly the failures that are behind it.
pub spec fn Causes.are_right(self, board: Board) -> Bool {
  every id, number in @numbers {
    number < @lists.by_number.size
      and if board.stages.get(id) == :skipped {
        every failure: Id { @list(number).has(failure) == is_behind(board, failure, id) }
      }
  }
}
