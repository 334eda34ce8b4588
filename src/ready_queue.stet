// Orders the ready tasks by their remaining chains.
//
// A task's chain is its own cost, plus the longest chain among its successors that are still
// waiting. So chains change as tasks are added, skipped or reopened. A change only forgets the
// chains that it may affect, and they're measured again when a ready task needs them.

import ./board { Board }
import ./links { Id }

type Phase = waiting | ready | closed

// If a task's chain is known, then so are those of its waiting successors, unless they're newly
// waiting.
type Rank {
  cost: u32,
  phase: Phase = :closed,
  chain: Int? = none,
  // At least this many successors give it that chain, so it stands until they've all stopped
  // waiting.
  ties: Int = 0,
}

type Entry { chain: Int, id: Id }

pub type ReadyQueue {
  ranks: List<Rank> = [],
  // An entry stays here when its task's chain or phase changes, and is dropped when it comes up.
  entries: Heap<Entry> = Heap(),
  // The ready tasks that need a new entry.
  unranked: List<Id> = [],
  // The tasks that have begun to wait since the last pop.
  newly_waiting: List<Id> = [],
}

pub fn ReadyQueue.new() -> ReadyQueue { ReadyQueue {} }

pub fn ReadyQueue.add_task(edit self, cost: u32) { @ranks.push(Rank { cost }) }

pub fn ReadyQueue.add_again(edit self, id: Id, cost: u32) { @ranks[id] = Rank { cost } }

// Catches up with the board. Call it for each task whose stage or verdict may have changed.
pub fn ReadyQueue.notice(edit self, board: Board, id: Id) {
  phase = phase_of(board, id)
  previous = replace(edit @ranks[id].phase, phase)
  if phase == previous { return }
  if phase is :ready { @unranked.push(id) }
  if phase is :waiting {
    @ranks[id].chain = none
    @newly_waiting.push(id)
  }

  if previous is :waiting { @shorten_chains(board, id) }
}

// Removes the ready task that has the longest chain.
pub fn ReadyQueue.pop(edit self, board: Board) -> Id? {
  @lengthen_chains(board)
  @add_entries(board)
  while @entries.pop(goes_before) is some(entry) {
    edit rank = @ranks[entry.id]
    if rank.phase is :ready and rank.chain == entry.chain {
      rank.phase = :closed
      return entry.id
    }
  }

  none
}

fn goes_before(a: Entry, b: Entry) -> Bool { (-a.chain, a.id) < (-b.chain, b.id) }

fn phase_of(board: Board, id: Id) -> Phase {
  if board.is_ready(id) { :ready } else if board.stages[id] is :open { :waiting } else { :closed }
}

// Forgets the chains that relied on a task that has stopped waiting.
fn ReadyQueue.shorten_chains(edit self, board: Board, id: Id) {
  chain = @ranks[id].chain else return
  for predecessor in board.links.predecessors[id] {
    edit rank = @ranks[predecessor]
    if rank.chain != chain + rank.cost { continue }
    rank.ties -= 1
    if rank.ties <= 0 { @forget_chains(board, [predecessor]) }
  }
}

// Forgets the chains that the newly waiting tasks make longer.
fn ReadyQueue.lengthen_chains(edit self, board: Board) {
  ids = replace(edit @newly_waiting, []).filter(id => @ranks[id].phase is :waiting)

  // All are measured first, or a chain could be measured and forgotten once for each of them.
  for id in ids { _ = @measure(board, id) }
  for id in ids {
    // If this chain has been forgotten again, then so have its predecessors'.
    chain = @ranks[id].chain else continue
    outgrown = board.links.predecessors[id].filter(predecessor => {
      @ranks[predecessor].chain is some(known) and known < chain + @ranks[predecessor].cost
    })

    @forget_chains(board, outgrown)
  }
}

fn ReadyQueue.add_entries(edit self, board: Board) {
  // Starts afresh if most entries are out of date, so that they can't fill the memory.
  if @entries.size > 2 * @ranks.size {
    @entries.clear()
    @unranked = List.filled_by(@ranks.size, id => id)
  }

  while @unranked.pop() is some(id) {
    if @ranks[id].phase is :ready {
      chain = @measure(board, id)
      @entries.push(Entry { chain, id }, goes_before)
    }
  }
}

// Forgets the chains of these tasks, and the chains that run through them.
fn ReadyQueue.forget_chains(edit self, board: Board, take ids: List<Id>) {
  while ids.pop() is some(id) {
    if @ranks[id].chain.take() is none { continue }
    match @ranks[id].phase {
      :waiting => ids.extend(board.links.predecessors[id])
      :ready => @unranked.push(id)
      :closed => {}
    }
  }
}

// Returns a task's chain. This keeps its own stack, since a chain can be deeper than the call
// stack.
fn ReadyQueue.measure(edit self, board: Board, start: Id) -> Int {
  var stack: List<Id> = [start]
  while stack.pop() is some(id) {
    if @ranks[id].chain is not none { continue }

    // The task is visited again after any successors that haven't been measured.
    stack.push(id)
    var longest = 0, ties = 0
    for successor in board.links.successors[id] {
      if @ranks[successor].phase is not :waiting { continue }
      match @ranks[successor].chain {
        none => stack.push(successor)
        some(chain) if chain > longest => (longest, ties) = (chain, 1)
        some(chain) => ties += Int(chain == longest)
      }
    }

    if stack.last() == id {
      @ranks[id].chain = longest + @ranks[id].cost
      @ranks[id].ties = ties
    }
  }

  @ranks[start].chain else panic("the start is measured before it leaves the stack")
}
