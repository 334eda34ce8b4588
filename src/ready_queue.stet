// Orders the ready tasks by their remaining chains.
//
// A task's chain is its own cost, plus the longest chain among its successors that are still
// waiting. So chains change as tasks are added, skipped or reopened. A change only forgets the
// chains that it may affect, and they're measured again when a ready task needs them.

import ./board { Board }
import ./links { Id }

type Phase = waiting | ready | closed

// If a task's chain is known, then so are the chains of its waiting successors.
type Rank { cost: u32, phase: Phase = :closed, chain: Int? = none }

type Entry { chain: Int, id: Id }

pub type ReadyQueue {
  ranks: List<Rank> = [],
  // An entry stays here when its task's chain or phase changes, and is dropped when it comes up.
  entries: Heap<Entry> = Heap(),
  // The ready tasks that need a new entry.
  unranked: List<Id> = [],
}

pub fn ReadyQueue.new() -> ReadyQueue { ReadyQueue {} }

pub fn ReadyQueue.add_task(edit self, cost: u32) { @ranks.push(Rank { cost }) }

pub fn ReadyQueue.add_again(edit self, id: Id, cost: u32) { @ranks[id] = Rank { cost } }

// Catches up with the board. Call it for each task whose stage or verdict may have changed.
pub fn ReadyQueue.notice(edit self, board: Board, id: Id) {
  phase = phase_of(board, id)
  previous = replace(edit @ranks[id].phase, phase)
  if phase == previous { return }
  if phase is :ready { @unranked.push(id) }
  if phase is :waiting or previous is :waiting {
    @forget_chains(board, board.links.predecessors[id])
  }
}

// Removes the ready task that has the longest chain.
pub fn ReadyQueue.pop(edit self, board: Board) -> Id? {
  while @unranked.pop() is some(id) {
    if @ranks[id].phase is :ready {
      chain = @measure(board, id)
      @entries.push(Entry { chain, id }, goes_before)
    }
  }

  while @entries.pop(goes_before) is some(entry) {
    edit rank = @ranks[entry.id]
    if rank.phase is :ready and rank.chain == entry.chain {
      rank.phase = :closed
      return entry.id
    }
  }

  none
}

fn goes_before(a: Entry, b: Entry) -> Bool { (-a.chain, a.id) < (-b.chain, b.id) }

fn phase_of(board: Board, id: Id) -> Phase {
  if board.is_ready(id) { :ready } else if board.stages[id] is :open { :waiting } else { :closed }
}

// Forgets the chains of these tasks, and the chains that run through them.
fn ReadyQueue.forget_chains(edit self, board: Board, take ids: List<Id>) {
  while ids.pop() is some(id) {
    if @ranks[id].chain.take() is none { continue }
    match @ranks[id].phase {
      :waiting => ids.extend(board.links.predecessors[id])
      :ready => @unranked.push(id)
      :closed => {}
    }
  }
}

// Returns a task's chain. This keeps its own stack, since a chain can be deeper than the call
// stack.
fn ReadyQueue.measure(edit self, board: Board, start: Id) -> Int {
  var stack: List<Id> = [start]
  while stack.pop() is some(id) {
    if @ranks[id].chain is not none { continue }

    // The task is visited again after any successors that haven't been measured.
    stack.push(id)
    var longest = 0
    for successor in board.links.successors[id] {
      if @ranks[successor].phase is not :waiting { continue }
      match @ranks[successor].chain {
        some(chain) => longest = max(longest, chain)
        none => stack.push(successor)
      }
    }

    if stack.last() == id { @ranks[id].chain = longest + @ranks[id].cost }
  }

  @ranks[start].chain else panic("the start is measured before it leaves the stack")
}
