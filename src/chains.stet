// Remembers the tasks' own chains, which are the only kind that this file deals with. A change only
// forgets the chains that it may affect, and they're measured again when a ready task or a hub
// needs them.

part of ready_queue

// Forgets the chains that relied on a task that has stopped waiting.
fn ReadyQueue.shorten_chains(edit self, board: Board, id: Id) {
  proved require @size() == board.stages.size
  proved require id < @size() and @phase(id) is not :waiting
  proved require @are_reached_with(board.links, @ranks[id].own_chain, board.links.predecessors[id])
  claim keeps_tasks(old self, self) and keeps_bounds(old self, self, board.links)
  claim @are_reached_with(board.links, none, [])

  chain = @ranks[id].own_chain else return
  for at, predecessor in board.links.predecessors[id] {
    invariant keeps_tasks(old self, self) and keeps_bounds(old self, self, board.links)
    invariant @are_reached_with(board.links, chain, board.links.predecessors[id][at..])

    if @ranks[predecessor].own_chain != chain + @ranks[predecessor].cost { continue }
    spec earlier = self
    @ranks[predecessor].ties -= 1
    proof recount_ties(earlier, self, board.links, id)
    if @ranks[predecessor].ties > 0 { continue }

    // There may be a great many ready ones, and no chain runs through those.
    if @ranks[predecessor].phase is :ready {
      spec untied = self
      @ranks[predecessor].own_chain = none
      @unranked.push(predecessor)
      proof forgetting_is_safe(untied, self, board.links)
    } else {
      @forget_chains(board, [predecessor])
    }
  }
}

// Forgets the chains that the newly waiting tasks make longer.
fn ReadyQueue.lengthen_chains(edit self, board: Board) {
  proved require @size() == board.stages.size and @is_sound_but_for(board.links, @newly_waiting)
  claim never panics except [totals.add]
  claim keeps_tasks(old self, self)
  claim @is_sound_but_for(board.links, []) and @newly_waiting.is_empty()

  ids = replace(edit @newly_waiting, []).filter(id => @ranks[id].is_followed())

  // All are measured first, or a chain could be measured and forgotten once for each of them.
  for at, id in ids {
    invariant only_measures(old self, self) and @is_sound_but_for(board.links, ids)
    invariant every done in ids[..at] { @offer(done) is not none }

    _ = @measure(board, id)
  }

  for at, id in ids {
    invariant keeps_tasks(old self, self) and @is_sound_but_for(board.links, ids[at..])
    invariant @knows_successors(board.links)

    // If this chain has been forgotten again, then so have its predecessors'.
    chain = @ranks[id].own_chain else continue
    outgrown = board.links.predecessors[id].filter(predecessor => {
      @ranks[predecessor].own_chain is some(known)
        and known < totals.add(chain, @ranks[predecessor].cost)
    })

    prove every other in board.links.predecessors[id] {
      outgrown.has(other) or @allows_for(other, id)
    }

    if not outgrown.is_empty() { @forget_chains(board, outgrown) }
  }
}

// Forgets the chains of these tasks, and the chains that run through them.
fn ReadyQueue.forget_chains(edit self, board: Board, take ids: List<Id>) {
  proved require @size() == board.stages.size and @has_all(ids)
  claim never panics
  claim keeps_tasks(old self, self)
  claim keeps_known_chains(old self, self, board.links)
  claim every id in ids { @known(id) is none }

  @forgotten.clear()
  while ids.pop() is some(id) {
    invariant only_forgets(old self, self, board.links, ids)
    invariant every other in old ids { @known(other) is none or ids.has(other) }
    invariant @has_all(ids) and keeps_phases(old self, self)
    invariant if (old self).has_every_ready_task() { @has_every_ready_task() }
    invariant every other, rank in @ranks { rank == (old @ranks)[other] or @forgotten.has(other) }

    if @ranks[id].own_chain.take() is none { continue }
    @forgotten.push(id)
    match @ranks[id].phase {
      :waiting => ids.extend(board.links.predecessors[id])
      :ready => @unranked.push(id)
      :closed => {}
    }
  }

  proof forgetting_is_safe(old self, self, board.links)
  @share_blame(board.links)
  @unoffered.extend(@forgotten)
}

// Returns a task's chain. This keeps its own stack, since a chain can be deeper than the call
// stack.
fn ReadyQueue.measure(edit self, board: Board, start: Id) -> Int {
  proved require @size() == board.stages.size and start < @size()
  claim never panics except [totals.add]
  claim only_measures(old self, self) and @ranks.get(start)?.own_chain == result
  claim stays_sound(old self, self, board.links)

  var stack: List<Id> = [start]
  while stack.pop() is some(id) {
    invariant only_measures(old self, self)
    invariant @ranks.get(start)?.own_chain is not none or stack.has(start)
    invariant @has_all(stack) and stays_sound(old self, self, board.links)

    if @ranks[id].own_chain is not none { continue }

    // The task is visited again after any successors that haven't been measured.
    stack.push(id)
    var longest = 0, ties = 0
    for at, successor in board.links.successors[id] {
      invariant @is_longest(longest, ties, board.links.successors[id][..at])
      invariant if stack.last() == id { @are_measured(board.links.successors[id][..at]) }

      if not @ranks[successor].is_followed() { continue }
      match @ranks[successor].own_chain {
        none => stack.push(successor)
        some(chain) if chain > longest => (longest, ties) = (chain, 1)
        some(chain) => ties += Int(chain == longest)
      }
    }

    if stack.last() == id {
      spec earlier = self
      @ranks[id].own_chain = totals.add(longest, @ranks[id].cost)
      @ranks[id].ties = ties
      proof measuring_is_safe(earlier, self, board.links, id, longest)
    }
  }

  @ranks[start].own_chain else panic("the start is measured before it leaves the stack")
}
