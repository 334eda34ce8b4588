// Why the chains that the queue remembers are right. Each is at least as long as any waiting
// successor makes it, and enough of them make it that long.

part of ready_queue

// A closed task's chain isn't used, so it needn't be right.
spec fn ReadyQueue.known(self, id: Int) -> Int? {
  if @phase(id) is :closed { none } else { @ranks.get(id)?.own_chain }
}

// What a task adds to its predecessors' chains.
spec fn ReadyQueue.offer(self, id: Int) -> Int? { offer(@ranks, id) }

spec fn offer(ranks: [Rank], id: Int) -> Int? {
  rank = try ranks.get(id)
  if rank.is_followed() { rank.own_chain } else { none }
}

spec fn is_followed(ranks: [Rank], id: Int) -> Bool {
  ranks.get(id) is some(rank) and rank.is_followed()
}

spec fn count_offers(ranks: [Rank], ids: [Id], length: Int) -> Int {
  ids.count(id => offer(ranks, id) == length)
}

// How many successors give a task the chain that it has.
spec fn ReadyQueue.true_ties(self, links: Links, id: Int) -> Int {
  successors = links.successors.get(id) else return 0
  count_offers(@ranks, successors, (@known(id) else 0) - @cost(id))
}

// The task's chain isn't too long, if `more` successors count as giving it too.
spec fn ReadyQueue.is_reached(self, links: Links, id: Int, more: Int) -> Bool {
  if @known(id) is some(chain) {
    chain == @cost(id)
      or (chain > @cost(id) and 0 < @ranks[id].ties <= @true_ties(links, id) + more)
  }
}

// No chain is too long, if these predecessors count as still having an offer of this length.
spec fn ReadyQueue.are_reached_with(self, links: Links, length: Int?, predecessors: [Id]) -> Bool {
  every id in 0..@ranks.size {
    is_tied = length is some(offered) and @known(id) == offered + @cost(id)
    @is_reached(links, id, if is_tied { predecessors.count_of(id) } else { 0 })
  }
}

// The chain of `from` isn't too short for this successor.
spec fn ReadyQueue.allows_for(self, from: Int, to: Int) -> Bool {
  if @known(from) is some(chain) and is_followed(@ranks, to) {
    @offer(to) is some(length) and length + @cost(from) <= chain
  }
}

spec fn ReadyQueue.is_sound_but_for(self, links: Links, newcomers: [Id]) -> Bool {
  (every id in 0..@ranks.size { @is_reached(links, id, 0) })
    and every from, ids in links.successors {
      every to in ids { @allows_for(from, to) or newcomers.has(to) }
    }
}

pub spec fn ReadyQueue.has_sound_chains(self, links: Links) -> Bool {
  @is_sound_but_for(links, @newly_waiting) and @has_sound_hubs(links)
}

spec fn ReadyQueue.are_measured(self, ids: [Id]) -> Bool {
  every id in ids { not is_followed(@ranks, id) or @offer(id) is not none }
}

spec fn ReadyQueue.knows_successors(self, links: Links) -> Bool {
  every id, ids in links.successors { @known(id) is none or @are_measured(ids) }
}

spec fn ReadyQueue.is_longest(self, longest: Int, ties: Int, ids: [Id]) -> Bool {
  ties == count_offers(@ranks, ids, longest)
    and (longest == 0 or (longest > 0 and ties > 0))
    and every id in ids {
      if @offer(id) is some(length) { length <= longest }
    }
}

spec fn keeps_bounds(before: ReadyQueue, after: ReadyQueue, links: Links) -> Bool {
  every from, ids in links.successors {
    every to in ids {
      if before.allows_for(from, to) { after.allows_for(from, to) }
    }
  }
}

spec fn stays_sound(before: ReadyQueue, after: ReadyQueue, links: Links) -> Bool {
  keeps_bounds(before, after, links) and every id in 0..after.ranks.size {
    if before.is_reached(links, id, 0) { after.is_reached(links, id, 0) }
  }
}

// If a waiting task's chain has been forgotten, so have its predecessors', or they're among those
// left.
spec fn only_forgets(before: ReadyQueue, after: ReadyQueue, links: Links, left: [Id]) -> Bool {
  after.ranks.size == before.ranks.size and every id, rank in after.ranks {
    rank == before.ranks[id]
      or (rank == Rank { ..before.ranks[id], own_chain: none }
        and if rank.phase is :waiting {
          every other in links.predecessors_of(id) { after.known(other) is none or left.has(other) }
        })
  }
}

// Each chain that's still known rests on the same offers as before.
spec fn keeps_known_chains(before: ReadyQueue, after: ReadyQueue, links: Links) -> Bool {
  every id, ids in links.successors {
    if after.known(id) is not none {
      after.ranks.get(id) == before.ranks.get(id)
        and after.true_ties(links, id) == before.true_ties(links, id)
        and every other in ids { after.offer(other) == before.offer(other) }
    }
  }
}

proof fn forgetting_is_safe(before: ReadyQueue, after: ReadyQueue, links: Links) {
  require only_forgets(before, after, links, [])
  claim keeps_known_chains(before, after, links)

  prove every id, ids in links.successors {
    if after.known(id) is not none { after.true_ties(links, id) == before.true_ties(links, id) }
  } by {
    same_offers(before.ranks, after.ranks, ids, (after.known(id) else 0) - after.cost(id))
  }
}

proof fn same_offers(before: [Rank], after: [Rank], ids: [Id], length: Int) {
  require every id in ids { offer(after, id) == offer(before, id) }
  claim count_offers(after, ids, length) == count_offers(before, ids, length)
}

proof fn lose_one_offer(before: [Rank], after: [Rank], ids: [Id], length: Int, lost: Id) {
  require every id in ids { id == lost or offer(after, id) == offer(before, id) }
  claim count_offers(before, ids, length)
    <= count_offers(after, ids, length)
      + if offer(before, lost) == length { ids.count_of(lost) } else { 0 }

  if ids.size > 0 {
    lose_one_offer(before, after, ids[..ids.size - 1], length, lost)
  }
}

// When one task's offer changes, its predecessors lose at most the ties that it gave them.
proof fn recount_ties(before: ReadyQueue, after: ReadyQueue, links: Links, changed: Id) {
  require changed < links.successors.size
  require every id: Id { id == changed or after.offer(id) == before.offer(id) }
  claim every id, ids in links.successors {
    if after.known(id) is some(chain)
        and before.known(id) == chain
        and before.cost(id) == after.cost(id) {
      was_tied = before.offer(changed) == chain - after.cost(id)
      before.true_ties(links, id)
        <= after.true_ties(links, id)
          + if was_tied { links.predecessors[changed].count_of(id) } else { 0 }
    }
  } by {
    lose_one_offer(
      before.ranks,
      after.ranks,
      ids,
      (after.known(id) else 0) - after.cost(id),
      changed,
    )
  }
}

proof fn measuring_is_safe(
  before: ReadyQueue,
  after: ReadyQueue,
  links: Links,
  id: Id,
  longest: Int,
) {
  require before.size() == links.successors.size
    and id < before.size()
    and before.ranks[id].own_chain is none
  require keeps_phases(before, after) and every other: Id {
    if other == id {
      is_followed(after.ranks, id) == is_followed(before.ranks, id)
    } else {
      after.ranks.get(other) == before.ranks.get(other)
    }
  }

  require after.ranks[id].own_chain is some(chain) and chain == longest + after.cost(id)
  require before.is_longest(longest, after.ranks[id].ties, links.successors[id])
    and before.are_measured(links.successors[id])
  claim stays_sound(before, after, links)

  recount_ties(before, after, links, id)
}

proof fn longest_is_the_maximum(queue: ReadyQueue, board: Board, id: Id, count: Int) {
  require id < board.stages.size and 0 <= count <= board.links.successors[id].size
  claim every next in board.links.successors[id][..count] {
    if phase_by_rule(board, next) is :waiting {
      queue.chain(board, next) <= queue.longest_after(board, id, count)
    }
  }

  claim queue.longest_after(board, id, count) >= 0
  claim queue.longest_after(board, id, count) == 0
    or any next in board.links.successors[id][..count] {
      phase_by_rule(board, next) is :waiting
        and queue.chain(board, next) == queue.longest_after(board, id, count)
    }

  if count > 0 { longest_is_the_maximum(queue, board, id, count - 1) }
}

pub spec fn keeps_other_ranks(before: ReadyQueue, after: ReadyQueue, id: Int) -> Bool {
  keeps_lists(before, after)
    and not (after.ranks.get(id)?.is_hub else false)
    and every other: Id { other == id or is_same_task(before, after, other) }
}

// Only closed tasks have been added or changed.
pub spec fn keeps_open_ranks(before: ReadyQueue, after: ReadyQueue) -> Bool {
  keeps_lists(before, after) and after.size() >= before.size() and every id: Id {
    after.phase(id) == before.phase(id)
      and (is_same_task(before, after, id)
        or (after.ranks.get(id) is some(rank) and rank.phase is :closed and not rank.is_hub))
  }
}

spec fn keeps_lists(before: ReadyQueue, after: ReadyQueue) -> Bool {
  after.newly_waiting == before.newly_waiting
    and after.unoffered == before.unoffered
    and identical(after.hubs, before.hubs)
}

spec fn is_same_task(before: ReadyQueue, after: ReadyQueue, id: Id) -> Bool {
  after.ranks.get(id) == before.ranks.get(id)
    and after.lane_by_task.get(id) == before.lane_by_task.get(id)
}

// An edge to or from a closed task is no part of any chain, so it can be added.
pub proof fn linking_is_safe(before: ReadyQueue, after: ReadyQueue, earlier: Links, later: Links) {
  require before.has_sound_chains(earlier) and before.size() == earlier.successors.size
  require keeps_open_ranks(before, after) and links.keeps_successors(earlier, later)
  require every to, ids in later.predecessors {
    every from in ids {
      earlier.predecessors_of(to).has(from)
        or before.phase(from) is :closed
        or before.phase(to) is :closed
    }
  }

  claim after.has_sound_chains(later)

  relinking_keeps_hubs(before, after, earlier, later)
  prove every id in 0..after.ranks.size {
    if after.known(id) is not none { after.true_ties(later, id) >= before.true_ties(earlier, id) }
  } by {
    (ids, length) = (earlier.successors[id], (after.known(id) else 0) - after.cost(id))
    same_offers(before.ranks, after.ranks, ids, length)
    prove later.successors[id] == ids + later.successors[id][ids.size..]
  }
}

// It can be removed too.
pub proof fn isolating_is_safe(queue: ReadyQueue, earlier: Links, later: Links, closed: Set<Id>) {
  require queue.has_sound_chains(earlier) and every id in closed { queue.phase(id) is :closed }
  require later.successors.size == earlier.successors.size
  require every id, ids in later.successors {
    ids == links.spared(earlier.successors[id], id, closed)
  }

  claim queue.has_sound_chains(later)

  prove every id, ids in earlier.successors {
    if queue.known(id) is not none { queue.true_ties(later, id) == queue.true_ties(earlier, id) }
  } by {
    offers_are_spared(queue.ranks, ids, id, closed, (queue.known(id) else 0) - queue.cost(id))
  }
}

proof fn offers_are_spared(ranks: [Rank], ids: [Id], id: Id, closed: Set<Id>, length: Int) {
  require not closed.has(id) and every other in closed { offer(ranks, other) is none }
  claim count_offers(ranks, links.spared(ids, id, closed), length)
    == count_offers(ranks, ids, length)
}
