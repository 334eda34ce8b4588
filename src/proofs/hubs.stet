// Why the ranks and the hubs together give each task's true chain.

part of ready_queue

// ## What a hub knows

spec fn Hub.distance_offered(self, ranks: [Rank], id: Id) -> Int? {
  if ranks.get(id)?.phase == :waiting { @distances.get(id) } else { none }
}

// It's the longest that any of these successors gives the task, or 0 for the hub itself.
spec fn Hub.is_distance(
  self,
  distance: Int?,
  id: Id,
  own_id: Id,
  ranks: [Rank],
  ids: [Id],
) -> Bool {
  cost = ranks.get(id)?.cost else 0
  (every next in ids {
    if @distance_offered(ranks, next) is some(rest) { distance is some(all) and rest + cost <= all }
  })
    and (id != own_id or (distance is some(all) and all >= 0))
    and if distance is some(all) {
      (id == own_id and all == 0)
        or any next in ids { @distance_offered(ranks, next) == all - cost }
    }
}

spec fn Hub.has_entry(self, lane: Size, entry: Entry) -> Bool {
  @lanes.get(lane) is some(entries) and entries.items().has(entry)
}

spec fn keeps_entries(before: Hub, after: Hub) -> Bool {
  every lane: Size, entry: Entry {
    if before.has_entry(lane, entry) { after.has_entry(lane, entry) }
  }
}

// If the task is open, its distance is right, and if it's ready, it has an entry with that
// distance.
spec fn Hub.is_right_at(
  self,
  id: Id,
  own_id: Id,
  ranks: [Rank],
  lane_by_task: [Size],
  links: Links,
) -> Bool {
  rank = ranks.get(id) else return true
  rank.phase is :closed
    or (links.successors.get(id) is some(ids)
      and @is_distance(@distances.get(id), id, own_id, ranks, ids)
      and if rank.phase is :ready and @distances.get(id) is some(length) {
        lane_by_task.get(id) is some(lane) and @has_entry(lane, Entry { length, id })
      })
}

spec fn Hub.is_right_but_for(
  self,
  due: [Id],
  own_id: Id,
  ranks: [Rank],
  lane_by_task: [Size],
  links: Links,
) -> Bool {
  (every id in due { id < ranks.size }) and every id: Id {
    due.has(id) or @is_right_at(id, own_id, ranks, lane_by_task, links)
  }
}

spec fn Hub.has_offer(self, ranks: [Rank], id: Id) -> Bool {
  offer(ranks, id) is some(length) and @offers.items().has(Entry { length, id })
}

spec fn Hub.has_offers(self, own_id: Id, ranks: [Rank], links: Links, unoffered: [Id]) -> Bool {
  links.successors.get(own_id) is some(ids) and every id in ids {
    not is_followed(ranks, id) or unoffered.has(id) or @has_offer(ranks, id)
  }
}

spec fn ReadyQueue.is_offered(self, id: Id, hub_id: Id) -> Bool {
  if @hubs.get(hub_id) is some(hub) { hub.has_offer(@ranks, id) }
}

spec fn ReadyQueue.has_sound_hubs(self, links: Links) -> Bool {
  (every id, rank in @ranks { rank.is_hub == @hubs.has(id) }) and every id, hub in @hubs {
    @phase(id) is :waiting
      and hub.has_offers(id, @ranks, links, @unoffered)
      and hub.is_right_but_for(hub.due, id, @ranks, @lane_by_task, links)
  }
}

// It's the task's cost, plus the longest chain among its successors that are followed.
spec fn is_chain_of(chain: Int, id: Id, ranks: [Rank], links: Links) -> Bool {
  ids = links.successors.get(id) else return false
  cost = ranks.get(id)?.cost else 0
  (every next in ids {
    if is_followed(ranks, next) { offer(ranks, next) is some(rest) and rest + cost <= chain }
  }) and (chain == cost or any next in ids { offer(ranks, next) == chain - cost })
}

spec fn ReadyQueue.has_measured_hubs(self, links: Links) -> Bool {
  every id, hub in @hubs {
    hub.due.is_empty() and is_chain_of(hub.own_chain, id, @ranks, links)
  }
}

// ## What leaves that true

// Chains have only been measured, or forgotten where the hubs will hear of it.
spec fn keeps_offers(before: ReadyQueue, after: ReadyQueue) -> Bool {
  (every id in before.unoffered { after.unoffered.has(id) }) and every id, rank in before.ranks {
    after.ranks.get(id) is some(now)
      and now.is_hub == rank.is_hub
      and (not rank.is_followed()
        or rank.own_chain is none
        or now.own_chain == rank.own_chain
        or after.unoffered.has(id))
  }
}

proof fn hubs_stay_sound(before: ReadyQueue, after: ReadyQueue, links: Links) {
  require before.has_sound_hubs(links)
    and keeps_phases(before, after)
    and keeps_offers(before, after)
  require identical(after.hubs, before.hubs) and after.lane_by_task == before.lane_by_task
  claim after.has_sound_hubs(links)

  distances_stay_sound(before, after, links)
}

proof fn distances_stay_sound(before: ReadyQueue, after: ReadyQueue, links: Links) {
  require before.has_sound_hubs(links) and keeps_phases(before, after)
  require after.lane_by_task == before.lane_by_task
  claim every id, hub in before.hubs {
    hub.is_right_but_for(hub.due, id, after.ranks, after.lane_by_task, links)
  }
}

proof fn closing_keeps_hubs(before: ReadyQueue, after: ReadyQueue, links: Links, id: Id) {
  require before.has_sound_hubs(links) and before.phase(id) is :ready
  require after.ranks == before.ranks.with_item_at(id, Rank { ..before.ranks[id], phase: :closed })
  require keeps_lists(before, after) and after.lane_by_task == before.lane_by_task
  claim after.has_sound_hubs(links)
}

// The task is due, and so are these predecessors if it has a distance.
spec fn is_alerted(before: Hub, after: Hub, id: Id, predecessors: [Id]) -> Bool {
  identical(after, Hub { ..before, due: after.due }) and every other: Id {
    after.due.has(other)
      == (before.due.has(other)
        or other == id
        or (before.distances.has(id) and predecessors.has(other)))
  }
}

// The hubs have been told that the task has left this phase, and are otherwise as they were.
spec fn are_alerted(
  before: ReadyQueue,
  after: ReadyQueue,
  links: Links,
  id: Id,
  previous: Phase,
) -> Bool {
  is_waiting = after.phase(id) is :waiting
  predecessors: [Id] = if is_waiting or previous is :waiting {
    links.predecessors_of(id)
  } else {
    []
  }

  after.unoffered == before.unoffered + (if is_waiting { [id] } else { [] })
    and (every other: Id { after.hubs.has(other) == before.hubs.has(other) })
    and every other, hub in after.hubs { is_alerted(before.hubs[other], hub, id, predecessors) }
}

proof fn alerting_is_enough(before: ReadyQueue, after: ReadyQueue, links: Links, id: Id) {
  require before.has_sound_hubs(links)
    and before.size() == links.successors.size
    and id < before.size()
    and not before.ranks[id].is_hub
  require after.ranks == before.ranks.with_item_at(id, before.ranks[id].in_phase(after.phase(id)))
    and after.lane_by_task == before.lane_by_task
  require are_alerted(before, after, links, id, before.phase(id))
  claim after.has_sound_hubs(links)

  prove every hub_id, hub in after.hubs {
    before.hubs.get(hub_id) is some(earlier)
      and hub.offers.items() == earlier.offers.items()
      and earlier.has_offers(hub_id, before.ranks, links, before.unoffered)
      and hub.has_offers(hub_id, after.ranks, links, after.unoffered)
  }

  prove every hub_id, hub in after.hubs {
    hub.is_right_but_for(hub.due, hub_id, after.ranks, after.lane_by_task, links)
  } by {
    earlier = before.hubs[hub_id]
    prove every other in 0..before.size() {
      hub.due.has(other) or hub.is_right_at(other, hub_id, after.ranks, after.lane_by_task, links)
    } by {
      prove earlier.due.has(other)
        or earlier.is_right_at(other, hub_id, before.ranks, before.lane_by_task, links)
    }
  }
}

// Only entries that are out of date have been dropped.
spec fn keeps_up_to_date_entries(
  before: Hub,
  after: Hub,
  ranks: [Rank],
  lane_by_task: [Size],
) -> Bool {
  identical(after, Hub { ..before, lanes: after.lanes }) and every lane: Size, entry: Entry {
    if before.has_entry(lane, entry)
        and is_up_to_date(entry, before.distances.get(entry.id), lane, ranks, lane_by_task) {
      after.has_entry(lane, entry)
    }
  }
}

proof fn dropping_keeps_hubs(before: ReadyQueue, after: ReadyQueue, links: Links, order: Line) {
  require before.has_sound_hubs(links) and before.is_lined_up(order)
  require identical(after, ReadyQueue { ..before, hubs: after.hubs })
  require every id: Id { after.hubs.has(id) == before.hubs.has(id) }
  require every id, hub in after.hubs {
    keeps_up_to_date_entries(before.hubs[id], hub, before.ranks, before.lane_by_task)
  }

  claim after.has_sound_hubs(links) and after.is_lined_up(order)

  prove after.has_sound_hubs(links)
  prove every id in 0..before.size() {
    if before.ranks[id].own_chain is some(own) and before.is_whole_chain(order.chain(id), id, own) {
      after.is_whole_chain(order.chain(id), id, own)
    }
  } by {
    prove every hub_id, hub in after.hubs {
      hub.chain_from(id) == before.hubs[hub_id].chain_from(id)
    }

    prove every hub_id, hub in before.hubs {
      after.hubs.get(hub_id) is some(now)
        and now.chain_from(id) == hub.chain_from(id)
        and any _, other in after.hubs { other.chain_from(id) == hub.chain_from(id) }
    }
  }
}

// Edges to and from closed tasks are nothing to the hubs.
proof fn relinking_keeps_hubs(before: ReadyQueue, after: ReadyQueue, earlier: Links, later: Links) {
  require before.has_sound_hubs(earlier) and keeps_open_ranks(before, after)
  require later.successors.size >= earlier.successors.size
  require every from, ids in earlier.successors {
    every to: Id {
      before.phase(from) is :closed
        or before.phase(to) is :closed
        or later.successors[from].has(to) == ids.has(to)
    }
  }

  claim after.has_sound_hubs(later)

  prove every id, rank in after.ranks { rank.is_hub == after.hubs.has(id) }
  prove every id, hub in after.hubs { hub.has_offers(id, after.ranks, later, after.unoffered) }
  prove every hub_id, hub in after.hubs {
    every id: Id {
      hub.due.has(id) or hub.is_right_at(id, hub_id, after.ranks, after.lane_by_task, later)
    }
  } by {
    prove hub.due.has(id) or hub.is_right_at(id, hub_id, before.ranks, before.lane_by_task, earlier)
    prove every next: Id {
      hub.distance_offered(after.ranks, next) == hub.distance_offered(before.ranks, next)
    }
  }
}

// ## Whole chains

spec fn Hub.chain_from(self, id: Id) -> Int? { (try @distances.get(id)) + @own_chain }

spec fn is_ahead(chain: Int, id: Id, other: Contender) -> Bool {
  chain > other.chain or (chain == other.chain and id < other.id)
}

// None of the lane's entries gives its task a chain that's ahead of this one.
spec fn Hub.is_led_by(
  self,
  first: Contender?,
  lane: Size,
  ranks: [Rank],
  lane_by_task: [Size],
) -> Bool {
  every entry: Entry {
    if @has_entry(lane, entry)
        and is_up_to_date(entry, @distances.get(entry.id), lane, ranks, lane_by_task) {
      first is some(leader) and not is_ahead(entry.length + @own_chain, entry.id, leader)
    }
  }
}

// It's the longest of the task's own chain, and those through the hubs.
spec fn ReadyQueue.is_whole_chain(self, whole: Int, id: Id, own: Int) -> Bool {
  own <= whole
    and (every _, hub in @hubs {
      if hub.chain_from(id) is some(chain) { chain <= whole }
    })
    and (own == whole or any _, hub in @hubs { hub.chain_from(id) == whole })
}

// The task's chain as far as any hub.
spec fn ReadyQueue.own_chain(self, id: Id) -> Int? {
  if @hubs.get(id) is some(hub) { hub.own_chain } else { @known(id) }
}

proof fn whole_chain_is_right(first: ReadyQueue, queue: ReadyQueue, board: Board, id: Id) {
  require first.is_current_but_for(board, []) and keeps_phases(first, queue)
  require queue.is_sound_but_for(board.links, [])
  require queue.has_sound_hubs(board.links) and queue.has_measured_hubs(board.links)
  decreases board.links.room_downstream(id)
  claim if queue.own_chain(id) is some(own) {
    queue.is_whole_chain(first.chain(board, id), id, own)
  }

  if queue.own_chain(id) is some(own) {
    ids = board.links.successors[id]
    whole = first.chain(board, id)
    prove queue.is_reached(board.links, id, 0)
    prove is_chain_of(own, id, queue.ranks, board.links)
    prove every next in ids {
      if queue.phase(next) is :waiting {
        queue.own_chain(next) is some(rest)
          and queue.is_whole_chain(first.chain(board, next), next, rest)
      }
    } by {
      whole_chain_is_right(first, queue, board, next)
    }

    longest_is_the_maximum(first, board, id, ids.size)
    prove own <= whole
    prove every hub_id, hub in queue.hubs {
      hub.is_distance(hub.distances.get(id), id, hub_id, queue.ranks, ids)
    } by {
      prove hub.is_right_at(id, hub_id, queue.ranks, queue.lane_by_task, board.links)
    }

    prove every _, hub in queue.hubs {
      if hub.chain_from(id) is some(chain) { chain <= whole }
    }
  }
}
