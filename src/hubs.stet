// A waiting task whose chain keeps changing, at great cost, is made a hub. Other tasks' own chains
// then stop short of it. It keeps each task's distance from it instead, and the ready ones in order
// of that distance, so a change to the hub's chain leaves all of those as they are.
//
// A task's whole chain is its own chain, or its distance from a hub plus that hub's own chain,
// whichever is the longest. So which tasks are hubs only affects the speed.

part of ready_queue

// A task is made a hub once it has caused as much work as this many passes over the tasks.
const patience = 8

// Each release looks at every hub.
const most_hubs = 16

type Blame = Int where 0 <= it <= 1 << 60

type Hub {
  // This is as of the last release, and stops short of other hubs. The hub's rank has none.
  own_chain: Int = 0,
  // Its successors' own chains, so that it needn't go through them all when the longest leaves.
  offers: Heap<Entry> = Heap(),
  // The longest chain from each task that leads here through waiting ones, without the hub's cost.
  distances: Map<Id, Int> = Map(),
  // These are numbered as the queue's are, and order the ready tasks by their distances.
  lanes: Map<Size, Heap<Entry>> = Map(),
  // The tasks whose distances may have changed.
  due: List<Id>,
  // How many more tasks and edges it may look at. It's then retired, in case it no longer pays.
  allowance: Int,
}
  claim is_heap(@offers.items(), is_longer)
  claim every _, lane in @lanes { is_heap(lane.items(), is_longer) }

// ## Choosing hubs

// Blames each task whose chain has just been forgotten for the work of measuring it again, and for
// the tasks that were forgotten after it.
fn ReadyQueue.share_blame(edit self, links: Links) {
  proved require @size() == links.successors.size
  claim never panics

  for at, id in @forgotten {
    if not @ranks[id].is_followed() { continue }
    blame = @blame[id] + links.successors[id].size + (@forgotten.size - at)
    if blame < patience * @ranks.size {
      @blame[id] = blame
      continue
    }

    // Once it's a hub, the tasks before it should have less to answer for.
    @next_hub = id
    for other in @forgotten[at..] { @blame[other] = 0 }
    return
  }
}

// Retires the hubs that have used up their allowances, and makes any new one.
fn ReadyQueue.renew_hubs(edit self, board: Board) {
  proved require @is_sound(board.links)
  claim never panics
  claim keeps_phases(old self, self) and @is_sound(board.links)

  for id in @hubs.keys() {
    is_crowded = @next_hub is not none and @hubs.size >= most_hubs
    if @hubs.get(id) is some(hub) and (hub.allowance < 0 or is_crowded) { @retire_hub(board, id) }
  }

  if @next_hub is some(id) and @ranks[id].is_followed() { @make_hub(board, id) }
  @next_hub = none
}

fn ReadyQueue.make_hub(edit self, board: Board, id: Id) {
  proved require @is_sound(board.links) and id < @size() and @ranks[id].is_followed()
  claim never panics
  claim keeps_phases(old self, self) and @is_sound(board.links)

  @forget_chains(board, [id])
  proof hubs_stay_sound(old self, self, board.links)
  spec earlier = self
  @ranks[id].is_hub = true
  @hubs[id] = Hub { due: [id], allowance: patience * (@ranks.size + board.links.edge_count) }
  @unoffered.extend(board.links.successors[id])
  proof recount_ties(earlier, self, board.links, id)
  proof distances_stay_sound(earlier, self, board.links)
}

// The task counts as newly waiting, since its predecessors' own chains now have to run through it.
fn ReadyQueue.retire_hub(edit self, board: Board, id: Id) {
  proved require @is_sound(board.links) and @hubs.has(id)
  claim never panics
  claim not @hubs.has(id)
  claim keeps_phases(old self, self) and @is_sound(board.links)

  @hubs.retain((other, _) => other != id)
  @ranks[id].is_hub = false
  @ranks[id].own_chain = none
  @newly_waiting.push(id)
  @unoffered.push(id)
  proof recount_ties(old self, self, board.links, id)
  proof distances_stay_sound(old self, self, board.links)
}

// ## Keeping them up to date

// Tells the hubs that a task has left its previous phase.
fn ReadyQueue.alert_hubs(edit self, links: Links, id: Id, previous: Phase) {
  proved require @size() == links.successors.size and id < @size()
  claim are_alerted(old self, self, links, id, previous)

  is_waiting = @ranks[id].phase is :waiting
  if is_waiting { @unoffered.push(id) }

  // A distance only runs through waiting tasks, so no other change affects the predecessors'.
  predecessors: [Id] = if is_waiting or previous is :waiting { links.predecessors[id] } else { [] }
  for _, edit hub in @hubs { hub.alert(id, predecessors) }
}

fn Hub.alert(edit self, id: Id, predecessors: [Id]) {
  claim is_alerted(old self, self, id, predecessors)

  @due.push(id)
  if not predecessors.is_empty() and @distances.has(id) { @due.extend(predecessors) }
}

// Measures the unoffered tasks that follow a hub, and gives it their own chains.
fn ReadyQueue.update_offers(edit self, board: Board) {
  proved require @is_sound(board.links)
  claim never panics except [totals.add]
  claim only_measures(old self, self) and @is_sound(board.links)
  claim @unoffered.is_empty()

  if @hubs.is_empty() { @unoffered.clear() }
  while @unoffered.last() is some(id) {
    invariant only_measures(old self, self) and @is_sound(board.links)

    if @ranks[id].is_followed() { @offer_to_hubs(board, id) }
    spec offered = self
    _ = @unoffered.pop()

    // Stating this keeps the proof quick.
    prove every hub_id, hub in @hubs {
      hub.has_offers(hub_id, @ranks, board.links, @unoffered)
    } by {
      prove hub.has_offers(hub_id, @ranks, board.links, offered.unoffered)
      prove every other in offered.unoffered { other == id or @unoffered.has(other) }
    }
  }
}

fn ReadyQueue.offer_to_hubs(edit self, board: Board, id: Id) {
  proved require @is_sound(board.links) and id < @size() and @ranks[id].is_followed()
  claim never panics except [totals.add]
  claim only_measures(old self, self) and @is_sound(board.links)
  claim every other in board.links.predecessors[id] { @is_offered(id, other) }

  for other in board.links.predecessors[id] {
    invariant only_measures(old self, self) and @is_sound(board.links)

    if not @ranks[other].is_hub { continue }
    spec earlier = self
    chain = @measure(board, id)
    proof hubs_stay_sound(earlier, self, board.links)
    @add_offer(other, Entry { length: chain, id }, proof_only(board.links))
  }
}

fn ReadyQueue.add_offer(edit self, hub_id: Id, entry: Entry, links: ProofOnly<Links>) {
  proved require @has_sound_hubs(links) and @hubs.has(hub_id) and @offer(entry.id) == entry.length
  claim never panics
  claim @has_sound_hubs(links)
  claim every other: Id {
    if other == hub_id or (old self).is_offered(entry.id, other) { @is_offered(entry.id, other) }
  }

  edit hub = @hubs[hub_id]
  hub.offers.push(entry, is_longer)
  hub.spend(1)
}

fn ReadyQueue.measure_hubs(edit self, links: Links) {
  proved require @size() == links.successors.size and @has_sound_hubs(links)
  proved require @unoffered.is_empty()
  claim never panics except [totals.add]
  claim @has_sound_hubs(links) and @has_measured_hubs(links)

  for id, edit hub in @hubs {
    hub.measure_chain(id, @ranks, links)
    hub.measure_distances(id, @ranks, @lane_by_task, links)
  }
}

fn Hub.measure_chain(edit self, own_id: Id, ranks: [Rank], links: Links) {
  proved require own_id < ranks.size and ranks.size == links.successors.size
  proved require @has_offers(own_id, ranks, links, [])
  claim never panics except [totals.add]
  claim @has_offers(own_id, ranks, links, []) and is_chain_of(@own_chain, own_id, ranks, links)

  @own_chain = ranks[own_id].cost
  while @offers.peek() is some(entry) {
    invariant @has_offers(own_id, ranks, links, [])

    is_still_offered = ranks.get(entry.id) is some(rank)
      and rank.is_followed()
      and rank.own_chain == entry.length
      and links.has(Edge { from: own_id, to: entry.id })
    if is_still_offered {
      @own_chain = totals.add(entry.length, ranks[own_id].cost)
      return
    }

    @offers.pop(is_longer)
  }
}

// Measures the distances that are due, and those that they change in turn. The deepest tasks go
// first, so that none is measured twice.
fn Hub.measure_distances(edit self, own_id: Id, ranks: [Rank], lane_by_task: [Size], links: Links) {
  proved require ranks.size == links.successors.size and lane_by_task.size == ranks.size
  proved require @is_right_but_for(@due, own_id, ranks, lane_by_task, links)
  claim never panics except [totals.add]
  claim @is_right_but_for([], own_id, ranks, lane_by_task, links) and @due.is_empty()

  var due = Heap<Id>(), last: Id? = none
  links.push_by_depth(edit due, replace(edit @due, []))
  while links.pop_deepest(edit due) is some(id) {
    invariant @is_right_but_for(due.items(), own_id, ranks, lane_by_task, links)
    invariant if last is some(done) { @is_right_at(done, own_id, ranks, lane_by_task, links) }

    if last == id or ranks[id].phase is :closed { continue }
    last = id
    @spend(1 + links.successors[id].size)
    is_changed = @measure_distance(id, own_id, ranks, lane_by_task, links)
    if is_changed and ranks[id].phase is :waiting {
      links.push_by_depth(edit due, links.predecessors[id])
    }
  }
}

// Works out a task's distance from its successors', and returns whether it has changed.
fn Hub.measure_distance(
  edit self,
  id: Id,
  own_id: Id,
  ranks: [Rank],
  lane_by_task: [Size],
  links: Links,
) -> Bool {
  proved require ranks.size == links.successors.size and lane_by_task.size == ranks.size
  proved require id < ranks.size
  claim never panics except [totals.add]
  claim @is_right_at(id, own_id, ranks, lane_by_task, links) and keeps_entries(old self, self)
  claim every other: Id {
    (result and other == id) or @distances.get(other) == (old @distances).get(other)
  }

  var longest: Int? = if id == own_id { 0 } else { none }
  for at, successor in links.successors[id] {
    invariant @is_distance(longest, id, own_id, ranks, links.successors[id][..at])

    if ranks[successor].phase is :waiting and @distances.get(successor) is some(rest) {
      distance = totals.add(rest, ranks[id].cost)
      longest = max(distance, longest else distance)
    }
  }

  distance = longest else return @distances.swap_remove(id) is not none
  if ranks[id].phase is :ready {
    @lanes.get_or_insert(lane_by_task[id], Heap()).push(Entry { length: distance, id }, is_longer)
  }

  is_changed = @distances.get(id) != distance
  @distances[id] = distance
  is_changed
}

fn Hub.spend(edit self, work: Int) {
  proved require work >= 0

  if @allowance >= 0 { @allowance -= work }
}

// ## Ranking with them

// Returns the lane's task that has the longest chain through this hub, with that chain.
fn Hub.first_by_distance(edit self, lane: Size, ranks: [Rank], lane_by_task: [Size]) -> Contender? {
  proved require lane_by_task.size == ranks.size
  claim never panics except [totals.add]
  claim keeps_up_to_date_entries(old self, self, ranks, lane_by_task)
  claim @is_led_by(result, lane, ranks, lane_by_task)
  claim if result is some(first) {
    first.id < ranks.size
      and ranks[first.id].phase is :ready
      and lane_by_task[first.id] == lane
      and @chain_from(first.id) == first.chain
  }

  edit entries = try @lanes.get(lane)
  first = try first_in(edit entries, entry => {
    is_up_to_date(entry, @distances.get(entry.id), lane, ranks, lane_by_task)
  })

  Contender { chain: totals.add(first.length, @own_chain), id: first.id }
}

fn ReadyQueue.whole_chain(self, id: Id, own_chain: Int) -> Int {
  claim @is_whole_chain(result, id, own_chain)

  var chain = own_chain
  for _, hub in @hubs {
    if hub.distances.get(id) is some(distance) { chain = max(chain, distance + hub.own_chain) }
  }

  chain
}
