// Orders the ready tasks by their remaining chains. A task's chain is its cost, plus the longest
// chain among its successors that are still waiting.
//
// Chains change as tasks are added, skipped or reopened, so the queue notes each change, and puts
// off the measuring until it's asked for the order. It's in three parts:
// - chains.stet measures each task's own chain, which stops short of any hub.
// - hubs.stet supplies the rest of a chain, for the few tasks whose changes would cost the most.
// - lanes.stet keeps the ready tasks in order, grouped by the pools that they need.

part chains, holds, hubs, lanes, proofs/chains, proofs/holds, proofs/hubs, proofs/ready_queue

import ./board { Board }
import ./links { Edge, Id, Links }
import ./pools { PoolId, Pools }
import ./totals

pub type Phase = waiting | ready | closed

// If a task's own chain is known, then so are those of its waiting successors, unless they're newly
// waiting or are hubs.
type Rank {
  cost: u32,
  phase: Phase = :closed,
  is_hub: Bool = false,
  own_chain: Int? = none,
  // At least this many successors give it that chain, so it stands until they've all stopped
  // waiting.
  ties: Int = 0,
}

// Whether its predecessors' own chains run on through the task.
fn Rank.is_followed(self) -> Bool { @phase is :waiting and not @is_hub }

// A ready task that's in line for a release, with its whole chain.
type Contender { chain: Int, id: Id }

pub type ReadyQueue {
  ranks: List<Rank> = [],
  // The tasks that have begun to wait, and so may lengthen their predecessors' chains.
  newly_waiting: List<Id> = [],

  combinations: Set<List<PoolId>> = Set(),
  // There's a lane for each combination, in which the ready tasks are ordered by their own chains.
  lanes: List<Heap<Entry>> = [],
  lane_by_task: List<Size> = [],
  // The ready tasks that need a new entry.
  unranked: List<Id> = [],

  hubs: Map<Id, Hub> = Map(),
  // The tasks whose own chains have yet to be offered to any hubs among their predecessors.
  unoffered: List<Id> = [],
  // The tasks whose chains `forget_chains` forgot in its latest call, in order. It's kept here so
  // that each call needn't allocate a list.
  forgotten: List<Id> = [],
  // For each task, about how much work has been caused by forgetting its chain.
  blame: List<Blame> = [],
  // A task that has earned enough blame to be made a hub.
  next_hub: Id? = none,
}
  claim every lane in @lanes {
    is_heap(lane.items(), is_longer) and every entry in lane.items() { entry.id < @ranks.size }
  }
  claim @combinations.size == @lanes.size
  claim @lane_by_task.size == @ranks.size and every lane in @lane_by_task { lane < @lanes.size }
  claim every id in @unranked { id < @ranks.size }
  claim every id in @newly_waiting { id < @ranks.size }
  claim every id in @unoffered { id < @ranks.size }
  claim every id in @forgotten { id < @ranks.size }
  claim @blame.size == @ranks.size and if @next_hub is some(id) { id < @ranks.size }

pub fn ReadyQueue.new() -> ReadyQueue { ReadyQueue {} }

pub fn ReadyQueue.add_task(edit self, cost: u32, needed: [PoolId]) {
  claim if (old self).has_every_ready_task() { @has_every_ready_task() }
  claim @size() == (old self).size() + 1 and every id: Id { @phase(id) == (old self).phase(id) }
  claim keeps_other_ranks(old self, self, (old self).size()) and @cost((old self).size()) == cost
  claim sets_lane(old self, self, (old self).size(), needed)

  @lane_by_task.push(@lane_for(needed))
  @ranks.push(Rank { cost })
  @blame.push(0)
}

pub fn ReadyQueue.add_again(edit self, id: Id, cost: u32, needed: [PoolId]) {
  claim if (old self).has_every_ready_task() { @has_every_ready_task() }
  claim @size() == (old self).size() and every other: Id {
    @phase(other) == if other == id { :closed } else { (old self).phase(other) }
  }

  claim keeps_other_ranks(old self, self, id) and @cost(id) == cost
  claim sets_lane(old self, self, id, needed)

  @lane_by_task[id] = @lane_for(needed)
  @ranks[id] = Rank { cost }
}

// Catches up with the board. Call it for each task whose stage or verdict may have changed.
pub fn ReadyQueue.notice(edit self, board: Board, id: Id) {
  proved require @is_sound(board.links)
  claim @is_sound(board.links) and sets_phase(old self, self, id, phase_by_rule(board, id))

  (previous, phase) = (@ranks[id].phase, phase_of(board, id))
  if phase == previous { return }

  // Only a waiting task can be a hub.
  if @ranks[id].is_hub { @retire_hub(board, id) }
  spec retired = self
  @set_phase(id, phase)
  @alert_hubs(board.links, id, previous)
  proof alerting_is_enough(retired, self, board.links, id)
  proof recount_ties(retired, self, board.links, id)
  spec alerted = self
  if previous is :waiting { @shorten_chains(board, id) }
  proof hubs_stay_sound(alerted, self, board.links)
}

fn ReadyQueue.set_phase(edit self, id: Id, phase: Phase) {
  proved require id < @size() and phase != @phase(id) and @has_every_ready_task()
  claim @has_every_ready_task()
  claim @newly_waiting == old @newly_waiting + if phase is :waiting { [id] } else { [] }
  claim @ranks == (old @ranks).with_item_at(id, (old @ranks)[id].in_phase(phase))

  previous = replace(edit @ranks[id].phase, phase)
  if phase is :ready { @unranked.push(id) }
  if phase is :waiting { @newly_waiting.push(id) }

  // A closed task's chain isn't kept up to date.
  if phase is :waiting or previous is :closed { @ranks[id].own_chain = none }
}

pub fn ReadyQueue.notice_all(edit self, board: Board, ids: [Id]) {
  proved require @is_sound(board.links)
  claim @is_sound(board.links) and catches_up(old self, self, board)
  claim every id: Id {
    @phase(id) == if ids.has(id) { phase_by_rule(board, id) } else { (old self).phase(id) }
  }

  for id in ids { @notice(board, id) }
}

// Removes the ready task that has the longest chain, among those that no pool holds.
pub fn ReadyQueue.pop(edit self, board: Board, pools: Pools) -> Id? {
  proved require @is_current(board) and @has_lanes_for(pools)
  spec order = (old self).line(board)
  claim never panics except [totals.add]
  claim @is_sound(board.links)
  claim if result is some(id) { order.goes_first(pools, id) } else { order.holds_all(pools) }
  claim if result is some(id) {
    (old self).phase(id) is :ready and sets_phase(old self, self, id, :closed)
  } else {
    keeps_phases(old self, self)
  }

  var line = @line_up(board), reserved = List.filled(pools.stocks.size, false)
  spec var passed = List<Id>()
  while line.pop(goes_before) is some(first) {
    invariant is_heap(line.items(), goes_before)
      and order.has_passed(pools, passed, reserved, line.items())
    invariant every id in passed { not order.may_release(pools, id) }
    invariant every id in 0..@size() {
      if order.is_ready(id) {
        passed.has(id) or order.is_blocked(pools, id) or @is_led_by(order, id, line.items())
      }
    }

    spec earlier = reserved
    is_held = pools.take_turn(first.id, edit reserved)
    proof turn_follows_the_rule(order, pools, passed, earlier, reserved, first.id)
    if not is_held {
      spec lined_up = self
      @ranks[first.id].phase = :closed
      proof closing_keeps_hubs(lined_up, self, board.links, first.id)
      return first.id
    }

    proof the_rest_of_the_lane_is_blocked(order, pools, first.id)
    spec passed += [first.id]
  }

  none
}

// Goes through the ready tasks up to this one, and returns those of its pools that are then
// reserved.
pub fn ReadyQueue.pools_holding(edit self, board: Board, pools: Pools, id: Id) -> List<PoolId> {
  proved require @is_current(board) and @has_lanes_for(pools)
  spec order = (old self).line(board)
  claim @is_sound(board.links) and keeps_phases(old self, self)
  claim every pool: PoolId { result.has(pool) == order.is_held_by(pools, id, pool) }

  if @ranks[id].phase is not :ready { return [] }

  var line = @line_up(board), reserved = List.filled(pools.stocks.size, false)
  own_chain = @ranks[id].own_chain else panic("a ready task has been measured")
  last = Contender { chain: @whole_chain(id, own_chain), id }
  spec var passed = List<Id>()
  while line.pop(goes_before) is some(first) and not goes_before(last, first) {
    invariant is_heap(line.items(), goes_before)
      and order.has_passed(pools, passed, reserved, line.items())
    invariant every other in passed { not order.is_ahead(id, other) }
    invariant every other in 0..@size() {
      order.is_accounted_for(pools, id, passed, other) or @is_led_by(order, other, line.items())
    }

    spec earlier = reserved
    is_held = pools.take_turn(first.id, edit reserved)
    proof turn_follows_the_rule(order, pools, passed, earlier, reserved, first.id)
    proof the_rest_of_the_lane_is_blocked(order, pools, first.id)
    spec passed += [first.id]
    prove every other in 0..@size() {
      order.is_accounted_for(pools, id, passed, other)
        or @is_led_by(order, other, line.items())
        or (not is_held and @lane_by_task[other] == @lane_by_task[first.id])
    }

    if is_held { continue }

    // This task is passed over, so a later one in its lane may still reserve a pool.
    next = @first_misfit(pools, @lane_by_task[first.id], last, proof_only(order)) else continue
    proof the_rest_of_the_lane_is_blocked(order, pools, next.id)
    prove pools.are_same_for(next.id, first.id) and not order.is_ahead(next.id, first.id)
    spec rest = line.items()
    line.push(next, goes_before)
    proof pushing_keeps_leaders(self, order, rest, line.items(), next)
  }

  pools.needed_by(id).filter(pool => reserved[pool])
}

// Does the measuring that the changes since the last call have put off.
fn ReadyQueue.refresh(edit self, board: Board) {
  proved require @is_current(board)
  claim never panics except [totals.add]
  claim @is_sound(board.links) and keeps_phases(old self, self)
  claim @is_lined_up((old self).line(board))

  // This is first, since the hubs decide where the own chains stop.
  @renew_hubs(board)
  spec renewed = self

  // This is the last step that forgets chains, so those that the rest measure will stand.
  @lengthen_chains(board)

  // These two pass the new chains on, to the lanes and to the hubs.
  @add_entries(board)
  proof hubs_stay_sound(renewed, self, board.links)
  @update_offers(board)

  // A hub takes its own chain from its offers, so it needs them all by now.
  @measure_hubs(board.links)
  proof lining_up_is_right(old self, self, board)
}

fn goes_before(a: Contender, b: Contender) -> Bool {
  a.chain > b.chain or (a.chain == b.chain and a.id < b.id)
}

fn phase_of(board: Board, id: Id) -> Phase {
  if board.is_ready(id) { :ready } else if board.stages[id] is :open { :waiting } else { :closed }
}

// The claims are written in terms of these definitions.

pub spec fn ReadyQueue.size(self) -> Int { @ranks.size }

pub spec fn ReadyQueue.phase(self, id: Int) -> Phase { @ranks.get(id)?.phase else :closed }

pub spec fn phase_by_rule(board: Board, id: Id) -> Phase {
  if board.may_start(id) {
    :ready
  } else if board.stages.get(id) == :open {
    :waiting
  } else {
    :closed
  }
}

// The queue has caught up with the board, apart from these tasks.
pub spec fn ReadyQueue.is_current_but_for(self, board: Board, ids: [Id]) -> Bool {
  @size() == board.stages.size
    and every id in 0..@size() { ids.has(id) or @phase(id) == phase_by_rule(board, id) }
}

pub spec fn keeps_phases(before: ReadyQueue, after: ReadyQueue) -> Bool {
  after.ranks.size == before.ranks.size and every id, rank in after.ranks {
    rank.phase == before.ranks[id].phase and rank.cost == before.ranks[id].cost
  }
}

pub spec fn sets_phase(before: ReadyQueue, after: ReadyQueue, id: Id, phase: Phase) -> Bool {
  after.ranks.size == before.ranks.size and every other, rank in after.ranks {
    rank.cost == before.ranks[other].cost
      and rank.phase == if other == id { phase } else { before.ranks[other].phase }
  }
}

pub spec fn catches_up(before: ReadyQueue, after: ReadyQueue, board: Board) -> Bool {
  after.ranks.size == before.ranks.size and every id, rank in after.ranks {
    rank.cost == before.ranks[id].cost
      and (rank.phase == before.ranks[id].phase or rank.phase == phase_by_rule(board, id))
  }
}

pub spec fn ReadyQueue.cost(self, id: Int) -> Int { @ranks.get(id)?.cost else 0 }

// A task's remaining chain, worked out from the board and the costs alone.
pub spec fn ReadyQueue.chain(self, board: Board, id: Id) -> Int {
  @cost(id) + @longest_after(board, id, board.links.successors.get(id)?.size else 0)
}

// The longest chain among those of a task's first `count` successors that are waiting.
spec fn ReadyQueue.longest_after(self, board: Board, id: Id, count: Int) -> Int {
  decreases (board.links.room_downstream(id), max(count, 0))

  successors = board.links.successors.get(id) else return 0
  next = successors.get(count - 1) else return 0
  others = @longest_after(board, id, count - 1)
  if phase_by_rule(board, next) is not :waiting { return others }
  max(others, @cost(next) + @longest_after(board, next, board.links.successors[next].size))
}

// Each task is in the lane for the pools that it needs.
pub spec fn ReadyQueue.has_lanes_for(self, pools: Pools) -> Bool {
  every id, lane in @lane_by_task {
    @combinations.keys().get(lane) is some(needed) and pools.are_needed_by(needed, id)
  }
}

pub spec fn sets_lane(before: ReadyQueue, after: ReadyQueue, id: Int, needed: [PoolId]) -> Bool {
  every other, lane in after.lane_by_task {
    if other == id {
      after.combinations.key_at(lane) == needed
    } else {
      before.lane_by_task.get(other) == lane
        and after.combinations.key_at(lane) == before.combinations.key_at(lane)
    }
  }
}
