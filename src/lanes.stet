// The ready tasks that need the same pools share a lane, whatever their amounts. Once a task is
// held, one of those pools is reserved, so the rest of its lane is held too, and reserves nothing.
// A release therefore only has to look at the first task of each lane.

part of ready_queue

// A task in a heap that gives the longest first. The length only orders it within that heap, and
// the field that has the heap says what it measures.
type Entry { length: Int, id: Id }

fn is_longer(a: Entry, b: Entry) -> Bool {
  a.length > b.length or (a.length == b.length and a.id < b.id)
}

// Returns the first entry that's still good, and drops those that are ahead of it. Entries aren't
// removed when they go out of date, since finding one would take a search.
inline fn first_in(edit entries: Heap<Entry>, is_good: pure fn(Entry) -> Bool) -> Entry? {
  proved require is_heap(entries.items(), is_longer)
  claim is_heap(entries.items(), is_longer)
  claim every entry in entries.items() { (old entries).items().has(entry) }
  claim every entry in (old entries).items() { entries.items().has(entry) or not is_good(entry) }
  claim if result is some(first) {
    entries.items().has(first)
      and is_good(first)
      and every entry in entries.items() { not is_longer(entry, first) }
  } else {
    entries.items().is_empty()
  }

  while entries.peek() is some(entry) {
    invariant every other in (old entries).items() {
      entries.items().has(other) or not is_good(other)
    }

    if is_good(entry) { return entry }
    entries.pop(is_longer)
  }

  none
}

// Whether an entry's task is still ready, still in this lane, and still has the entry's length.
fn is_up_to_date(
  entry: Entry,
  length: Int?,
  lane: Size,
  ranks: [Rank],
  lane_by_task: [Size],
) -> Bool {
  ranks.get(entry.id)?.phase == :ready
    and length == entry.length
    and lane_by_task.get(entry.id) == lane
}

fn ReadyQueue.lane_for(edit self, needed: [PoolId]) -> Size {
  claim result < @lanes.size and @combinations.key_at(result) == needed
  claim @lanes.size >= old @lanes.size and every lane in 0..old @lanes.size {
    @combinations.key_at(lane) == (old @combinations).key_at(lane)
      and @lanes[lane].items() == (old @lanes)[lane].items()
  }

  if @combinations.position(needed) is some(lane) { return lane }
  @combinations.add(needed)
  @lanes.push(Heap())
  @lanes.size - 1
}

// Gives each ready task that needs one an entry in its lane.
fn ReadyQueue.add_entries(edit self, board: Board) {
  proved require @size() == board.stages.size and @has_every_ready_task()
  claim never panics except [totals.add]
  claim keeps_tasks(old self, self) and @unranked.is_empty()
  claim stays_sound(old self, self, board.links)

  // Starts afresh if most entries are out of date, so that they can't fill the memory.
  if @has_more_entries_than(2 * @ranks.size) {
    for edit lane in @lanes { lane.clear() }
    @unranked = List.filled_by(@ranks.size, id => id)
  }

  while @unranked.pop() is some(id) {
    invariant stays_sound(old self, self, board.links)

    if @ranks[id].phase is :ready {
      chain = @measure(board, id)
      @lanes[@lane_by_task[id]].push(Entry { length: chain, id }, is_longer)
    }
  }
}

fn ReadyQueue.has_more_entries_than(self, limit: Int) -> Bool {
  require limit >= 0

  var room = limit
  for lane in @lanes {
    if lane.size > room { return true }
    room -= lane.size
  }

  false
}

// Brings the chains up to date, and returns the first task of each lane.
fn ReadyQueue.line_up(edit self, board: Board) -> Heap<Contender> {
  proved require @is_current(board)
  spec order = (old self).line(board)
  claim never panics except [totals.add]
  claim @is_sound(board.links) and keeps_phases(old self, self)
  claim @is_lined_up(order) and is_heap(result.items(), goes_before)
  claim @has_firsts(order, result.items())

  @refresh(board)
  var firsts = @firsts_by_own_chain(proof_only(order))

  // Most runs have no hubs, so they're kept out of the loop over the lanes.
  if @hubs.is_empty() { return Heap.of(firsts, goes_before) }
  spec own_firsts = firsts
  for at in 0..firsts.size {
    invariant @is_lined_up(order)
      and @has_sound_hubs(board.links)
      and firsts.size == own_firsts.size
    invariant every done in 0..at {
      @is_first(order, firsts[done])
        and @lane_by_task.get(firsts[done].id) == @lane_by_task.get(own_firsts[done].id)
    }

    invariant every later in at..firsts.size { firsts[later] == own_firsts[later] }

    firsts[at] = @first_with_hubs(firsts[at], proof_only(order), proof_only(board.links))
  }

  Heap.of(firsts, goes_before)
}

// Returns the task of each lane that would be first if its own chain were its whole chain.
fn ReadyQueue.firsts_by_own_chain(edit self, order: ProofOnly<Line>) -> List<Contender> {
  proved require @is_lined_up(order)
  claim never panics
  claim @is_lined_up(order) and @has_own_firsts(order, result, @lanes.size)

  var firsts = List<Contender>()
  for lane in 0..@lanes.size {
    invariant @is_lined_up(order) and @has_own_firsts(order, firsts, lane)

    // There may be thousands of empty lanes, and this is the quickest way past them.
    if @lanes[lane].is_empty() { continue }
    entry = @first_by_own_chain(lane) else continue
    firsts.push(Contender { chain: entry.length, id: entry.id })
  }

  firsts
}

// Returns the true first task of a lane, with its whole chain. That's either `own`, which is first
// by its own chain, or the first by its distance from some hub. If `own` has a longer chain through
// a hub, that hub's first task takes its place.
fn ReadyQueue.first_with_hubs(
  edit self,
  own: Contender,
  order: ProofOnly<Line>,
  links: ProofOnly<Links>,
) -> Contender {
  proved require @is_lined_up(order) and @has_sound_hubs(links) and @is_own_first(order, own)
  claim never panics except [totals.add]
  claim @is_lined_up(order) and @has_sound_hubs(links)
  claim @is_first(order, result) and @lane_by_task.get(result.id) == @lane_by_task.get(own.id)

  lane = @lane_by_task[own.id]
  var first = own
  spec earlier = self
  for _, edit hub in @hubs {
    invariant every other: Id { @hubs.has(other) == earlier.hubs.has(other) }
    invariant every other, done in @hubs {
      keeps_up_to_date_entries(earlier.hubs[other], done, @ranks, @lane_by_task)
        and (_rest.has(other) or done.is_led_by(first, lane, @ranks, @lane_by_task))
    }

    invariant not goes_before(own, first)
      and order.is_ready(first.id)
      and @lane_by_task.get(first.id) == lane
      and first.chain <= order.chain(first.id)

    if hub.first_by_distance(lane, @ranks, @lane_by_task) is some(rival)
        and goes_before(rival, first) {
      first = rival
    }
  }

  proof dropping_keeps_hubs(earlier, self, links, order)
  prove every id, other in @lane_by_task {
    if order.is_ready(id) and other == lane { not is_ahead(order.chain(id), id, first) }
  } by {
    prove every hub_id, hub in @hubs {
      if order.is_ready(id) and other == lane and hub.distances.get(id) is some(length) {
        hub.has_entry(lane, Entry { length, id })
          and not is_ahead(length + hub.own_chain, id, first)
      }
    }
  }

  first
}

fn ReadyQueue.first_by_own_chain(edit self, lane: Size) -> Entry? {
  proved require lane < @lanes.size
  claim never panics
  claim keeps_good_entries(old self, self)
  claim if result is some(first) {
    first.id < @size()
      and is_up_to_date(first, @ranks[first.id].own_chain, lane, @ranks, @lane_by_task)
      and every entry in @lanes[lane].items() { not is_longer(entry, first) }
  } else {
    @lanes[lane].items().is_empty()
  }

  first_in(edit @lanes[lane], entry => {
    is_up_to_date(entry, @ranks[entry.id].own_chain, lane, @ranks, @lane_by_task)
  })
}

// Returns the lane's first task that needs more than is free, unless that comes after `last`.
fn ReadyQueue.first_misfit(
  self,
  pools: Pools,
  lane: Size,
  last: Contender,
  order: ProofOnly<Line>,
) -> Contender? {
  proved require lane < @lanes.size and @has_lanes_for(pools)
  proved require @is_lined_up(order) and order.are_true([last])
  claim if result is some(first) {
    order.are_true([first]) and @lane_by_task.get(first.id) == lane and not pools.fits(first.id)
  }

  claim every id, other in @lane_by_task {
    if order.is_ready(id)
        and other == lane
        and not pools.fits(id)
        and not order.is_ahead(last.id, id) {
      result is some(first) and not order.is_ahead(id, first.id)
    }
  }

  if @combinations.key_at(lane).is_empty() { return none }

  has_hubs = not @hubs.is_empty()
  var found: Contender? = none
  for at, entry in @lanes[lane].unordered() {
    invariant if found is some(first) {
      order.are_true([first]) and @lane_by_task.get(first.id) == lane and not pools.fits(first.id)
    }

    invariant every done in @lanes[lane].unordered()[..at] {
      if is_up_to_date(done, @ranks[done.id].own_chain, lane, @ranks, @lane_by_task)
          and not pools.fits(done.id)
          and not order.is_ahead(last.id, done.id) {
        found is some(first) and not order.is_ahead(done.id, first.id)
      }
    }

    chain = if has_hubs { @whole_chain(entry.id, entry.length) } else { entry.length }
    contender = Contender { chain, id: entry.id }
    if goes_before(found else last, contender) { continue }
    if is_up_to_date(entry, @ranks[entry.id].own_chain, lane, @ranks, @lane_by_task)
        and not pools.has_room_for(entry.id) {
      found = contender
    }
  }

  found
}
