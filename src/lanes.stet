// The ready tasks that need the same pools share a lane, whatever their amounts. Once a task is
// held, one of those pools is reserved, so the rest of its lane is held too, and reserves nothing.
// A release therefore only has to look at the first task of each lane.

part of ready_queue

fn ReadyQueue.lane_for(edit self, needed: [PoolId]) -> Size {
  claim result < @lanes.size and @combinations.key_at(result) == needed
  claim @lanes.size >= old @lanes.size and every lane in 0..old @lanes.size {
    @combinations.key_at(lane) == (old @combinations).key_at(lane)
      and @lanes[lane].items() == (old @lanes)[lane].items()
  }

  if @combinations.position(needed) is some(lane) { return lane }
  @combinations.add(needed)
  @lanes.push(Heap())
  @lanes.size - 1
}

fn ReadyQueue.has_more_entries_than(self, limit: Int) -> Bool {
  require limit >= 0

  var room = limit
  for lane in @lanes {
    if lane.size > room { return true }
    room -= lane.size
  }

  false
}

// Brings the chains up to date, and returns the first task of each lane.
fn ReadyQueue.line_up(edit self, board: Board) -> Heap<Entry> {
  proved require @is_valid() and @size() == board.stages.size
  proved require @has_sound_chains(board.links) and @is_current_but_for(board, [])
  spec order = (old self).line(board)
  claim never panics except [totals.add]
  claim @is_valid() and @has_sound_chains(board.links) and keeps_phases(old self, self)
  claim @is_lined_up(order) and is_heap(result.items(), goes_before)
  claim @has_firsts(order, result.items(), @lanes.size)

  @lengthen_chains(board)
  @add_entries(board)
  prove every id in 0..@size() {
    if @known(id) is some(chain) { chain == (old self).chain(board, id) }
  } by {
    known_chain_is_right(old self, self, board, id)
  }

  var firsts = List<Entry>()
  for lane in 0..@lanes.size {
    invariant @is_lined_up(order) and @has_firsts(order, firsts, lane)

    if @first_in(lane) is some(entry) { firsts.push(entry) }
  }

  Heap.of(firsts, goes_before)
}

fn ReadyQueue.first_in(edit self, lane: Size) -> Entry? {
  proved require lane < @lanes.size
  claim never panics
  claim keeps_good_entries(old self, self)
  claim if result is some(first) {
    first.id < @size()
      and @is_up_to_date(first, lane)
      and every entry in @lanes[lane].items() { not goes_before(entry, first) }
  } else {
    @lanes[lane].items().is_empty()
  }

  while @lanes[lane].peek() is some(entry) {
    invariant keeps_good_entries(old self, self)

    if @is_up_to_date(entry, lane) { return entry }
    @lanes[lane].pop(goes_before)
  }

  none
}

// Returns the lane's first task that needs more than is free, unless that comes after `last`.
fn ReadyQueue.first_misfit(self, pools: Pools, lane: Size, last: Entry) -> Entry? {
  proved require lane < @lanes.size and @has_lanes_for(pools)
  claim if result is some(first) {
    first.id < @size() and @is_up_to_date(first, lane) and not pools.fits(first.id)
  }

  claim every entry in @lanes[lane].items() {
    if @is_up_to_date(entry, lane) and not pools.fits(entry.id) and not goes_before(last, entry) {
      result is some(first) and not goes_before(entry, first)
    }
  }

  if @combinations.key_at(lane).is_empty() { return none }

  var found: Entry? = none
  for entry in @lanes[lane].unordered() {
    if goes_before(found else last, entry) { continue }
    if @is_up_to_date(entry, lane) and not pools.has_room_for(entry.id) { found = entry }
  }

  found
}

fn ReadyQueue.is_up_to_date(self, entry: Entry, lane: Size) -> Bool {
  rank = @ranks[entry.id]
  rank.phase is :ready and rank.chain == entry.chain and @lane_by_task[entry.id] == lane
}
