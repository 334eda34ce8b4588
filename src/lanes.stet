// The ready tasks that need the same pools share a lane, whatever their amounts. Once a task is
// held, one of those pools is reserved, so the rest of its lane is held too, and reserves nothing.
// A release therefore only has to look at the first task of each lane.

part of ready_queue

fn ReadyQueue.lane_for(edit self, needed: [PoolId]) -> Size {
  if @combinations.position(needed) is some(lane) { return lane }
  @combinations.add(needed)
  @lanes.push(Heap())
  @lanes.size - 1
}

fn ReadyQueue.count_entries(self) -> Int { @lanes.sum(lane => lane.size) }

// Brings the chains up to date, and returns the first task of each lane.
fn ReadyQueue.line_up(edit self, board: Board) -> Heap<Entry> {
  @lengthen_chains(board)
  @add_entries(board)
  prove every id in 0..@size() {
    if @known(id) is some(chain) { chain == (old self).chain(board, id) }
  } by {
    known_chain_is_right(old self, self, board, id)
  }

  var firsts = List<Entry>()
  for lane in 0..@lanes.size {
    if @first_in(lane) is some(entry) { firsts.push(entry) }
  }

  Heap.of(firsts, goes_before)
}

fn ReadyQueue.first_in(edit self, lane: Size) -> Entry? {
  while @lanes[lane].peek() is some(entry) {
    if @is_up_to_date(entry, lane) { return entry }
    @lanes[lane].pop(goes_before)
  }

  none
}

// Returns the lane's first task that needs more than is free, unless that comes after `last`.
fn ReadyQueue.first_misfit(self, pools: Pools, lane: Size, last: Entry) -> Entry? {
  if @combinations.key_at(lane).is_empty() { return none }

  var found: Entry? = none
  for entry in @lanes[lane].unordered() {
    if goes_before(found else last, entry) { continue }
    if @is_up_to_date(entry, lane) and not pools.has_room_for(entry.id) { found = entry }
  }

  found
}

fn ReadyQueue.is_up_to_date(self, entry: Entry, lane: Size) -> Bool {
  rank = @ranks[entry.id]
  rank.phase is :ready and rank.chain == entry.chain and @lane_by_task[entry.id] == lane
}
