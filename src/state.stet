// What a tracker keeps, and the steps that its calls share.

part of readytasks

// What's kept about a task, apart from its place on the board and in the queue.
type Record {
  name: Text,
  parent: Id? = none,
  // Those that its latest attempt has added.
  children: List<Id> = [],
  // When it was added, and its latest attempt was released and ended, by the count of events.
  added_at: Int,
  released_at: Int = 0,
  ended_at: Int = 0,
}

// Its claims hold even partway through a call. Those that only hold between calls are on Tracker.
type State {
  board: Board,
  queue: ReadyQueue,
  pools: Pools,
  records: List<Record> = [],
  // This has the withdrawn tasks too.
  ids: Map<Text, Id> = Map(),
  // The edges that parents have taken over from their withdrawn children. No task named these.
  inherited: Set<Edge> = Set(),
  event_count: Int = 0,
}
  claim every record in @records {
    max(record.added_at, max(record.released_at, record.ended_at)) <= @event_count
  }
  claim @event_count >= 0 and every record in @records { record.added_at >= 0 }
  claim @queue.has_lanes_for(@pools) and @pools.has_peaks_for(@board.stages)
  // Names and ids correspond, one to one.
  claim @records.size == @board.stages.size and @records.size == @queue.size()
  claim every id, record in @records { @ids.get(record.name) == id }
  claim every name, id in @ids { @records.get(id) is some(record) and record.name == name }

fn State.new(pool_sizes: Map<Text, u32>) -> State {
  State { board: Board.new(), queue: ReadyQueue.new(), pools: Pools(pool_sizes) }
}

fn State.find(self, name: Str) -> Id? {
  claim result == if @is_at(name, :withdrawn) { none } else { @ids.get(name) }

  id = try @ids.get(name)
  if @exists(id) { id } else { none }
}

fn State.exists(self, id: Id) -> Bool {
  claim result
    == (@board.stages.get(id) is some(:open | :running | :succeeded | :failed | :skipped))

  id < @records.size and @board.stages[id] is not :withdrawn
}

fn State.count_event(edit self) -> Int {
  @event_count = totals.add(@event_count, 1)
  @event_count
}

fn State.running_id(self, attempt: Attempt) -> Id fails Refusal {
  id = @find(attempt.name) else fail :not_running(attempt)
  is_current = @board.stages[id] is :running and @board.attempts[id] == attempt.number
  if is_current { id } else { fail :not_running(attempt) }
}

// Acts on the tasks whose verdicts may have changed, by queueing or skipping them and what follows.
fn State.settle(edit self, affected: [Id]) -> List<Skip> {
  proved require @is_settled_but_for(affected)
  claim @is_settled_but_for([])
  claim @are_true(result) and @are_the_new_skips(result, old @board.stages)
  claim keeps_history(old self, self) and keeps_costs(old self, self)
  claim board.only_skips(old @board, @board)
  claim if (old self).is_consistent() { @is_consistent() }
  claim board.starts_nothing(old @board, @board)
    and board.skips_only_the_hopeless(old @board, @board)

  skipped = @board.spread_skips(affected).sorted()
  proof releases_outlast_progress(old self, self)
  notice_skips(edit @queue, proof_only(old @board), @board, affected, skipped)
  @explain(skipped)
}

// Has the queue catch up with the affected tasks, and with the successors of the new skips.
fn notice_skips(
  edit queue: ReadyQueue,
  before: ProofOnly<Board>,
  after: Board,
  affected: [Id],
  skipped: [Id],
) {
  proved require queue.is_sound(after.links) and queue.is_current_but_for(before, affected)
  proved require board.only_skips(before, after) and after.have_spread_from(skipped, affected)
  proved require every id, stage in after.stages { skipped.has(id) == (stage != before.stages[id]) }
  claim queue.is_sound(after.links) and ready_queue.catches_up(old queue, queue, after)
  claim queue.is_current_but_for(after, [])

  queue.notice_all(after, affected)
  spec var noticed = affected
  for at, id in skipped {
    invariant queue.is_sound(after.links) and ready_queue.catches_up(old queue, queue, after)
    invariant every other in noticed {
      queue.phase(other) == ready_queue.phase_by_rule(after, other)
    }

    invariant every other in affected { noticed.has(other) }
    invariant every done in skipped[..at] {
      done < after.stages.size
        and every other in after.links.successors[done] { noticed.has(other) }
    }

    queue.notice_all(after, after.links.successors[id])
    spec noticed += after.links.successors[id]
  }

  proof board.others_look_the_same(before, after, noticed)
}

fn State.explain(self, skipped: [Id]) -> List<Skip> {
  claim if every id in skipped { @board.stages.get(id) == :skipped } { @are_true(result) }
  claim every id, record in @records { has_skip(result, record.name) == skipped.has(id) }

  // Most calls skip nothing.
  if skipped.is_empty() { return [] }
  found = causes.original_failures(@board, skipped)
  names = @name_causes(found, skipped)
  skipped.map(id => Skip { name: @records[id].name, causes: names[found.numbers[id]] })
}

// Names the tasks in these skips' lists of causes, once for each list.
fn State.name_causes(self, found: Causes, skipped: [Id]) -> Map<Size, Frozen<List<Text>>> {
  claim every number, names in result { @are_names_in(found, number, names.value) }

  var named = Map<Size, Frozen<List<Text>>>()
  for id in skipped {
    number = found.numbers[id]
    if not named.has(number) { named[number] = Frozen.of(@names(found.list(number))) }
  }

  named
}

fn State.status_of(self, id: Id) -> Status {
  claim @records.get(id) is some(record) and @status_by_rule(record.name) == result

  match @board.stages[id] {
    :open => if @board.is_ready(id) { :ready } else { :waiting }
    :running => :running
    :succeeded => :succeeded
    :failed => :failed
    :skipped => :skipped
    :withdrawn => panic("only a task that exists has a status")
  }
}

fn State.describe_pool(self, pool: PoolId) -> Pool {
  proved require @pools.are_taken_by(@board.stages)
  claim @is_described_by(pool, result)

  stock = @pools.stocks[pool]
  Pool {
    name: @pools.sizes.key_at(pool),
    size: @pools.sizes.value_at(pool),
    free: stock.free,
    holders: stock.holders.keys().sorted().map(id => @latest_attempt(id)),
  }
}

fn State.names(self, ids: [Id]) -> List<Text> {
  claim every id, record in @records { result.has(record.name) == ids.has(id) }
  claim every name in result { @ids.get(name) is some(id) and ids.has(id) }

  ids.map(id => @records[id].name)
}

fn State.latest_attempt(self, id: Id) -> Attempt {
  Attempt { name: @records[id].name, number: @board.attempts[id] }
}

// The claims are written in terms of this definition.

// These are the names of just the tasks in the list that has this number.
spec fn State.are_names_in(self, found: Causes, number: Size, names: [Text]) -> Bool {
  number < found.lists.by_number.size
    and (every id, record in @records { names.has(record.name) == found.list(number).has(id) })
    and every name in names { @ids.get(name) is some(id) and found.list(number).has(id) }
}
