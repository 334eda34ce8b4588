// What a tracker holds, and the steps that its calls share.

part of readytasks

// What's kept about a task, apart from its place on the board and in the queue.
type Record {
  name: Text,
  parent: Id? = none,
  // Those that its latest attempt has added.
  children: List<Id> = [],
  // When it was added, and its latest attempt was released and ended, by the count of events.
  added_at: Int,
  released_at: Int = 0,
  ended_at: Int = 0,
}

// Its claims hold even partway through a call. Those that only hold between calls are on Tracker.
type State {
  board: Board,
  queue: ReadyQueue,
  records: List<Record> = [],
  // This has the withdrawn tasks too.
  ids: Map<Text, Id> = Map(),
  event_count: Int = 0,
}
  claim every record in @records {
    max(record.added_at, max(record.released_at, record.ended_at)) <= @event_count
  }
  claim @event_count >= 0
  // Names and ids correspond, one to one.
  claim @records.size == @board.stages.size
  claim every id, record in @records { @ids.get(record.name) == id }
  claim every name, id in @ids { @records.get(id) is some(record) and record.name == name }

fn State.find(self, name: Str) -> Id? {
  id = try @ids.get(name)
  if @exists(id) { id } else { none }
}

fn State.exists(self, id: Id) -> Bool { id < @records.size and @board.stages[id] is not :withdrawn }

fn State.count_event(edit self) -> Int {
  @event_count += 1
  @event_count
}

fn State.running_id(self, attempt: Attempt) -> Id fails Refusal {
  id = @find(attempt.name) else fail :not_running(attempt)
  is_current = @board.stages[id] is :running and @board.attempts[id] == attempt.number
  if is_current { id } else { fail :not_running(attempt) }
}

// Acts on the tasks whose verdicts may have changed, by queueing or skipping them and what follows.
fn State.settle(edit self, affected: [Id]) -> List<Skip> {
  claim @are_true(result) and @are_the_new_skips(result, old @board.stages)
  claim keeps_history(old self, self)
  claim board.only_skips(old @board, @board)
  claim if (old self).is_consistent() { @is_consistent() }
  claim board.starts_nothing(old @board, @board)
    and board.skips_only_the_hopeless(old @board, @board)

  skipped = @board.spread_skips(affected).sorted()
  proof releases_outlast_progress(old self, self)
  proof founders_outlast_progress(old self, self)
  for id in affected { @queue.notice(@board, id) }
  for id in skipped {
    for successor in @board.links.successors[id] { @queue.notice(@board, successor) }
  }

  @explain(skipped)
}

fn State.explain(self, skipped: [Id]) -> List<Skip> {
  claim if every id in skipped { @board.stages.get(id) == :skipped } { @are_true(result) }
  claim every id, record in @records { has_skip(result, record.name) == skipped.has(id) }

  failures = causes.original_failures(@board, skipped)
  skipped.map(id => Skip { name: @records[id].name, causes: @names(failures[id]) })
}

fn State.status_of(self, id: Id) -> Status {
  match @board.stages[id] {
    :open => if @board.is_ready(id) { :ready } else { :waiting }
    :running => :running
    :succeeded => :succeeded
    :failed => :failed
    :skipped => :skipped
    :withdrawn => panic("only a task that exists has a status")
  }
}

fn State.names(self, ids: [Id]) -> List<Text> {
  claim every id, record in @records { result.has(record.name) == ids.has(id) }
  claim every name in result { @ids.get(name) is some(id) and ids.has(id) }

  ids.map(id => @records[id].name)
}

fn State.latest_attempt(self, id: Id) -> Attempt {
  Attempt { name: @records[id].name, number: @board.attempts[id] }
}
